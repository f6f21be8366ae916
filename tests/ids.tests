import guestregs { Bank, Field, FieldId, Layout, Register, Trigger }
import random
import sim
import tasks
import ./helpers { bank_of, id }
import ./samples { few_words, sample_bits, sample_bytes, sample_registers }

const secret = Field { name: "secret", bit: 0, width: 32, access: :hidden }
const status = Field { name: "status", bit: 0, width: 32, access: :read_only }
const a = Register { name: "a", address: 0, size: 4, fields: [secret] }
const b = Register { name: "b", address: 8, size: 4, fields: [status] }

fn id_in(registers: [Register], path: Str) -> FieldId { id(Bank.new(Layout.new(registers)), path) }

fn panics(call: fn()) -> Bool {
  sim.allow_panics(1)
  tasks.isolated(() => call()) catch _ { return true }
  false
}

test "another layout's id can't show a secret to the guest" {
  foreign = id_in([a, b], "a.secret")
  layout = Layout.new([b, a])
  expect not layout.has(foreign)
  expect panics(() => {
    var bank = Bank.new(layout)
    bank.set(foreign, 0xbeef) catch _ {}
  })
}

test "another layout's id can't read a field" {
  bank = Bank.new(Layout.new([b, a]))
  foreign = id_in([a, b], "b.status")
  expect panics(() => _ = bank.get(foreign))
}

test "an id isn't taken for a field that only has the same position" {
  twin = Register { ..b, name: "twin", address: 16 }
  others: List<Register> = each(
    [twin, b],
    [Register { ..b, name: "c" }, twin],
    [Register { ..b, address: 24 }, twin],
    [Register { ..b, size: 8 }, twin],
    [Register { ..b, fields: [Field { ..status, name: "key" }] }, twin],
    [Register { ..b, fields: [Field { ..status, access: :read_write }] }, twin],
    [b],
  )

  expect not Layout.new(others).has(id_in([b, twin], "b.status"))
}

test "an id works with any layout that has the same fields, whatever their values and triggers" {
  mode = Field { name: "mode", bit: 4, width: 4, access: :read_write }
  field = id(bank_of([mode]), "r.mode")
  var bank = bank_of([Field { ..mode, reset: 1, allowed: :between(1, 3), trigger: :on_write }])
  expect bank.set(field, 4) fails :forbidden
  expect bank.write(0, 1, 0x20).triggered(field) and bank.get(field) == 2
}

test "an outcome has no events for another layout's fields" {
  ring = Field { name: "ring", bit: 0, access: :constant, trigger: :on_one }
  var bank = bank_of([ring])
  other = bank_of([Field { ..ring, name: "reboot" }])
  outcome = bank.write(0, 1, 1)
  expect outcome.triggered(id(bank, "r.ring")) and not outcome.triggered(id(other, "r.reboot"))
  expect panics(() => _ = other.events(outcome))
}

test "a layout without a field's trigger can't list its event, and doesn't just leave it out" {
  ring = Field { name: "ring", bit: 0, access: :constant, trigger: :on_one }
  var bank = bank_of([ring])
  other = bank_of([Field { ..ring, trigger: none }])
  outcome = bank.write(0, 1, 1)
  expect outcome.triggered(id(other, "r.ring"))
  expect panics(() => _ = other.events(outcome))
}

test "a layout with other triggers lists all of an outcome's events, or panics if it can't" (
  seed: u64,
) {
  var rng = random.new(seed)
  var registers = sample_registers(edit rng), watched = Set<Text>()
  var bank = Bank.new(Layout.new(registers))
  for edit register in registers {
    for edit field in register.fields {
      field.trigger = if rng.chance(0.8) { rng.choice(Trigger.all) } else { none }
      if field.trigger is not none { _ = watched.add("{register.name}.{field.name}") }
    }
  }

  other = Bank.new(Layout.new(registers))
  for _ in 0..20 {
    (address, size) = sample_bytes(edit rng, few_words)
    value = sample_bits(edit rng, 64)
    is_read = rng.chance(0.5)
    outcome = (if is_read {
      bank.read(address, size)
    } else {
      bank.write(address, size, value)
    }) catch _ {
      continue
    }

    events = bank.events(outcome)
    if events.all(event => watched.has(event.path)) {
      expect other.events(outcome) == events
    } else {
      expect panics(() => _ = other.events(outcome))
    }
  }
}
