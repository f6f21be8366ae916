import bytes
import codec
import guestregs { Bank, Event, Field, Layout, Register }
import ./controller { alias }
import ./helpers { bank_of, id }
import ./move_helpers { expect_refusal, moved, read, sent }

const control: u64 = 0x00
const status: u64 = 0x04

const mode = Field { name: "mode", bit: 0, width: 2, access: :read_write }
const burst = Field { name: "burst", bit: 8, width: 4, access: :read_write, is_optional: true }
const error = Field { name: "error", bit: 0, access: :write_one_to_clear }

const overruns = Field {
  name: "overruns",
  bit: 8,
  width: 8,
  access: :clear_on_read,
  is_optional: true,
}

const tuning = Field {
  name: "tuning",
  bit: 16,
  width: 8,
  access: :hidden,
  reset: 7,
  is_optional: true,
}

fn device(control_fields: [Field], status_fields: [Field], extra: [Register] = []) -> Bank {
  registers: List<Register> = [
    Register { name: "control", address: control, size: 4, fields: control_fields },
    Register { name: "status", address: status, size: 4, fields: status_fields },
  ]

  Bank.new(Layout.new(registers + copy extra))
}

fn new_device(extra: [Register] = []) -> Bank {
  device([mode, burst], [error, overruns, tuning], extra)
}

fn old_device(extra: [Register] = []) -> Bank { device([mode], [error], extra) }

fn unmarked(field: Field) -> Field { Field { ..field, is_optional: false } }

fn unmarked_device() -> Bank {
  device([mode, unmarked(burst)], [error, unmarked(overruns), unmarked(tuning)])
}

fn saved_paths(bank: Bank) -> List<Text> {
  bank.save().registers.flat_map(saved => saved.fields.map(field => "{saved.name}.{field.name}"))
}

test "unused optional fields are left out, and the bytes are those of the version before them" {
  // That version saved these from the old layout, after the same steps.
  hex = "81a3d2a2043905df303c63fcfa0047636f6e74726f6ca1089627df30fa82949161bdcddb98fb71fc00446d6f"
    + "64650002e0c0215202e0040446737461747573a1089627df30fa82949161bdcddb98fb71fc00456572726f72"
    + "0001e0c0870401e004"
  var bank = each(new_device(), old_device())
  _ = bank.write(control, 4, 2)
  bank.set(id(bank, "status.error"), 1)
  expect saved_paths(bank) == ["control.mode", "status.error"]
  expect codec.hex(bytes.encode(bank.save())) == hex

  back = moved(bank, old_device())
  expect read(back, control) == 2 and read(back, status) == 1
}

test "an optional field that's in use is saved, so a layout without it refuses the move" {
  var bank = new_device(), old_bank = old_device()
  _ = bank.write(control, 4, 0x302)
  _ = old_bank.write(control, 4, 1)
  expect_refusal(sent(bank), old_bank, ["control.burst"], :missing)
  expect read(moved(bank, new_device()), control) == 0x302
}

test "an optional field that was changed and then put back is left out" {
  var bank = new_device()
  _ = bank.write(control, 4, 0x302)
  _ = bank.write(control, 4, 2)
  expect read(moved(moved(bank, old_device()), new_device()), control) == 2
}

test "an optional field is left out again once a read has cleared it" {
  var bank = new_device()
  bank.set(id(bank, "status.overruns"), 3)
  expect_refusal(sent(bank), old_device(), ["status.overruns"], :missing)
  expect bank.read(status, 4).value == 0x300
  expect read(moved(bank, old_device()), status) == 0
}

test "an optional field that holds zero is saved, if that isn't its reset value" {
  var bank = new_device()
  field = id(bank, "status.tuning")
  bank.set(field, 0)
  expect_refusal(sent(bank), old_device(), ["status.tuning"], :missing)
  expect moved(bank, new_device()).get(field) == 0
}

test "a field that was left out is reset on the other host, whatever that host's marks" {
  var used = each(new_device(), unmarked_device())
  field = id(used, "status.tuning")
  _ = used.write(control, 4, 0x501)
  used.set(field, 9)
  after = moved(new_device(), used)
  expect read(after, control) == 0 and after.get(field) == 7
}

test "a field that was left out can't start showing a one, whatever the other host's marks" {
  changed = Field { ..burst, reset: 1, is_optional: each(true, false) }
  target = device([mode, changed], [error, overruns, tuning])
  expect_refusal(sent(new_device()), target, ["control.burst"], :new_bits)
}

test "a field isn't optional unless it's marked, and the mark doesn't affect its id" {
  var bank = unmarked_device()
  paths = ["control.burst", "status.overruns", "status.tuning"]
  expect_refusal(sent(bank), old_device(), paths, :missing)

  marked = new_device()
  for path in paths { expect id(marked, path) == id(bank, path) }
  bank.set(id(marked, "control.burst"), 5)
  expect read(bank, control) == 0x500 and bank.get(id(marked, "status.tuning")) == 7
}

test "a register is saved even if all of its fields are left out" {
  flag = Field { name: "flag", bit: 0, access: :read_write, is_optional: true }
  extra = Register { name: "extra", address: 0x08, size: 4, fields: [flag] }
  bank = new_device([extra])
  expect_refusal(sent(bank), old_device(), ["extra"], :missing)
  expect read(moved(bank, old_device([Register { ..extra, fields: [] }])), 0x08) == 0
}

test "a hidden field that was left out takes the other host's reset value" {
  after = moved(bank_of([tuning]), bank_of([Field { ..tuning, reset: 9 }]))
  expect after.get(id(after, "r.tuning")) == 9
}

test "an optional field that shows the guest a one is saved, even at its reset value" {
  field = Field { ..burst, reset: 5, access: each(:read_write, :read_only, :constant) }
  bank = bank_of([field])
  expect_refusal(sent(bank), bank_of([]), ["r.burst"], :missing)
  expect read(moved(bank, bank_of([field])), 0) == 0x500
}

test "a guest can't get another go at an optional write-once field by moving" {
  base = Field { name: "base", bit: 0, width: 16, access: :write_once, is_optional: true }
  var bank = bank_of([base])
  expect saved_paths(bank) == []
  _ = bank.write(0, 1, 0)
  expect_refusal(sent(bank), bank_of([]), ["r.base"], :missing)

  var after = moved(bank, bank_of([base]))
  expect after.write(0, 2, 0x5555).value == 0x5500
}

test "an optional alias is left out just while it shows zero" {
  enable = Field { ..mode, name: "enable", bit: 8 }
  active = Field {
    ..alias("active", 16, 2, :read_only, "r.mode"),
    masked_by: "r.enable",
    is_optional: true,
  }

  fresh = bank_of([mode, enable, active])
  var bank = copy fresh
  _ = bank.write(0, 4, 0x0201)
  expect read(moved(bank, bank_of([mode, enable])), 0) == 0x0201
  expect read(moved(bank, fresh), 0) == 0x0201

  _ = bank.write(0, 4, 0x0301)
  expect_refusal(sent(bank), bank_of([mode, enable]), ["r.active"], :missing)
  expect read(moved(bank, fresh), 0) == 0x01_0301
}

test "a key or a target can be left out, while the fields that name it are saved" {
  fields = [
    Field { ..mode, locked_by: "r.burst" },
    burst,
    alias("poke", 16, 4, :read_write, "r.burst"),
  ]
  bank = bank_of(fields)
  expect saved_paths(bank) == ["r.mode", "r.poke"]

  var after = moved(bank, bank_of(fields))
  expect after.write(0, 4, 0x03_0001).value == 0x03_0301
  expect after.write(0, 1, 2).value == 1
}

test "a locked optional field is saved, and is still locked after a move" {
  fields = [mode, Field { ..burst, locked_by: "r.mode" }]
  var bank = bank_of(fields)
  _ = bank.write(0, 1, 1)
  expect_refusal(sent(bank), bank_of([mode]), ["r.burst"], :missing)
  var after = moved(bank, bank_of(fields))
  expect after.write(1, 1, 3).value == 0
}

test "a lock that's set saves its own optional field, but not an alias or a reserved field" {
  locked = Field { ..burst, locked_by: "r.mode" }
  var bank = bank_of([
    mode,
    locked,
    Field { ..alias("poke", 16, 4, :read_write, "r.burst"), is_optional: true },
    Field { ..locked, name: "spare", bit: 24, access: :reserved },
    Field { ..tuning, bit: 32, locked_by: "r.mode" },
  ])
  expect saved_paths(bank) == ["r.mode"]
  _ = bank.write(0, 1, 2)
  expect saved_paths(bank) == ["r.mode", "r.burst", "r.tuning"]
}

test "an optional doorbell only stops a move while it's locked" {
  doorbell = Field { name: "kick", bit: 0, access: :constant, trigger: :on_one }
  lock = Field { name: "lock", bit: 8, access: :write_one_to_set }
  var bank = bank_of([Field { ..doorbell, locked_by: "r.lock", is_optional: true }, lock], size: 4)
  earlier = bank_of([lock], size: 4)

  rung = bank.write(0, 4, 1)
  expect rung.value == 0 and bank.events(rung) == [Event { path: "r.kick", bits: 1 }]
  expect read(moved(bank, earlier), 0) == 0

  _ = bank.write(0, 4, 0x100)
  expect_refusal(sent(bank), earlier, ["r.kick"], :missing)
}
