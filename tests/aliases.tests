import guestregs { Allowed, Event, Field }
import ./controller { ack, active, alias, control, controller, disable, enable, poke, raw }
import ./helpers { bank_of, id }

test "a read-only alias shows its target, less any masked bits, and ignores writes" {
  var bank = controller()
  bank.set(id(bank, "ack.bits"), 6)
  _ = bank.write(enable, 4, 3)
  _ = bank.write(raw, 4, 0xffff)
  expect bank.read(raw, 4).value == 6 and bank.read(active, 4).value == 2
  expect bank.get(id(bank, "active.bits")) == 2
  expect bank.set(id(bank, "raw.bits"), each(u64(0), 6)) fails :alias

  _ = bank.write(ack, 4, 2)
  expect bank.read(raw, 4).value == 4 and bank.read(active, 4).value == 0
  bank.reset()
  expect bank.read(raw, 8).value == 0
}

test "a read of an alias never clears its target" {
  var bank = controller()
  bank.set(id(bank, "control.cause"), 0x81)
  expect bank.read(poke, 4).value == 0x81000 and bank.read(poke, 4).value == 0x81000
  expect bank.read(control + 2, 1).value == 0x81
  expect bank.read(poke, 4).value == 0
}

test "a read shows an alias as it was before its target was cleared, and reports what it touched" {
  var bank = bank_of([
    Field { name: "cause", bit: 0, width: 8, access: :clear_on_read, reset: 0x81 },
    Field { ..alias("peek", 12, 8, :read_only, "r.cause"), trigger: :on_change },
  ])

  outcome = bank.read(0, 2)
  expect outcome.value == 0x1081
  expect bank.events(outcome) == [Event { path: "r.peek", bits: 0x01 }]
  expect bank.read(0, 8).value == 0
}

test "an id from a layout where the field isn't an alias can't give it a value of its own" {
  status = Field { name: "status", bit: 0, width: 8, access: :read_only, reset: 7 }
  field = id(bank_of([status, Field { ..status, name: "peek", bit: 8 }]), "r.peek")
  var bank = bank_of([status, alias("peek", 8, 8, :read_only, "r.status")])
  expect bank.set(field, 1) fails :alias
  expect bank.get(field) == 7
}

test "a set register and its clear register share one value" {
  var bank = controller()
  _ = bank.write(enable, 4, 5)
  outcome = bank.write(disable, 4, 1)
  expect outcome.value == 4 and bank.events(outcome) == [Event { path: "disable.bits", bits: 1 }]
  expect bank.read(enable, 4).value == 4 and bank.read(disable, 4).value == 4
}

test "a write may cover part of an alias, or both an alias and its target" {
  var bank = controller()
  _ = bank.write(enable, 4, 0x0f0f)
  _ = bank.write(disable + 1, 1, 0xff)
  expect bank.read(enable, 4).value == 0x000f

  outcome = bank.write(enable, 8, 0x0000_0033_0000_0011)
  expect outcome.value == 0x0000_001d_0000_001d
  expect bank.events(outcome)
    == [Event { path: "enable.bits", bits: 0x12 }, Event { path: "disable.bits", bits: 0x12 }]
}

test "a target's lock guards its aliases, which still can't be offered a forbidden value" {
  var bank = controller()
  _ = bank.write(enable, 4, 5)
  _ = bank.write(control, 4, 0x101)
  outcome = bank.write(disable, 4, 0xffff)
  expect outcome.value == 5 and not outcome.has_events()
  expect bank.write(poke, 4, 0x20) fails :forbidden_value
}

test "a write is rejected whole if an alias would make its target's value a forbidden one" {
  var bank = controller()
  _ = bank.write(control, 4, 1)
  expect bank.write(poke, 4, 0x1020) fails :forbidden_value
  expect bank.read(poke, 4).value == 0x10

  _ = bank.write(poke, 4, 0x81000)
  expect bank.read(poke, 4).value == 0x81010 and bank.read(poke, 4).value == 0x81010
  expect bank.read(0x1a, 1).value == 0x81
  expect bank.read(poke, 4).value == 0x10
}

// One value, which is reached through five bytes.
fn five_ways(allowed: Allowed) -> List<Field> {
  [
    alias("set", 0, 8, :write_one_to_set, "r.value"),
    alias("clear", 8, 8, :write_one_to_clear, "r.value"),
    alias("low", 16, 8, :read_write, "r.value"),
    Field { name: "value", bit: 24, width: 8, access: :read_write, allowed },
    alias("high", 32, 8, :read_write, "r.value"),
  ]
}

test "stores come first, from the lowest up, then clears, then sets, however they're described" {
  var bank = bank_of(each(five_ways(:any), five_ways(:any).reversed()))
  expect bank.write(2, 2, 0x22_11).value == 0x22_22
  expect bank.write(2, 3, 0x33_22_11).value == 0x33_33_33
  expect bank.write(0, 3, 0xf0_3c_06).value == 0xc6_c6_c6
}

test "each offer has to be allowed, and so does the final result, but not a value on the way" {
  var bank = bank_of(five_ways(:one_of([0, 3, 6])))
  expect bank.write(2, 3, each(u64(0x03_03_01), 0x03_01_03, 0x01_03_03)) fails :forbidden_value
  expect bank.write(1, 2, 0x03_01) fails :forbidden_value
  expect bank.read(3, 1).value == 0
  expect bank.write(0, 3, 0x03_01_04).value == 0x06_06_06
}

test "a lock that's set through an alias takes effect after that write" {
  var bank = bank_of([
    alias("close", 0, 1, :read_write, "r.lock"),
    Field { ..alias("set", 8, 8, :write_one_to_set, "r.value"), trigger: :on_write },
    Field { name: "value", bit: 32, width: 8, access: :read_write, locked_by: "r.lock" },
    Field { name: "lock", bit: 40, access: :write_one_to_set },
  ])

  first = bank.write(0, 2, 0x0301)
  expect first.value == 0x0301 and first.has_events()
  second = bank.write(1, 1, 0xff)
  expect second.value == 0x03 and not second.has_events()
}

test "a masked alias of a locked field reports a change of its mask, if the write touches it" {
  var bank = bank_of([
    Field { name: "mask", bit: 0, width: 8, access: :read_write },
    Field { ..alias("line", 8, 8, :read_only, "r.raw"), masked_by: "r.mask", trigger: :on_change },
    Field { name: "raw", bit: 32, width: 8, access: :read_write, reset: 6, locked_by: "r.raw" },
  ])

  expect not bank.write(0, 1, 2).has_events()
  expect bank.events(bank.write(0, 2, 5)) == [Event { path: "r.line", bits: 6 }]
}
