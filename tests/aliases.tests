import guestregs { Event, Field }
import ./controller { ack, active, alias, control, controller, enable, poke, raw }
import ./helpers { bank_of, id }

test "a read-only alias shows its target, less any masked bits, and ignores writes" {
  var bank = controller()
  bank.set(id(bank, "ack.bits"), 6)
  _ = bank.write(enable, 4, 3)
  _ = bank.write(raw, 4, 0xffff)
  expect bank.read(raw, 4).value == 6 and bank.read(active, 4).value == 2
  expect bank.get(id(bank, "active.bits")) == 2
  expect bank.set(id(bank, "raw.bits"), each(u64(0), 6)) fails :alias

  _ = bank.write(ack, 4, 2)
  expect bank.read(raw, 4).value == 4 and bank.read(active, 4).value == 0
  bank.reset()
  expect bank.read(raw, 8).value == 0
}

test "a read of an alias never clears its target" {
  var bank = controller()
  bank.set(id(bank, "control.cause"), 0x81)
  expect bank.read(poke, 4).value == 0x81000 and bank.read(poke, 4).value == 0x81000
  expect bank.read(control + 2, 1).value == 0x81
  expect bank.read(poke, 4).value == 0
}

test "a read shows an alias as it was before its target was cleared, and reports what it touched" {
  var bank = bank_of([
    Field { name: "cause", bit: 0, width: 8, access: :clear_on_read, reset: 0x81 },
    Field { ..alias("peek", 12, 8, :read_only, "r.cause"), trigger: :on_change },
  ])

  outcome = bank.read(0, 2)
  expect outcome.value == 0x1081
  expect bank.events(outcome) == [Event { path: "r.peek", bits: 0x01 }]
  expect bank.read(0, 8).value == 0
}

test "an id from a layout where the field isn't an alias can't give it a value of its own" {
  status = Field { name: "status", bit: 0, width: 8, access: :read_only, reset: 7 }
  field = id(bank_of([status, Field { ..status, name: "peek", bit: 8 }]), "r.peek")
  var bank = bank_of([status, alias("peek", 8, 8, :read_only, "r.status")])
  expect bank.set(field, 1) fails :alias
  expect bank.get(field) == 7
}
