import guestregs { Event, Field }
import ./helpers { bank_of, id }

test "a doorbell reports the ones that were written, and stores nothing" {
  var bank =
    bank_of([Field { name: "ring", bit: 4, width: 8, access: :constant, trigger: :on_one }])
  outcome = bank.write(0, 2, 0x815f)
  expect outcome.value == 0 and outcome.event_bits(id(bank, "r.ring")) == 0x15
  expect not bank.write(0, 2, 0xf00f).has_events()
}

test "a change reports just the bits that changed" {
  var bank = bank_of([
    Field {
      name: "pending",
      bit: 0,
      width: 4,
      access: :write_one_to_clear,
      reset: 6,
      trigger: :on_change,
    },
    Field {
      name: "errors",
      bit: 4,
      width: 4,
      access: :clear_on_read,
      reset: 9,
      trigger: :on_change,
    },
  ])

  written = bank.write(0, 1, 0xf3)
  expect bank.events(written) == [Event { path: "r.pending", bits: 2 }]
  first_read = bank.read(0, 1)
  expect bank.events(first_read) == [Event { path: "r.errors", bits: 9 }]
  expect not bank.write(0, 1, 0xf3).has_events() and not bank.read(0, 1).has_events()
}

test "a partial access triggers nothing in the bytes that it doesn't touch" {
  var bank =
    bank_of([Field { name: "port", bit: 8, width: 16, access: :read_write, trigger: :on_access }])

  expect not bank.read(0, 1).has_events() and not bank.write(3, 4, 0).has_events()
  expect bank.read(0, 2).event_bits(id(bank, "r.port")) == 0x00ff
  expect bank.write(2, 2, 0).event_bits(id(bank, "r.port")) == 0xff00
}

test "a locked doorbell doesn't ring" {
  var bank = bank_of([
    Field { name: "ring", bit: 0, access: :constant, trigger: :on_one, locked_by: "r.lock" },
    Field { name: "lock", bit: 1, access: :write_one_to_set },
  ])

  expect bank.write(0, 1, 3).triggered(id(bank, "r.ring"))
  expect not bank.write(0, 1, 1).triggered(id(bank, "r.ring"))
}

test "events are listed in the order that their fields were described, however many there are" {
  fields = List.filled_by(each(1, 4, 5, 64), i => {
    Field { name: "f{i}", bit: (37 * i + 9) % 64, access: :constant, trigger: :on_one }
  })

  var bank = bank_of(fields)
  value = each(u64(0), 0x5555_5555_5555_5555, u64.max_value())
  rung = fields.filter(field => (value >> field.bit) & 1 == 1)
  outcome = bank.write(0, 8, value)
  expect bank.events(outcome) == rung.map(field => Event { path: "r.{field.name}", bits: 1 })
}

test "a write through an alias has no event for its target" {
  var bank = bank_of([
    Field { name: "on", bit: 0, access: :read_write, trigger: :on_change },
    Field { name: "poke", bit: 8, access: :read_write, alias_of: "r.on" },
  ])
  expect not bank.write(1, 1, 1).has_events()
  expect bank.read(0, 1).value == 1
}

test "an alias of a write-once field still reports writes after that's used up" {
  base = Field { name: "base", bit: 0, width: 8, access: :write_once, trigger: :on_write }
  peek = Field { ..base, name: "peek", bit: 8, access: :read_only, alias_of: "r.base" }
  var bank = bank_of([base, peek], size: 4)
  base_event = Event { path: "r.base", bits: 0xff }
  peek_event = Event { path: "r.peek", bits: 0xff }

  first = bank.write(0, 4, 5)
  expect first.value == 0x505 and bank.events(first) == [base_event, peek_event]
  second = bank.write(0, 4, 9)
  expect second.value == 0x505 and bank.events(second) == [peek_event]
}
