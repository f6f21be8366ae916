import guestregs { Allowed, Field }
import ./helpers { bank_of, id }

const mode = Field { name: "mode", bit: 0, width: 2, access: :read_write, allowed: :except([3]) }

test "a write with a forbidden value has no effect on any field" {
  var bank = bank_of([
    mode,
    Field { name: "pending", bit: 4, access: :write_one_to_clear, reset: 1 },
    Field { name: "base", bit: 8, width: 8, access: :write_once },
  ])

  expect bank.write(0, 2, 0x7713) fails :forbidden_value
  expect bank.read(0, 2).value == 0x0010
  expect bank.write(0, 2, 0x5512).value == 0x5502
}

test "a reserved field takes only zeros, in the bytes that are written" {
  var bank = bank_of([mode, Field { name: "spare", bit: 8, width: 8, access: :reserved }])
  expect bank.write(0, 2, 0x0101) fails :forbidden_value
  expect bank.write(0, 1, 0x0101).value == 1
  expect bank.write(0, 2, 0x0002).value == 2
}

test "each kind of limit holds for small values and large ones" {
  (allowed, expected) = each(
    (Allowed.between(63, 200), Set.of([u64(63), 64, 65, 200])),
    (Allowed.one_of([201, 64, 0, 64]), Set.of([u64(0), 64, 201])),
    (Allowed.except([200, 63, 65]), Set.of([u64(0), 62, 64, 201, u64.max_value()])),
  )

  var bank = bank_of([Field { ..mode, width: 64, reset: 64, allowed }])
  value = each(u64(0), 62, 63, 64, 65, 200, 201, u64.max_value())
  if expected.has(value) {
    expect bank.write(0, 8, value).value == value
  } else {
    expect bank.write(0, 8, value) fails :forbidden_value
  }
}

test "a forbidden value can't be assembled from partial writes" {
  var bank = bank_of([Field { ..mode, width: 16, allowed: :except([0x1234]) }])
  _ = bank.write(0, 1, 0x34)
  expect bank.write(1, 1, 0x12) fails :forbidden_value
}

test "a forbidden value can't be assembled from a spent byte and a new one" {
  var bank = bank_of([Field { ..mode, width: 16, access: :write_once, allowed: :except([0x1234]) }])
  _ = bank.write(0, 1, 0x34)
  expect bank.write(0, 2, 0x1200) fails :forbidden_value
  expect bank.write(0, 2, 0x5600).value == 0x5634
}

test "a forbidden value is rejected even if its field is locked" {
  lock = Field { name: "lock", bit: 7, access: :constant, reset: 1 }
  var bank = bank_of([Field { ..mode, locked_by: "r.lock" }, lock])
  expect bank.write(0, 1, 3) fails :forbidden_value
  expect bank.write(0, 1, 2).value == 0x80
}

test "the host can't set a forbidden value either" {
  var bank = bank_of([mode])
  expect bank.set(id(bank, "r.mode"), 3) fails :forbidden
  expect bank.get(id(bank, "r.mode")) == 0
}

test "a used-up field's limit still rejects a write to its neighbor that covers it" {
  var bank = bank_of([
    Field { name: "on", bit: 0, access: :read_write },
    Field {
      name: "delay",
      bit: 8,
      width: 8,
      access: :write_once,
      reset: 1,
      allowed: :between(1, 9),
    },
  ])
  _ = bank.write(1, 1, 5)
  expect bank.write(0, 4, 1) fails :forbidden_value
  expect bank.write(0, 1, 1).value == 1
  expect bank.write(0, 4, 0x100).value == 0x500
}

test "a range that stops nothing is accepted, and so is a trigger that can't fire" {
  constant = Field { name: "id", bit: 8, width: 8, access: :constant, reset: 5 }
  fields = [Field { ..mode, allowed: :between(0, 0x20) }, Field { ..constant, trigger: :on_change }]
  var bank = bank_of(fields, size: 4)
  outcome = bank.write(0, 4, 0xffff)
  expect outcome.value == 0x503 and not outcome.has_events()
}
