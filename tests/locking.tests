import guestregs { Bank, Field, Layout, Register }
import ./helpers { bank_of, id }

const base = Field { name: "base", bit: 0, width: 64, access: :write_once }

test "a write-once field keeps its first write until a reset, even if that was zero" {
  var bank = bank_of([base])
  first = each(u64(0), 0x1234)
  expect bank.write(0, 8, first).value == first
  expect bank.write(0, 8, 0x9999).value == first

  bank.reset()
  expect bank.write(0, 8, 0x9999).value == 0x9999
}

test "a write-once field can be written in halves, once each" {
  var bank = bank_of([base])
  _ = bank.write(0, 4, 0x1111_1111)
  _ = bank.write(0, 4, 0x2222_2222)
  _ = bank.write(4, 4, 0x3333_3333)
  expect bank.write(0, 8, 0).value == 0x3333_3333_1111_1111
}

test "the host's changes neither use up a write-once field nor open it again" {
  var bank = bank_of([base])
  bank.set(id(bank, "r.base"), 1)
  expect bank.write(0, 8, 2).value == 2
  bank.set(id(bank, "r.base"), 3)
  expect bank.write(0, 8, 4).value == 3
}

fn locked_bank() -> Bank {
  bank_of([
    Field { name: "mode", bit: 0, width: 4, access: :read_write, locked_by: "r.lock" },
    Field { name: "free", bit: 4, width: 3, access: :read_write },
    Field { name: "lock", bit: 7, access: :write_one_to_set },
  ])
}

test "the write that sets a lock is the last that its fields take" {
  var bank = locked_bank()
  expect bank.write(0, 1, 0x11).value == 0x11
  expect bank.write(0, 1, 0xa2).value == 0xa2
  expect bank.write(0, 1, 0x33).value == 0xb2
}

test "the host can change a locked field, or unlock it" {
  var bank = locked_bank()
  _ = bank.write(0, 1, 0x80)
  bank.set(id(bank, "r.mode"), 5)
  expect bank.write(0, 1, 0x06).value == 0x85
  bank.set(id(bank, "r.lock"), 0)
  expect bank.write(0, 1, 0x06).value == 0x06
}

test "a lock can be in another register, and a write that it stops isn't used up" {
  busy = Field { name: "busy", bit: 8, width: 2, access: :read_only, reset: 2 }
  var bank = Bank.new(Layout.new([
    Register {
      name: "table",
      address: 0,
      size: 8,
      fields: [Field { ..base, locked_by: "status.busy" }],
    },
    Register { name: "status", address: 0x104, size: 4, fields: [busy] },
  ]))

  expect bank.write(0, 8, 1).value == 0
  bank.set(id(bank, "status.busy"), 0)
  expect bank.write(0, 8, 2).value == 2
}

test "two locks at the same bit of different registers each guard their own field" {
  key = Field { name: "key", bit: 0, access: :read_write }
  fields: List<Field> = [
    Field { name: "low", bit: 0, width: 4, access: :read_write, locked_by: "a.key" },
    Field { name: "high", bit: 4, width: 4, access: :read_write, locked_by: "b.key" },
  ]

  var bank = Bank.new(Layout.new([
    Register { name: "a", address: 0, size: 1, fields: [key] },
    Register { name: "b", address: 8, size: 1, fields: [key] },
    Register { name: "data", address: 16, size: 1, fields },
  ]))

  (address, expected) = each((u64(0), u64(0xf0)), (u64(8), u64(0x0f)))
  _ = bank.write(address, 1, 1)
  expect bank.write(16, 1, 0xff).value == expected
}

test "using up one write-once field uses up no other, however many there are" {
  // Their places repeat, so some words can share the record of what's spent and some can't.
  registers = List.filled_by(60, i => {
    field = Field { name: "once", bit: 5 * (i % 12), width: 1 + i % 9, access: :write_once }
    Register { name: "r{i}", address: 8 * u64(i), size: 8, fields: [field] }
  })

  var bank = Bank.new(Layout.new(registers))
  for register in registers {
    field = register.fields[0]
    ones = ((u64(1) << field.width) - 1) << field.bit
    expect bank.write(register.address, 8, u64.max_value()).value == ones
    expect bank.write(register.address, 8, 0).value == ones
  }
}

const setting = Field { name: "setting", bit: 0, access: :read_write, locked_by: "r.key" }

test "a read undoes a clear-on-read key" {
  var bank = bank_of([setting, Field { name: "key", bit: 8, access: :clear_on_read, reset: 1 }])
  expect bank.write(0, 1, 1).value == 0
  _ = bank.read(1, 1)
  expect bank.write(0, 1, 1).value == 1
}

test "a reserved key never locks, but a later release can make it a real key" {
  key = Field { name: "key", bit: 8, access: :reserved }
  var bank = bank_of([setting, key])
  expect bank.write(1, 1, 1) fails :forbidden_value
  expect bank.write(0, 1, 1).value == 1

  var later = bank_of([setting, Field { ..key, access: :write_one_to_set }])
  later.restore(bank.save())
  _ = later.write(1, 1, 1)
  expect later.write(0, 1, 0).value == 1
}

test "a restore overwrites the host's lock, and a later reset goes by the receiving layout" {
  key = Field { name: "key", bit: 8, access: :read_only }
  var bank = bank_of([setting, key])
  bank.set(id(bank, "r.key"), 1)
  bank.restore(bank_of([setting, key]).save())
  expect bank.write(0, 1, 1).value == 1

  bank.restore(bank_of([setting, Field { ..key, reset: 1 }]).save())
  expect bank.write(0, 1, 1).value == 0
  bank.reset()
  expect bank.write(0, 1, 1).value == 1
}
