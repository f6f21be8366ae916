import guestregs { Field }
import ./helpers { bank_of, id }

const base = Field { name: "base", bit: 0, width: 64, access: :write_once }

test "a write-once field keeps its first write until a reset, even if that was zero" {
  var bank = bank_of([base])
  first = each(u64(0), 0x1234)
  expect bank.write(0, 8, first).value == first
  expect bank.write(0, 8, 0x9999).value == first

  bank.reset()
  expect bank.write(0, 8, 0x9999).value == 0x9999
}

test "a write-once field can be written in halves, once each" {
  var bank = bank_of([base])
  _ = bank.write(0, 4, 0x1111_1111)
  _ = bank.write(0, 4, 0x2222_2222)
  _ = bank.write(4, 4, 0x3333_3333)
  expect bank.write(0, 8, 0).value == 0x3333_3333_1111_1111
}

test "the host's changes neither use up a write-once field nor open it again" {
  var bank = bank_of([base])
  bank.set(id(bank, "r.base"), 1)
  expect bank.write(0, 8, 2).value == 2
  bank.set(id(bank, "r.base"), 3)
  expect bank.write(0, 8, 4).value == 3
}
