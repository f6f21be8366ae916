import guestregs { Bank, Field, Layout, Register }
import ./helpers { bank_of, id }

const all_ones = u64.max_value()

fn mixed_bank() -> Bank {
  bank_of([
    Field { name: "scratch", bit: 0, width: 12, access: :read_write, reset: 0x123 },
    Field { name: "status", bit: 12, width: 4, access: :read_only, reset: 0x4 },
    Field { name: "secret", bit: 16, width: 8, access: :hidden, reset: 0x77 },
    Field { name: "version", bit: 24, width: 8, access: :constant, reset: 0x56 },
  ])
}

fn plain_register(name: Str, address: u64, size: Int) -> Register {
  fields = [Field { name: "all", bit: 0, width: 8 * size, access: :read_write }]
  Register { name, address, size, fields }
}

test "a read shows every field but the hidden one" {
  var bank = mixed_bank()
  expect bank.read(0, 8).value == 0x5600_4123
  expect bank.read(1, 1).value == 0x41
  expect bank.read(2, 1).value == 0
  expect bank.get(id(bank, "r.secret")) == 0x77
}

test "a write changes only the guest's field" {
  var bank = mixed_bank()
  expect bank.write(0, 8, all_ones).value == 0x5600_4fff
  expect bank.write(0, 8, 0).value == 0x5600_4000
  expect bank.get(id(bank, "r.secret")) == 0x77
}

test "a partial write uses only as many bytes of its value as it touches" {
  var bank = bank_of([Field { name: "all", bit: 0, width: 64, access: :read_write }])
  expect bank.write(3, 2, 0xffff_abcd).value == 0xabcd
  expect bank.read(0, 8).value == 0xab_cd00_0000
}

test "one access can cover several registers, and the gap between them" {
  var bank = Bank.new(Layout.new([plain_register("a", 0x10, 1), plain_register("b", 0x12, 2)]))
  expect bank.write(0x10, 4, 0x4433_2211).value == 0x4433_0011
  expect bank.get(id(bank, "b.all")) == 0x4433
}

test "an access has to touch a register, and stay in one word" {
  var bank = Bank.new(Layout.new([plain_register("a", 4, 4), plain_register("b", 8, 4)]))
  expect bank.read(each(0, 12, 16, all_ones - 3), 4) fails :unmapped
  expect bank.write(6, 4, all_ones) fails :bad_bytes
  expect bank.read(8, each(Int.min_value(), 0, 9, Int.max_value())) fails :bad_bytes
  expect bank.read(4, 4).value == 0 and bank.read(8, 4).value == 0
}

test "a register can be at the very top of the address space" {
  var bank = Bank.new(Layout.new([plain_register("a", 0, 1), plain_register("b", all_ones, 1)]))
  expect bank.write(all_ones, 1, 7).value == 7
  expect bank.read(0, 1).value == 0
}

test "the host sets any field that isn't fixed, to a value that fits" {
  var bank = mixed_bank()
  bank.set(id(bank, "r.status"), 0xf)
  bank.set(id(bank, "r.secret"), 1)
  expect bank.set(id(bank, "r.status"), 0x10) fails :too_wide
  expect bank.set(id(bank, "r.version"), 1) fails :fixed
  expect bank.read(0, 8).value == 0x5600_f123
  expect bank.get(id(bank, "r.secret")) == 1

  bank.reset()
  expect bank.read(0, 8).value == 0x5600_4123
  expect bank.get(id(bank, "r.secret")) == 0x77
}

test "guests that share a layout don't share values" {
  var first = mixed_bank()
  var second = Bank.new(first.layout)
  _ = first.write(0, 1, 0xff)
  expect second.read(0, 1).value == 0x23
}

test "a layout doesn't take another's field for one of its own" {
  bank = mixed_bank()
  other = bank_of([Field { name: "all", bit: 0, width: 64, access: :read_write }])
  expect bank.layout.has(id(bank, "r.secret"))
  expect not bank.layout.has(id(other, "r.all")) and not other.layout.has(id(bank, "r.secret"))
}
