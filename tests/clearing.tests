import guestregs { Field }
import ./helpers { bank_of }

test "writing a one clears just that bit, and writing a zero does nothing" {
  var bank = bank_of([
    Field { name: "pending", bit: 0, width: 16, access: :write_one_to_clear, reset: 0xff0f },
  ])

  expect bank.write(0, 2, 0).value == 0xff0f
  expect bank.write(0, 2, 0x0111).value == 0xfe0e
}

// An emulator that widens a partial write by reading the other bytes first would lose these.
test "a partial write doesn't acknowledge the interrupts in other bytes" {
  var bank = bank_of([
    Field { name: "pending", bit: 0, width: 24, access: :write_one_to_clear, reset: 0xff_ffff },
  ])

  _ = bank.write(1, 1, u64.max_value())
  expect bank.read(0, 3).value == 0xff_00ff
}

test "a bit that's set by writing a one can't be cleared by the guest" {
  var bank = bank_of([Field { name: "sticky", bit: 0, width: 4, access: :write_one_to_set }])
  expect bank.write(0, 1, 0x1).value == 0x1
  expect bank.write(0, 1, 0xf4).value == 0x5
  expect bank.write(0, 1, 0).value == 0x5
}

test "a read clears the bytes that it returns, and a write clears none" {
  var bank =
    bank_of([Field { name: "errors", bit: 0, width: 16, access: :clear_on_read, reset: 0x1234 }])

  _ = bank.write(0, 2, each(0, 0xffff))
  expect bank.read(1, 1).value == 0x12
  expect bank.read(0, 2).value == 0x0034
  expect bank.read(0, 2).value == 0
}
