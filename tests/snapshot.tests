import bytes
import codec
import guestregs { Bank, Difference, Field, Incompatible, Layout, Mismatch, Register }
import guestregs { SavedRegister, Snapshot }
import random
import ./helpers { bank_of, id }
import ./move_helpers { expect_refusal, from_hex, moved, read, sent }
import ./samples { inflate_snapshot, sample_registers }

const mode = Field { name: "mode", bit: 0, width: 4, access: :read_write, reset: 9 }
const version = Field { name: "version", bit: 8, width: 8, access: :constant, reset: 1 }
const secret = Field { name: "secret", bit: 16, width: 8, access: :hidden, reset: 0x3f }
const base = Field { name: "base", bit: 32, width: 16, access: :write_once }

fn differences(source: [Field], target: [Field]) -> List<Difference> {
  bank_of(source).save().mismatches(bank_of(target).layout).map(mismatch => mismatch.difference)
}

test "a guest can't get another go at a write-once field by moving" {
  var source = bank_of([mode, base]), target = bank_of([base, mode])
  _ = source.write(4, 1, 0)
  target.restore(source.save())
  expect target.write(4, 2, 0x5555).value == 0x5500
}

test "a field that the guest would find changed is a mismatch" {
  expect differences([mode], [mode]) == []
  expect differences([mode], []) == [:missing]
  expect differences([mode], [Field { ..mode, bit: 1 }]) == [:moved]
  expect differences([mode], [Field { ..mode, width: 5 }]) == [:moved]
  expect differences([mode], [Field { ..mode, access: :read_only }]) == [:other_access]
  expect differences([Field { ..mode, locked_by: "r.mode" }], [mode]) == [:other_lock]
  expect differences([version], [Field { ..version, reset: 2 }]) == [:other_constant]
  expect differences([mode], [Field { ..mode, reset: 0, allowed: :between(0, 8) }]) == [:bad_value]
}

test "a register has to keep its name, address and size" {
  saved = bank_of([]).save()
  (name, address, size, difference) = each(
    ("other", u64(0), 8, Difference.missing),
    ("r", u64(8), 8, Difference.moved),
    ("r", u64(0), 4, Difference.moved),
  )

  layout = Layout.new([Register { name, address, size, fields: [] }])
  expect saved.mismatches(layout) == [Mismatch { name: "r", difference }]
}

test "reset values, triggers and limits may differ, if the saved value is allowed" {
  changed = Field { ..mode, reset: 3, trigger: :on_write, allowed: :one_of([3, 9]) }
  var target = bank_of([changed])
  target.restore(bank_of([mode]).save())
  expect target.read(0, 1).value == 9
}

test "a guest can't move back while it holds a value that only a wider limit allows" {
  open_mode = Field { name: "mode", bit: 0, width: 2, access: :read_write }
  var limited = bank_of([Field { ..open_mode, allowed: :except([3]) }], size: 4)
  expect limited.write(0, 4, 3) fails :forbidden_value

  var unlimited = moved(limited, bank_of([open_mode], size: 4))
  expect unlimited.write(0, 4, 3).value == 3
  expect_refusal(sent(unlimited), limited, ["r.mode"], :bad_value)
  _ = unlimited.write(0, 4, 2)
  expect read(moved(unlimited, limited), 0) == 2
}

test "a hidden field can move, but can't be revealed or lose bits" {
  var target = bank_of([Field { ..secret, bit: 50, width: 6, reset: 0 }])
  target.restore(bank_of([secret]).save())
  expect target.get(id(target, "r.secret")) == 0x3f
  expect differences([secret], [Field { ..secret, width: 5, reset: 0 }]) == [:bad_value]
  expect differences([secret], [Field { ..secret, access: :read_only }]) == [:other_access]
}

test "a newer layout can add a field that reads as zero, even in reserved bits" {
  spare = Field { name: "spare", bit: 0, width: 64, access: :reserved }
  expect differences([spare], [mode]) == [:new_bits]

  var target = bank_of([base, secret])
  _ = target.write(4, 2, 7)
  target.restore(bank_of([spare]).save())
  expect target.read(0, 8).value == 0 and target.get(id(target, "r.secret")) == 0x3f
  expect target.write(4, 2, 8).value == 8
}

test "a guest can move from a layout with no registers, but not back to it" {
  var empty = Bank.new(Layout.new([]))
  expect empty.read(0, 4) fails :unmapped

  after = moved(empty, bank_of([Field { ..mode, width: 2, reset: 0 }], size: 4))
  expect read(after, 0) == 0
  expect_refusal(sent(after), empty, ["r"], :missing)
}

test "a refused restore lists every mismatch, and changes nothing" {
  var target = bank_of([Field { ..mode, reset: 2 }, Field { ..version, reset: 2 }])
  saved = bank_of([mode, version, secret]).save()
  mismatches: List<Mismatch> = [
    Mismatch { name: "r.version", difference: :other_constant },
    Mismatch { name: "r.secret", difference: :missing },
  ]

  expect target.restore(saved) fails Incompatible(e) and e.mismatches == mismatches
  expect target.read(0, 8).value == 0x0202
  expect "{Incompatible { mismatches }}"
    == "r.version is another constant in this layout; r.secret isn't in this layout"
}

test "a missing register's long name isn't repeated for each of its fields" {
  bank = bank_of([base])
  var saved = bank.save()
  edit register = saved.registers[0]
  register.name = "x".repeat(1000)
  register.fields = List.filled(100, register.fields[0])
  expect saved.mismatches(bank.layout).sum(mismatch => mismatch.name.size) == 1000
}

// The layout's own names are short, so only the snapshot's could make the mismatches large.
test "mismatches take no more room than the snapshot and the layout that they compare" (seed: u64) {
  var rng = random.new(seed)
  bank = Bank.new(Layout.new(sample_registers(edit rng)))
  var saved = bank.save()
  inflate_snapshot(edit rng, edit saved)
  listed_size = saved.mismatches(bank.layout).sum(mismatch => mismatch.name.size)
  expect listed_size <= bytes.encode(saved).size + bytes.encode(bank.save()).size
}

test "a register that's named like a field isn't taken for that field" {
  bank = bank_of([mode])
  stray = SavedRegister { name: "r.mode", address: 8, size: 8, fields: [] }
  missing = Mismatch { name: "r.mode", difference: :missing }
  unsaved = Mismatch { name: "r.mode", difference: :new_bits }
  expect Snapshot { registers: [stray] }.mismatches(bank.layout) == [missing, unsaved]

  var saved = bank.save()
  saved.registers.insert(0, stray)
  expect saved.mismatches(bank.layout) == [missing]
}

test "a state that no guest could have been in is refused" {
  bank = bank_of([mode, base])
  var saved = bank.save()
  edit fields = saved.registers[0].fields
  match each(0..4) {
    0 => fields[0].spent = 1
    1 => fields[1].spent = 0x1_0000
    2 => fields.push(copy fields[0])
    else => saved.registers.push(bank_of([]).save().registers[0])
  }

  expect saved.mismatches(bank.layout).map(mismatch => mismatch.difference) == [:damaged]
}

test "a snapshot can't use up just some of a write-once field's bits in a byte" {
  // The field has 3 bits in one byte, 8 in the next and 2 in the last.
  fields: List<Field> = [Field { ..base, bit: 5, width: 13 }]
  bank = Bank.new(Layout.new([Register { name: "r", address: 5, size: 3, fields }]))
  possible: List<u64> = [0, 0x7, 0x7f8, 0x7ff, 0x1800, 0x1807, 0x1ff8, 0x1fff]
  var saved = bank.save()
  for spent in 0..1 << 13 {
    saved.registers[0].fields[0].spent = u64(spent)
    expected: List<Difference> = if possible.has(u64(spent)) { [] } else { [:damaged] }
    expect saved.mismatches(bank.layout).map(mismatch => mismatch.difference) == expected
  }
}

test "a corrupt snapshot is refused, or restores just what it says" {
  var bank = bank_of([mode, version, secret, base])
  var encoded = bytes.encode(bank.save())
  encoded[each(0..encoded.size)] ^= each(u8(1), 0x10)
  saved = bytes.try_decode<Snapshot>(encoded) else return
  bank.restore(saved) catch _ { return }
  for field in saved.registers[0].fields {
    expect bank.get(id(bank, "r.{field.name}")) == field.value
  }
}

test "the bytes that the first version saved are still read, and say what this one saves" {
  hex = "81a3d2a1043905df303c63fcfa004172a4079627df30fa82949161bdcddb98fb00446d6f646500094972"
    + "2e76657273696f6ec0215204004776657273696f6e0801e0c0b4ec08004673656372657410183fe0c021"
    + "070818ff446261736518201877e0c0366f1008"
  var bank = bank_of([Field { ..mode, locked_by: "r.version" }, version, secret, base])
  saved = from_hex(hex)
  bank.restore(saved)
  expect bank.save() == saved
  expect bank.write(0, 8, 0x5555_0000_0000).value == 0x5577_0000_0109
}

test "the bytes that the first version with aliases saved are still read, and still written" {
  hex = "81a3d2a1043905df303c63fcfa004172a3089627df30fa82949161bdcddb98fb71fc00446d6f64650009"
    + "49722e76657273696f6ec0215204e0004776657273696f6e0801e0c0b4ec08e000447065656b1000e0c0"
    + "413008821ea228ba49722e76657273696f6e49722e76657273696f6e08"
  peek = Field { name: "peek", bit: 16, width: 8, access: :read_only, alias_of: "r.version" }
  var bank = bank_of([
    Field { ..mode, locked_by: "r.version" },
    version,
    Field { ..peek, masked_by: "r.version" },
  ])
  bank.restore(from_hex(hex))
  expect codec.hex(bytes.encode(bank.save())) == hex
  expect bank.read(0, 8).value == 0x01_0109
}
