// Times each kind of access, and then a layout far larger than any real device's.
import bytes
import guestregs { Bank, Field, Layout, Register, Snapshot }
import random

const access_count = 20_000_000

const plain_fields: List<Field> = [
  Field { name: "scratch", bit: 0, width: 8, access: :read_write, trigger: :on_change },
  Field { name: "pending", bit: 8, width: 8, access: :write_one_to_clear },
  Field { name: "errors", bit: 16, width: 8, access: :clear_on_read },
  Field { name: "status", bit: 24, width: 8, access: :read_only },
  Field { name: "secret", bit: 32, width: 8, access: :hidden },
]

const guarded_fields: List<Field> = [
  Field { name: "mode", bit: 40, width: 4, access: :read_write, allowed: :between(0, 15) },
  Field { name: "base", bit: 48, width: 16, access: :read_write, locked_by: "r0.status" },
]

// A value, a register that clears it, and an interrupt line.
const aliased_fields: List<Field> = [
  Field { name: "enable", bit: 0, width: 16, access: :write_one_to_set, trigger: :on_change },
  Field { name: "pending", bit: 16, width: 16, access: :write_one_to_clear },
  Field { name: "disable", bit: 32, width: 16, access: :write_one_to_clear, alias_of: "r0.enable" },
  Field {
    name: "active",
    bit: 48,
    width: 16,
    access: :read_only,
    alias_of: "r0.pending",
    masked_by: "r0.enable",
  },
]

// The most work that a write can take: each bit but one is an alias of a limited field.
fn crowded_fields() -> List<Field> {
  List.filled_by(64, bit => {
    field = Field { name: "f{bit}", bit, access: :read_write }
    if bit == 0 {
      Field { ..field, allowed: :one_of([0, 1]) }
    } else {
      Field { ..field, alias_of: "r0.f0" }
    }
  })
}

// The most work that locks add to a move: each bit but two is an alias that can undo a lock.
fn unlocking_fields() -> List<Field> {
  List.filled_by(64, bit => {
    field = Field { name: "f{bit}", bit, access: :read_write }
    match bit {
      62 => Field { ..field, locked_by: "r0.f63" }
      63 => Field { ..field, access: :write_one_to_set }
      else => Field { ..field, alias_of: "r0.f63" }
    }
  })
}

fn all_optional(fields: [Field]) -> List<Field> {
  fields.map(field => Field { ..field, is_optional: true })
}

fn registers(count: Int, stride: u64, fields: [Field]) -> List<Register> {
  List.filled_by(count, i => Register { name: "r{i}", address: u64(i) * stride, size: 8, fields })
}

// Makes whole and partial accesses to 64 registers, in a random order.
fn time_accesses(
  title: Str,
  stride: u64,
  fields: [Field],
  access: fn(edit Bank, u64, Int, u64) -> u64,
  count: Int = access_count,
) {
  var bank = Bank.new(Layout.new(registers(64, stride, fields))), rng = random.new(1)
  plan = List.filled_by(4000, _ => {
    size = 1 << rng.below(4)
    (u64(rng.below(64)) * stride + u64(size * rng.below(8 / size)), size, rng.next())
  })

  var checksum = u64(0)
  start = Clock.monotonic()
  for _ in 0..count / plan.size {
    for (address, size, value) in plan { checksum +%= access(edit bank, address, size, value) }
  }

  nanoseconds = (Clock.monotonic() - start).float_seconds() * 1e9 / F64(count)
  Console.print("{title.pad_end(36)}{nanoseconds.to_fixed(1)} ns  (checksum {checksum.hex(16)})")
}

fn read(edit bank: Bank, address: u64, size: Int, _value: u64) -> u64 {
  outcome = bank.read(address, size) catch fault { panic("{fault}") }
  outcome.value +% u64(Int(outcome.has_events()))
}

fn write(edit bank: Bank, address: u64, size: Int, value: u64) -> u64 {
  outcome = bank.write(address, size, value) catch fault { panic("{fault}") }
  outcome.value +% u64(Int(outcome.has_events()))
}

fn time_large_layout(title: Str, fields: [Field]) {
  described = registers(100_000, 4096, fields)
  start = Clock.monotonic()
  var bank = Bank.new(Layout.new(described))
  compiled = Clock.monotonic()
  encoded = bytes.encode(bank.save())
  bank.restore(bytes.try_decode<Snapshot>(encoded) else panic("it should read back"))
  Console.print("compile {described.size} {title}: {compiled - start}")
  Console.print("save and restore them, in {encoded.size} bytes: {Clock.monotonic() - compiled}")
}

fn main() {
  time_accesses("read", 8, plain_fields, read)
  time_accesses("write", 8, plain_fields, write)
  time_accesses("write, with a limit and a lock", 8, plain_fields + guarded_fields, write)
  time_accesses("write, to registers 1 GiB apart", 1 << 30, plain_fields, write)
  time_accesses("read, with two aliases", 8, aliased_fields, read)
  time_accesses("write, with two aliases", 8, aliased_fields, write)
  time_accesses("write, with 63 limited aliases", 8, crowded_fields(), write, 200_000)
  time_large_layout("registers", plain_fields + guarded_fields)
  time_large_layout("registers with aliases", aliased_fields)
  time_large_layout("registers of optional fields", all_optional(plain_fields + guarded_fields))
  time_large_layout("registers of 63 optional aliases", all_optional(crowded_fields()))
  time_large_layout("registers of 62 optional unlocking aliases", all_optional(unlocking_fields()))
}
