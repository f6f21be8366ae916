import guestregs { Access, Allowed, Field, Flaw, InvalidLayout, Layout, Register }
import random { Rng }
import ./model { bits_of, is_forbidden, number_of }
import ./samples { pick, sample_aliased_registers, sample_bits, sample_registers }

fn register(name: Str, address: u64, size: Int) -> Register {
  Register { name, address, size, fields: [] }
}

fn field(name: Str, bit: Int, width: Int) -> Field {
  Field { name, bit, width, access: :read_write }
}

fn flaw_of(registers: [Register]) -> Flaw? {
  _ = Layout.new(registers) catch e { return e.flaw }
  none
}

// The fields go in a register of 16 bits, which doesn't start its word.
fn flaw_of_fields(fields: [Field]) -> Flaw? {
  flaw_of([Register { name: "r", address: 2, size: 2, fields }])
}

test "a field is found by its register's name and its own" {
  layout = Layout.new([
    Register { name: "a", address: 0, size: 4, fields: [field("x", 0, 1)] },
    Register { name: "b", address: 4, size: 4, fields: [field("x", 0, 1)] },
  ])

  expect layout.field("a.x") is some(a) and layout.field("b.x") is some(b) and a != b
  expect layout.field(each("x", "a", "a.y", "")) is none
}

test "a register has 1 to 8 bytes in one word" {
  expect flaw_of([]) is none
  expect flaw_of([register("a", 0, 8), register("b", 9, 3)]) is none
  expect flaw_of([register("last", u64.max_value(), 1)]) is none
  expect flaw_of([register("a", 6, 4)]) == :bad_bytes
  expect flaw_of([register("a", 0, each(Int.min_value(), 0, 9, Int.max_value()))]) == :bad_bytes
}

test "a field lies inside its register" {
  expect flaw_of_fields([field("x", 0, 16)]) is none
  expect flaw_of_fields([field("x", 15, 1)]) is none
  expect flaw_of_fields([field("x", each(Int.min_value(), -1, 15, Int.max_value()), 2)])
    == :bad_bits
  expect flaw_of_fields([field("x", 0, each(Int.min_value(), 0, 17, Int.max_value()))]) == :bad_bits
}

test "registers and fields may be neighbors, but can't overlap" {
  expect flaw_of([register("a", 2, 2), register("b", 0, 2)]) is none
  expect flaw_of([register("a", 2, 2), register("b", 0, 3)]) == :overlap
  expect flaw_of_fields([field("x", 4, 4), field("y", 0, 4)]) is none
  expect flaw_of_fields([field("x", 4, 4), field("y", 0, 5)]) == :overlap
}

test "a path can only mean one field" {
  expect flaw_of([register("a", 0, 1), register("a", 8, 1)]) == :duplicate_name
  expect flaw_of_fields([field("x", 0, 1), field("x", 1, 1)]) == :duplicate_name
  name = each("", "a.b")
  expect flaw_of([register(name, 0, 1)]) == :bad_name
  expect flaw_of_fields([field(name, 0, 1)]) == :bad_name
}

test "a reset value has to fit" {
  expect flaw_of_fields([Field { ..field("x", 3, 2), reset: 3 }]) is none
  expect flaw_of_fields([Field { ..field("x", 3, 2), reset: 4 }]) == :bad_reset
}

test "a reset value can't be forbidden" {
  expect flaw_of_fields([Field { ..field("x", 0, 2), allowed: :between(1, 3) }]) == :bad_reset
  expect flaw_of_fields([Field { ..field("x", 0, 2), access: :reserved, reset: 1 }]) == :bad_reset
}

test "a limit that would stop nothing is refused" {
  allowed = each(Allowed.except([0x30]), :one_of([0, 4]))
  expect flaw_of_fields([Field { ..field("x", 4, 2), allowed }]) == :bad_limit

  access = each(Access.hidden, :read_only, :write_one_to_set)
  expect flaw_of_fields([Field { ..field("x", 4, 2), access, allowed }]) == :needless_limit
}

test "a lock has to be a field that the guest can read" {
  secret = Field { name: "secret", bit: 1, access: :hidden }
  expect flaw_of_fields([Field { ..field("x", 0, 1), locked_by: "r.x" }]) is none
  locked = Field { ..field("x", 0, 1), locked_by: each("r.secret", "r.missing", "x") }
  expect flaw_of_fields([locked, secret]) == :bad_lock
}

test "a refusal names the field" {
  registers = [Register { name: "control", address: 0, size: 1, fields: [field("mode", 7, 2)] }]
  expect Layout.new(registers) fails InvalidLayout { name: "control.mode", flaw: :bad_bits }
  expect "{InvalidLayout { name: "a.b", flaw: :bad_reset }}" == "a.b can't hold its reset value"
}

test "no description makes the compiler panic" (registers: List<Register>, fields: List<Field>) {
  _ = flaw_of(registers)
  _ = flaw_of_fields(fields)
}

test "descriptions with a few slips are accepted just if they're still valid" (seed: u64) {
  var rng = random.new(seed)
  for valid in [sample_registers(edit rng), sample_aliased_registers(edit rng)] {
    for _ in 0..10 {
      var registers = copy valid
      for _ in 0..rng.between(1, 2) { alter_registers(edit rng, edit registers) }
      expect (flaw_of(registers) is none) == (are_valid(registers) and are_valid_aliases(registers))
    }
  }
}

fn alter_registers(edit rng: Rng, edit registers: [Register]) {
  if registers.is_empty() { return }
  edit altered = registers[rng.below(registers.size)]
  match rng.below(12) {
    0 => altered.name = pick(edit rng, ["r0", "r0.f0", "r", ""])
    1 => altered.address ^= pick(edit rng, [u64(1), 4, 8])
    2 => altered.size = slip(edit rng, altered.size)
    else => alter_fields(edit rng, edit altered.fields)
  }
}

fn alter_fields(edit rng: Rng, edit fields: [Field]) {
  if fields.is_empty() { return }
  edit altered = fields[rng.below(fields.size)]
  bits = sample_bits(edit rng, altered.width.clamp(1, 63) + rng.below(2))
  limits: List<Allowed> = [:between(1, bits), :except([bits]), :one_of([altered.reset, bits])]
  path = "r{rng.below(4)}.f{rng.below(4)}"
  match rng.below(9) {
    0 => altered.name = pick(edit rng, ["f0", "f0.f1", "f", ""])
    1 => altered.bit = slip(edit rng, altered.bit)
    2 => altered.width = slip(edit rng, altered.width)
    3 => altered.access = pick(edit rng, Access.all)
    4 => altered.reset = bits
    5 => altered.allowed = pick(edit rng, limits)
    6 => altered.alias_of = if rng.chance(0.8) { path } else { none }
    7 => altered.masked_by = path
    else => altered.locked_by = path
  }
}

fn slip(edit rng: Rng, number: Int) -> Int {
  pick(edit rng, [number -% 1, number +% 1, 0, Int.min_value(), Int.max_value()])
}

// The rules for descriptions, a byte and a bit at a time.
fn are_valid(registers: [Register]) -> Bool {
  var names = Set<Text>(), addresses = Set<u64>(), keys = Set<Text>()
  for Register { name, address, size, fields } in registers {
    if not is_new_name(name, edit names) { return false }
    if not 1 <= size <= 8 - Int(address % 8) { return false }
    for byte in 0..size {
      if not addresses.add(address + u64(byte)) { return false }
    }

    if not are_valid_fields(fields, 8 * size) { return false }
    for key in fields {
      if key.access is not :hidden and key.alias_of is none { _ = keys.add("{name}.{key.name}") }
    }
  }

  registers.all(owner => owner.fields.all(own => own.locked_by.map(key => keys.has(key)) else true))
}

fn are_valid_fields(fields: [Field], bit_count: Int) -> Bool {
  var names = Set<Text>(), bits = Set<Int>()
  for own in fields {
    if not is_new_name(own.name, edit names) { return false }
    if own.bit < 0 or own.width < 1 or i128(own.bit) + own.width > bit_count { return false }
    for bit in own.bit..own.bit + own.width {
      if not bits.add(bit) { return false }
    }

    if own.allowed is not :any and own.access is not (:read_write | :write_once) { return false }
    var values: List<u64> = [own.reset]
    if own.allowed is :one_of(listed) | :except(listed) { values.extend(listed) }
    if values.any(value => number_of(bits_of(value, own.width)) != value) { return false }
    if is_forbidden(own, bits_of(own.reset, own.width)) { return false }
  }

  true
}

fn are_valid_aliases(registers: [Register]) -> Bool {
  var candidates = Map<Text, Field>()
  for owner in registers {
    for own in owner.fields {
      if own.alias_of is none and own.access is not (:hidden | :reserved) {
        candidates["{owner.name}.{own.name}"] = own
      }
    }
  }

  registers.all(owner => owner.fields.all(own => is_valid_alias(own, candidates)))
}

// `candidates` has the fields that can be a target or a mask, by their paths.
fn is_valid_alias(own: Field, candidates: Map<Text, Field>) -> Bool {
  path = own.alias_of else return own.masked_by is none
  target = candidates.get(path) else return false
  if target.width != own.width { return false }
  if own.reset != 0 or own.allowed is not :any or own.locked_by is not none { return false }
  match own.access {
    :read_only => own.masked_by.map(mask => candidates.get(mask)?.width == own.width) else true
    :read_write | :write_one_to_set | :write_one_to_clear =>
      own.masked_by is none and target.access is not (:read_only | :constant | :write_once)
    else => false
  }
}

fn is_new_name(name: Str, edit names: Set<Text>) -> Bool {
  name != "" and not name.has('.') and names.add(name)
}
