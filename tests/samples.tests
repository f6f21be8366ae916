// Random layouts, and random things to do with them.
import guestregs { Access, Alias, Allowed, Field, Layout, Register, SavedField, Snapshot, Trigger }
import random { Rng }

// Two neighbors, one a little way off, and two that are far apart.
pub const few_words: [u64; 5] = [0x1000, 0x1008, 0x1040, 0x40_0000_0000, u64.max_value() - 7]

// Registers of any size, with gaps between them and between their fields, in no order.
pub fn sample_registers(edit rng: Rng) -> List<Register> {
  var registers = List<Register>()
  for start in few_words {
    var byte = 0
    while byte < 8 {
      size = if rng.chance(0.3) { 8 - byte } else { rng.between(1, 8 - byte) }
      if rng.chance(0.7) {
        name = "r{registers.size}"
        fields = sample_fields(edit rng, 8 * size, Access.all, 0.85)
        registers.push(Register { name, address: start + u64(byte), size, fields })
      }

      byte += size
    }
  }

  // There are only a few keys, so that fields often share one.
  add_locks(edit rng, edit registers, 4)
  rng.shuffle(edit registers)
  registers
}

// Enough scattered words for some to collide in the directory. They have so many write-once fields
// that their spent bits both share numbers and overflow them. Most words have few fields, to keep
// the model quick, but some are crowded with locks, limits and triggers.
pub fn sample_large_registers(edit rng: Rng) -> List<Register> {
  accesses = List.filled(6, Access.write_once) + [Access.read_write] + copy Access.all
  var registers = List<Register>()
  for _ in 0..85 {
    start = rng.next() & ~u64(7)
    density = if rng.chance(0.1) { 1.0 } else { 0.3 }
    size = pick(edit rng, [8, 4])
    for byte in 0..8 by size {
      name = "r{registers.size}"
      fields = sample_fields(edit rng, 8 * size, accesses, density)
      registers.push(Register { name, address: start + u64(byte), size, fields })
    }
  }

  add_locks(edit rng, edit registers, 40)
  rng.shuffle(edit registers)
  registers
}

// Fields of one or two widths, of which about half are aliases. There are few enough values for one
// write to reach the same one several times.
pub fn sample_aliased_registers(edit rng: Rng) -> List<Register> {
  widths = List.filled_by(2, _ => pick(edit rng, [1, 2, 3, 5, 8, 12, 20, 32, 64]))
  accesses =
    List.filled(4, Access.read_write) + List.filled(2, Access.clear_on_read) + copy Access.all
  var registers = List<Register>()
  for start in few_words[..rng.between(2, few_words.size)] {
    size = pick(edit rng, [8, 4])
    for byte in 0..8 by size {
      var fields = List<Field>(), bit = rng.below(2) * rng.below(8)
      loop {
        width = pick(edit rng, widths)
        if bit + width > 8 * size { break }
        access = pick(edit rng, accesses)
        fields.push(sample_field(edit rng, "f{fields.size}", bit, width, access))
        bit += width + rng.below(2) * rng.below(12)
      }

      rng.shuffle(edit fields)
      registers.push(Register {
        name: "r{registers.size}",
        address: start + u64(byte),
        size,
        fields,
      })
    }
  }

  add_locks(edit rng, edit registers, 4)
  add_aliases(edit rng, edit registers)
  rng.shuffle(edit registers)
  registers
}

// Turns fields into aliases, apart from locks' keys and a few that serve as targets and masks.
fn add_aliases(edit rng: Rng, edit registers: [Register]) {
  var candidates = List<(Text, Field)>(), keys = Set<Text>()
  for register in registers {
    for field in register.fields {
      if field.locked_by is some(key) { _ = keys.add(key) }
      if field.access is not (:hidden | :reserved) {
        candidates.push(("{register.name}.{field.name}", field))
      }
    }
  }

  candidates = rng.sample(candidates, min(candidates.size, rng.between(1, 6)))
  for edit register in registers {
    for edit field in register.fields {
      path = "{register.name}.{field.name}"
      if keys.has(path) or candidates.any(other => other.0 == path) or rng.chance(0.4) { continue }
      fitting = candidates.filter(other => other.1.width == field.width)
      (alias_of, target) = rng.choice(fitting) else continue
      access = if target.access is :read_only | :constant | :write_once {
        Access.read_only
      } else {
        pick(edit rng, [Access.read_only, :read_write, :write_one_to_clear, :write_one_to_set])
      }

      if rng.chance(0.3) { field.trigger = :on_change }
      masked_by = if access is :read_only and rng.chance(0.5) {
        rng.choice(fitting)?.0
      } else {
        none
      }

      field = Field {
        ..field,
        access,
        reset: 0,
        allowed: :any,
        locked_by: none,
        alias_of,
        masked_by,
      }
    }
  }
}

// A layout with or without aliases, in which about half of the fields are optional.
pub fn sample_optional_registers(edit rng: Rng) -> List<Register> {
  var registers = if rng.chance(0.5) {
    sample_registers(edit rng)
  } else {
    sample_aliased_registers(edit rng)
  }

  for edit register in registers {
    for edit field in register.fields { field.is_optional = rng.chance(0.5) }
  }

  registers
}

// The same layout, less a few of the optional fields that no other field names.
pub fn sample_earlier_registers(edit rng: Rng, registers: [Register]) -> List<Register> {
  var named = Set<Text?>()
  for register in registers {
    for field in register.fields {
      named.extend([field.locked_by, field.alias_of, field.masked_by])
    }
  }

  var earlier = copy registers
  for edit register in earlier {
    fields = register.fields.filter(field => {
      not field.is_optional or named.has("{register.name}.{field.name}") or rng.chance(0.9)
    })

    register.fields = fields
  }

  earlier
}

// Two layouts, of which either may be the later release. They're small, and full of locks, aliases
// and optional fields. They differ in a few fields, so that a move is often accepted.
pub fn sample_releases(edit rng: Rng) -> (List<Register>, List<Register>) {
  var first = List.filled_by(3, i => {
    Register { name: "r{i}", address: 4 * u64(i), size: 4, fields: [] }
  })

  for _ in 0..rng.between(5, 40) { first = with_other_field(edit rng, first) }
  var second = copy first
  for _ in 0..rng.below(8) { second = with_other_field(edit rng, second) }
  if rng.chance(0.5) { (first, second) } else { (second, first) }
}

// Adds, changes or removes one field, unless that would make the layout invalid.
fn with_other_field(edit rng: Rng, registers: [Register]) -> List<Register> {
  paths = registers.flat_map(owner => owner.fields.map(field => "{owner.name}.{field.name}"))
  keys = registers.flat_map(owner => owner.fields.filter_map(field => field.locked_by))
  target = rng.choice(keys + keys + paths)  // An alias is often a key's.
  var changed = copy registers
  edit fields = changed[rng.below(registers.size)].fields
  byte = rng.below(3)
  before = fields.first_where(field => field.bit == 8 * byte).map(field => copy field)
  fields.retain(field => field.bit != 8 * byte)

  accesses = List.filled(6, Access.write_one_to_set) + copy Access.all
  access = pick(edit rng, accesses)
  fresh = Field { name: "f{byte}", bit: 8 * byte, width: 2, access, is_optional: rng.chance(0.5) }
  field = before else fresh
  match rng.below(8) {
    0 => {}
    1 => fields.push(Field { ..fresh, reset: if rng.chance(0.3) { 2 } else { 0 } })
    2 => fields.push(Field { ..field, is_optional: fresh.is_optional })
    3 => fields.push(Field { ..field, locked_by: none })
    4 | 5 => fields.push(Field { ..field, locked_by: rng.choice(paths) })
    else => {
      kinds = [Access.read_only, :read_write, :write_one_to_clear, :write_one_to_set]
      fields.push(Field { ..fresh, access: pick(edit rng, kinds), alias_of: target })
    }
  }

  _ = Layout.new(changed) catch _ { return copy registers }
  changed
}

// The address of each word that has a register.
pub fn words_of(registers: [Register]) -> List<u64> {
  Set.of(registers.map(register => register.address / 8 * 8)).keys()
}

fn add_locks(edit rng: Rng, edit registers: [Register], key_count: Size) {
  var paths = List<Text>()
  for register in registers {
    for field in register.fields {
      if field.access.is_readable { paths.push("{register.name}.{field.name}") }
    }
  }

  keys = rng.sample(paths, min(paths.size, key_count))
  for edit register in registers {
    for edit field in register.fields {
      if rng.chance(0.3) { field.locked_by = rng.choice(keys) }
    }
  }
}

fn sample_fields(edit rng: Rng, bit_count: Int, accesses: [Access], density: F64) -> List<Field> {
  var fields = List<Field>(), bit = 0
  while bit < bit_count {
    width = min(rng.between(1, pick(edit rng, [1, 4, 12, 24, 200])), bit_count - bit)
    if rng.chance(density) {
      access = pick(edit rng, accesses)
      fields.push(sample_field(edit rng, "f{fields.size}", bit, width, access))
    }

    bit += width
  }

  rng.shuffle(edit fields)
  fields
}

fn sample_field(edit rng: Rng, name: Str, bit: Int, width: Int, access: Access) -> Field {
  reset = if access is :reserved { 0 } else { sample_bits(edit rng, width) }
  is_limited = access is :read_write | :write_once and rng.chance(0.5)
  allowed = if is_limited { sample_limit(edit rng, width, reset) } else { Allowed.any }
  trigger = if rng.chance(0.6) { rng.choice(Trigger.all) } else { none }
  Field { name, bit, width, access, reset, allowed, trigger }
}

fn sample_limit(edit rng: Rng, width: Int, reset: u64) -> Allowed {
  values = List.filled_by(rng.below(8), _ => sample_bits(edit rng, width))
  match rng.below(3) {
    0 => :one_of(values + [reset])
    1 => :except(values.filter(value => value != reset))
    else => :between(min(reset, rng.next() >> (64 - width)), max(reset, rng.next() >> (64 - width)))
  }
}

// A number of at most `width` bits, which is often all zeros, all ones or mostly zeros.
pub fn sample_bits(edit rng: Rng, width: Int) -> u64 {
  dense = rng.next()
  sparse = dense & rng.next() & rng.next()
  pick(edit rng, [0, u64.max_value(), dense, sparse]) >> (64 - width)
}

// An address and a size, which now and then cross into another word or miss every register.
pub fn sample_bytes(edit rng: Rng, words: [u64]) -> (u64, Int) {
  if rng.chance(0.1) {
    return (pick(edit rng, words) +% u64.wrap(rng.between(-16, 16)), rng.between(0, 9))
  }

  byte = rng.below(8)
  (pick(edit rng, words) + u64(byte), rng.between(1, 8 - byte))
}

// Makes one change, as another host or a damaged file might. Some of them are harmless.
pub fn alter_snapshot(edit rng: Rng, edit saved: Snapshot) {
  if saved.registers.is_empty() { return }
  index = rng.below(saved.registers.size)
  match rng.below(20) {
    0 => rng.shuffle(edit saved.registers)
    1 => _ = saved.registers.remove(index)
    2 => saved.registers.push(copy saved.registers[index])
    3 => saved.registers[index].name = pick(edit rng, ["r0", "r1", "r0.f0", "r", ""])
    4 => saved.registers[index].address ^= pick(edit rng, [u64(1), 8])
    5 => saved.registers[index].size = rng.below(10)
    else => alter_fields(edit rng, edit saved.registers[index].fields)
  }
}

fn alter_fields(edit rng: Rng, edit fields: List<SavedField>) {
  if fields.is_empty() { return }
  index = rng.below(fields.size)
  bits = sample_bits(edit rng, (fields[index].width + rng.below(2)).clamp(1, 64))
  other = "r{rng.below(2)}.f0"
  match rng.below(16) {
    0 => rng.shuffle(edit fields)
    1 | 2 => _ = fields.remove(index)
    3 => fields.insert(rng.below(fields.size + 1), copy fields[index])
    4 => fields[index].name = pick(edit rng, ["f0", "f1", "f0.f1", "f", ""])
    5 => fields[index].bit += 1
    6 => fields[index].width += 1
    7 => fields[index].access = pick(edit rng, Access.all)
    8 => fields[index].locked_by = if rng.chance(0.5) { "r0.f0" } else { none }
    9 | 10 => fields[index].value = bits
    11 => fields[index].alias = if rng.chance(0.5) {
      Box.of(Alias { target: other, mask: none })
    } else {
      none
    }
    12 => if edit fields[index].alias is some(alias) {
      alias.mask = if rng.chance(0.5) { other } else { none }
    }
    else => fields[index].spent = bits
  }
}

// Makes some names long and repeats some fields and registers, as a hostile host might.
pub fn inflate_snapshot(edit rng: Rng, edit saved: Snapshot) {
  padding = "x".repeat(1000)
  for edit register in saved.registers {
    if rng.chance(0.5) { register.name.add(padding) }
    for _ in 0..rng.below(6) { register.fields.append(copy register.fields) }
    for edit field in register.fields {
      if rng.chance(0.02) { field.name.add(padding) }
      if rng.chance(0.02) { field.locked_by = padding }
    }
  }

  if rng.chance(0.5) { saved.registers.append(copy saved.registers) }
}

pub fn pick<T: Copy>(edit rng: Rng, choices: [T]) -> T {
  rng.choice(choices) else panic("there's nothing to pick")
}
