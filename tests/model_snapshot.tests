// A slow, plain version of saving, checking and restoring, which finds everything by its path.
import guestregs { Alias, Difference, Field, Mismatch, Register }
import guestregs { SavedField, SavedRegister, Snapshot }
import ./model { Model, ModelField, bits_of, is_forbidden, number_of }

fn saved_field(item: ModelField) -> SavedField {
  field = item.field
  SavedField {
    name: field.name,
    bit: field.bit,
    width: field.width,
    access: field.access,
    locked_by: field.locked_by,
    value: number_of(item.bits),
    spent: number_of(List.filled_by(field.width, i => item.spent.has(i))),
    alias: field.alias_of.map(target => Box.of(Alias { target, mask: field.masked_by })),
  }
}

// If a field is an unlocking alias, returns the index of its target.
fn plain_unlocking_target(model: Model, field: Field) -> Int? {
  path = try field.alias_of
  target = try model.fields.find_where(item => item.path == path)
  is_unlocking = field.access is :read_write | :write_one_to_clear
    and model.fields[target].field.access is :write_one_to_set
    and model.fields.any(item => item.field.locked_by == path)
  if is_unlocking { target } else { none }
}

fn is_saved(model: Model, index: Int) -> Bool {
  ModelField { field, spent, .. } = model.fields[index]
  if field.access is :reserved { return false }
  if not field.is_optional or model.is_locked(field) { return true }
  if plain_unlocking_target(model, field) is some(key) and is_saved(model, key) { return true }
  bits = model.value_of(index)
  would_be_missed = not spent.is_empty() or (field.access is not :hidden and bits.has(true))
  number_of(bits) != field.reset or would_be_missed
}

pub fn plain_save(model: Model) -> Snapshot {
  registers = model.registers.map(register => {
    var fields = List<SavedField>()
    for index, item in model.fields {
      if item.register.name == register.name and is_saved(model, index) {
        fields.push(saved_field(item))
      }
    }

    SavedRegister { name: register.name, address: register.address, size: register.size, fields }
  })

  Snapshot { registers }
}

fn fits(value: u64, field: Field) -> Bool { number_of(bits_of(value, field.width)) == value }

fn is_whole_bytes(spent: u64, field: Field) -> Bool {
  var is_byte_spent = Map<Int, Bool>()
  for i, is_spent in bits_of(spent, field.width) {
    if is_byte_spent.get_or_insert((field.bit + i) / 8, is_spent) != is_spent { return false }
  }

  true
}

fn register_difference(saved: SavedRegister, model: Model) -> Difference? {
  register = model.registers.first_where(other => other.name == saved.name) else return :missing
  if register.address != saved.address or register.size != saved.size { :moved } else { none }
}

fn field_difference(saved: SavedField, path: Str, model: Model) -> Difference? {
  field = model.fields.first_where(item => item.path == path)?.field else return :missing
  if field.access != saved.access { return :other_access }
  if field.alias_of != saved.alias?.target or field.masked_by != saved.alias?.mask {
    return :other_alias
  }

  if field.access is not :hidden and (field.bit != saved.bit or field.width != saved.width) {
    return :moved
  }

  if field.locked_by != saved.locked_by { return :other_lock }
  if field.access is :constant and saved.value != field.reset { return :other_constant }
  if field.alias_of is not none and saved.value != 0 { return :bad_value }
  if not fits(saved.value, field) or is_forbidden(field, bits_of(saved.value, field.width)) {
    return :bad_value
  }

  may_be_spent =
    field.access is :write_once and fits(saved.spent, field) and is_whole_bytes(saved.spent, field)
  if saved.spent != 0 and not may_be_spent { :damaged } else { none }
}

// Whatever is saved twice is damaged, and that's all that's said of it the second time.
fn check(name: Str, own: Difference?, edit seen: Set<Text>, edit found: List<Mismatch>) {
  reason = if seen.add(name) { own } else { some(Difference.damaged) }
  if reason is some(difference) { found.push(Mismatch { name, difference }) }
}

pub fn plain_mismatches(saved: Snapshot, model: Model) -> List<Mismatch> {
  var found = List<Mismatch>(), names = Set<Text>(), paths = Set<Text>()
  var moved = Model.new(model.registers)  // It takes each field that matches.
  for register in saved.registers {
    own = register_difference(register, model)
    check(register.name, own, edit names, edit found)
    if own == :missing { continue }
    for field in register.fields {
      path = "{register.name}.{field.name}"
      difference = field_difference(field, path, model)
      if difference is none and not paths.has(path) { restore_field(edit moved, path, field) }
      check(path, difference, edit paths, edit found)
    }
  }

  // The fields that weren't saved are listed a word at a time.
  for word in Set.of(model.registers.map(register => register.address / 8)) {
    for index, item in moved.fields {
      if item.register.address / 8 != word or paths.has(item.path) { continue }
      if item.field.access is not :hidden and moved.value_of(index).has(true) {
        found.push(Mismatch { name: item.path, difference: :new_bits })
      } else if plain_unlocking_target(model, item.field) is some(key)
          and paths.has(model.fields[key].path) {
        found.push(Mismatch { name: item.path, difference: :new_unlock })
      }
    }
  }

  found
}

// The snapshot has to have no mismatches.
pub fn plain_restore(saved: Snapshot, registers: [Register]) -> Model {
  var model = Model.new(registers)
  for register in saved.registers {
    for field in register.fields {
      restore_field(edit model, "{register.name}.{field.name}", field)
    }
  }

  model
}

fn restore_field(edit model: Model, path: Str, field: SavedField) {
  edit item = model.fields.first_where(other => other.path == path)
    else panic("a missing field is a mismatch")
  item.bits = bits_of(field.value, item.field.width)
  for i, is_spent in bits_of(field.spent, 64) {
    if is_spent { _ = item.spent.add(i) }
  }
}
