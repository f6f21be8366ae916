// A slow, plain version of a Bank. It works from the descriptions a bit at a time, and uses no
// masks and none of the package's code.
import guestregs { Access, Event, Fault, Field, InvalidValue, Register }

pub data ModelField {
  path: Text,
  register: Register,
  field: Field,
  bits: List<Bool>,
  spent: Set<Int> = Set(),
}

pub data Model { registers: List<Register>, fields: List<ModelField> }

pub fn Model.new(registers: [Register]) -> Model {
  var fields = List<ModelField>()
  for register in registers {
    for field in register.fields {
      path = "{register.name}.{field.name}"
      fields.push(ModelField { path, register, field, bits: bits_of(field.reset, field.width) })
    }
  }

  Model { registers: copy registers, fields }
}

pub fn bits_of(value: u64, width: Int) -> List<Bool> {
  List.filled_by(width, i => (value >> i) % 2 == 1)
}

pub fn number_of(bits: [Bool]) -> u64 {
  var number = u64(0)
  for bit in reverse bits { number = 2 * number + u64(Int(bit)) }
  number
}

// Pairs each bit of the field that an access touches with its position in the access's value.
fn ModelField.touched(self, address: u64, size: Int) -> List<(Int, Int)> {
  var pairs = List<(Int, Int)>()
  for i in 0..@field.width {
    position = 8 * (i128(@register.address) - i128(address)) + @field.bit + i
    if 0 <= position < 8 * size { pairs.push((i, Int(position))) }
  }

  pairs
}

fn Model.check_bytes(self, address: u64, size: Int) fails Fault {
  first = i128(address)
  last = first + size - 1
  if size < 1 or first / 8 != last / 8 { fail :bad_bytes }
  if not @registers.any(r => i128(r.address) <= last and first < i128(r.address) + r.size) {
    fail :unmapped
  }
}

fn Model.index_of(self, path: Str) -> Int {
  @fields.find_where(item => item.path == path) else panic("there's no field {path}")
}

// The field that has this one's value, which is itself unless it's an alias.
fn Model.target_of(self, index: Int) -> Int {
  if @fields[index].field.alias_of is some(path) { @index_of(path) } else { index }
}

pub fn Model.value_of(self, index: Int) -> List<Bool> {
  var bits = copy @fields[@target_of(index)].bits
  if @fields[index].field.masked_by is some(path) {
    for i, is_set in @fields[@index_of(path)].bits { bits[i] = bits[i] and is_set }
  }

  bits
}

fn Model.visible(self, address: u64, size: Int) -> u64 {
  var seen = List.filled(8 * size, false)
  for index, item in @fields {
    if item.field.access is :hidden { continue }
    for (i, position) in item.touched(address, size) { seen[position] = @value_of(index)[i] }
  }

  number_of(seen)
}

pub fn Model.is_locked(self, field: Field) -> Bool {
  field.locked_by is some(key) and @fields.any(item => item.path == key and item.bits.has(true))
}

// The events are sorted by path.
pub data Reply { value: u64, events: List<Event> }

// The events of an access that led from this model to `after`. For a read, nothing is `written`.
fn Model.events(self, after: Model, address: u64, size: Int, written: List<Bool>?) -> List<Event> {
  var events = List<Event>()
  for index, item in @fields {
    trigger = item.field.trigger else continue
    var fired = List.filled(item.field.width, false)
    for (i, position) in item.touched(address, size) {
      is_open = not @is_locked(@fields[@target_of(index)].field) and not item.spent.has(i)
      fired[i] = match trigger {
        :on_read => written is none
        :on_write => written is not none and is_open
        :on_access => written is none or is_open
        :on_one => written is some(bits) and bits[position] and is_open
        :on_change => @value_of(index)[i] != after.value_of(index)[i]
      }
    }

    if fired.has(true) {
      events.push(Event { path: item.path, bits: number_of(fired) })
    }
  }

  events.sorted_by(event => event.path)
}

pub fn Model.read(edit self, address: u64, size: Int) -> Reply fails Fault {
  @check_bytes(address, size)
  before = copy self
  for edit item in @fields {
    if item.field.access is not :clear_on_read { continue }
    for (i, _) in item.touched(address, size) { item.bits[i] = false }
  }

  Reply { value: before.visible(address, size), events: before.events(self, address, size, none) }
}

pub fn is_forbidden(field: Field, bits: [Bool]) -> Bool {
  value = number_of(bits)
  if field.access is :reserved { return value != 0 }
  match field.allowed {
    :any => false
    :between(low, high) => value < low or value > high
    :one_of(values) => not values.has(value)
    :except(values) => values.has(value)
  }
}

// A write to one bit, through a field that has this access.
fn ModelField.write_bit(edit self, i: Int, is_one: Bool, access: Access) {
  match access {
    :read_write => @bits[i] = is_one
    :write_one_to_clear => if is_one { @bits[i] = false }
    :write_one_to_set => if is_one { @bits[i] = true }
    :write_once => if @spent.add(i) { @bits[i] = is_one }
    :read_only | :constant | :hidden | :clear_on_read | :reserved => {}
  }
}

// The fields that a write touches: stores from the lowest position up, then clears, then sets.
fn Model.write_order(self, address: u64, size: Int) -> List<Int> {
  var order = List<(Bool, Bool, Int, Int)>()
  for index, item in @fields {
    (_, position) = item.touched(address, size).first() else continue
    access = item.field.access
    order.push((access is :write_one_to_set, access is :write_one_to_clear, position, index))
  }

  order.sorted().map(entry => entry.3)
}

pub fn Model.write(edit self, address: u64, size: Int, value: u64) -> Reply fails Fault {
  @check_bytes(address, size)
  written = bits_of(value, 64)

  // Each target's value as the write would leave it, if it weren't locked.
  var results = Map<Int, ModelField>()
  for index in @write_order(address, size) {
    item = @fields[index]
    target = @fields[@target_of(index)]
    edit result = results.get_or_insert(@target_of(index), target)
    var offered = copy target.bits
    for (i, position) in item.touched(address, size) {
      offered[i] = written[position]
      result.write_bit(i, written[position], item.field.access)
    }

    is_offer = item.field.alias_of is none or item.field.access is :read_write
    if is_offer and is_forbidden(target.field, offered) { fail :forbidden_value }
  }

  var after = copy self
  for index, result in results {
    // A locked write-once field is judged only by what it's offered, as it was before aliases.
    is_locked = @is_locked(result.field)
    if is_locked and result.field.access is :write_once { continue }
    if is_forbidden(result.field, result.bits) { fail :forbidden_value }
    if not is_locked { after.fields[index] = result }
  }

  events = @events(after, address, size, written)
  self = after
  Reply { value: @visible(address, size), events }
}

pub fn Model.set(edit self, index: Int, value: u64) fails InvalidValue {
  edit item = @fields[index]
  if item.field.alias_of is not none { fail :alias }
  if item.field.access is :constant | :reserved { fail :fixed }
  bits = bits_of(value, item.field.width)
  if number_of(bits) != value { fail :too_wide }
  if is_forbidden(item.field, bits) { fail :forbidden }
  item.bits = bits
}
