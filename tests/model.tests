// A slow, plain version of a Bank. It works from the descriptions a bit at a time, and uses no
// masks and none of the package's code.
import guestregs { Event, Fault, Field, InvalidValue, Register }

pub data ModelField {
  path: Text,
  register: Register,
  field: Field,
  bits: List<Bool>,
  spent: Set<Int> = Set(),
}

pub data Model { registers: List<Register>, fields: List<ModelField> }

pub fn Model.new(registers: [Register]) -> Model {
  var fields = List<ModelField>()
  for register in registers {
    for field in register.fields {
      path = "{register.name}.{field.name}"
      fields.push(ModelField { path, register, field, bits: bits_of(field.reset, field.width) })
    }
  }

  Model { registers: copy registers, fields }
}

pub fn bits_of(value: u64, width: Int) -> List<Bool> {
  List.filled_by(width, i => (value >> i) % 2 == 1)
}

pub fn number_of(bits: [Bool]) -> u64 {
  var number = u64(0)
  for bit in reverse bits { number = 2 * number + u64(Int(bit)) }
  number
}

// Pairs each bit of the field that an access touches with its position in the access's value.
fn ModelField.touched(self, address: u64, size: Int) -> List<(Int, Int)> {
  var pairs = List<(Int, Int)>()
  for i in 0..@field.width {
    position = 8 * (i128(@register.address) - i128(address)) + @field.bit + i
    if 0 <= position < 8 * size { pairs.push((i, Int(position))) }
  }

  pairs
}

fn Model.check_bytes(self, address: u64, size: Int) fails Fault {
  first = i128(address)
  last = first + size - 1
  if size < 1 or first / 8 != last / 8 { fail :bad_bytes }
  if not @registers.any(r => i128(r.address) <= last and first < i128(r.address) + r.size) {
    fail :unmapped
  }
}

fn Model.visible(self, address: u64, size: Int) -> u64 {
  var seen = List.filled(8 * size, false)
  for item in @fields {
    if item.field.access is :hidden { continue }
    for (i, position) in item.touched(address, size) { seen[position] = item.bits[i] }
  }

  number_of(seen)
}

fn Model.is_locked(self, field: Field) -> Bool {
  field.locked_by is some(key) and @fields.any(item => item.path == key and item.bits.has(true))
}

// The events are sorted by path.
pub data Reply { value: u64, events: List<Event> }

fn ModelField.report(self, fired: [Bool], edit events: List<Event>) {
  if fired.has(true) { events.push(Event { path: @path, bits: number_of(fired) }) }
}

// Returns whether the bit triggers an event.
fn ModelField.read_bit(edit self, i: Int) -> Bool {
  before = @bits[i]
  if @field.access is :clear_on_read { @bits[i] = false }
  trigger = @field.trigger else return false
  match trigger {
    :on_read | :on_access => true
    :on_change => @bits[i] != before
    :on_write | :on_one => false
  }
}

pub fn Model.read(edit self, address: u64, size: Int) -> Reply fails Fault {
  @check_bytes(address, size)
  value = @visible(address, size)
  var events = List<Event>()
  for edit item in @fields {
    var fired = List.filled(item.field.width, false)
    for (i, _) in item.touched(address, size) { fired[i] = item.read_bit(i) }
    item.report(fired, edit events)
  }

  Reply { value, events: events.sorted_by(event => event.path) }
}

pub fn is_forbidden(field: Field, bits: [Bool]) -> Bool {
  value = number_of(bits)
  if field.access is :reserved { return value != 0 }
  match field.allowed {
    :any => false
    :between(low, high) => value < low or value > high
    :one_of(values) => not values.has(value)
    :except(values) => values.has(value)
  }
}

// Returns whether the bit triggers an event.
fn ModelField.write_bit(edit self, i: Int, is_one: Bool) -> Bool {
  if @spent.has(i) { return false }
  before = @bits[i]
  match @field.access {
    :read_write => @bits[i] = is_one
    :write_one_to_clear => if is_one { @bits[i] = false }
    :write_one_to_set => if is_one { @bits[i] = true }
    :write_once => {
      @bits[i] = is_one
      _ = @spent.add(i)
    }
    :read_only | :constant | :hidden | :clear_on_read | :reserved => {}
  }

  trigger = @field.trigger else return false
  match trigger {
    :on_write | :on_access => true
    :on_one => is_one
    :on_change => @bits[i] != before
    :on_read => false
  }
}

pub fn Model.write(edit self, address: u64, size: Int, value: u64) -> Reply fails Fault {
  @check_bytes(address, size)
  written = bits_of(value, 64)
  var fields = @fields, events = List<Event>()
  for edit item in fields {
    is_locked = @is_locked(item.field)
    var offered = copy item.bits, fired = List.filled(item.field.width, false)
    for (i, position) in item.touched(address, size) {
      offered[i] = written[position]
      if not is_locked { fired[i] = item.write_bit(i, written[position]) }
    }

    if is_forbidden(item.field, offered) or is_forbidden(item.field, item.bits) {
      fail :forbidden_value
    }

    item.report(fired, edit events)
  }

  @fields = fields
  Reply { value: @visible(address, size), events: events.sorted_by(event => event.path) }
}

pub fn Model.set(edit self, index: Int, value: u64) fails InvalidValue {
  edit item = @fields[index]
  if item.field.access is :constant | :reserved { fail :fixed }
  bits = bits_of(value, item.field.width)
  if number_of(bits) != value { fail :too_wide }
  if is_forbidden(item.field, bits) { fail :forbidden }
  item.bits = bits
}
