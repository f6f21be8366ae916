// Checks a host's descriptions, and compiles them into words.
import ./description { Field, Register, path_of }
import ./directory { Directory }
import ./locks { Lock }
import ./word { Slot, Word }
import ./span { Span }

pub table Flaw   | explanation: Str {
  bad_name       | "needs a name that isn't empty and has no dot"
  duplicate_name | "is described twice"
  bad_bytes      | "must have 1 to 8 bytes, which don't cross a multiple of 8"
  bad_bits       | "must have at least one bit, and lie inside its register"
  overlap        | "overlaps one that was described earlier"
  bad_reset      | "can't hold its reset value"
  needless_limit | "takes no value from the guest, so its values can't be limited"
  bad_limit      | "lists a value that's too wide for it"
  bad_lock       | "must be locked by a field that exists, and that the guest can read"
}

// `name` is a register's name, or a field's path.
pub data InvalidLayout { name: Text, flaw: Flaw }

InvalidLayout is Shown {
  fn text(self) -> Text { "{@name} {@flaw.explanation}" }
}

// Stands for a field without the cost of looking up its name. It works only with the layout that
// it came from.
pub type FieldId { internal word: Size, internal slot: Size, internal span: Span }

pub FieldId is Equal

type Tables {
  words: List<Word> = [],
  directory: Directory = Directory.new(Map()),
  registers: Map<Text, Register> = Map(),
  fields: Map<Text, FieldId> = Map(),
}

// A compiled set of registers. It never changes, and its copies share their memory.
pub type Layout { tables: Frozen<Tables> }
  claim every _, index in @tables.directory.all { index < @tables.words.size }
  claim every word in @tables.words { word.locks.has_keys_below(@tables.words.size) }

pub fn Layout.new(registers: [Register]) -> Layout fails InvalidLayout {
  var tables = Tables {}, word_indexes = Map<u64, Size>()
  for register in registers { tables.add_register(register, edit word_indexes) }
  tables.directory = Directory.new(word_indexes)

  // Locks come last, since a field may be described before the one that locks it.
  for register in registers {
    for field in register.fields {
      if field.locked_by is some(key) { tables.add_lock(path_of(register.name, field.name), key) }
    }
  }

  Layout { tables: Frozen.of(tables) }
}

// Finds a field by a path such as "control.enable".
pub fn Layout.field(self, path: Str) -> FieldId? { try @tables.fields.get(path) }

internal fn Layout.words(self) -> [Word] { @tables.words }

internal fn Layout.registers(self) -> read Map<Text, Register> { @tables.registers }

// Returns the index of the word that holds an address, if any register lies in that word.
internal fn Layout.find_word(self, address: u64) -> Size? { @tables.directory.find(address) }

// Whether an id stands for exactly the bits of one of this layout's fields.
pub fn Layout.has(self, field: FieldId) -> Bool {
  words = @words()
  field.word < words.size
    and field.slot < words[field.word].slots.size
    and words[field.word].slots[field.slot].span == field.span
}

internal fn Layout.slot(self, field: FieldId) -> read Slot {
  require @has(field)

  @tables.words[field.word].slots[field.slot]
}

fn is_name(name: Str) -> Bool { not name.is_empty() and not name.has('.') }

fn Tables.add_register(edit self, register: Register, edit word_indexes: Map<u64, Size>) {
  name = register.name
  if not is_name(name) { fail InvalidLayout { name, flaw: :bad_name } }
  if @registers.has(name) { fail InvalidLayout { name, flaw: :duplicate_name } }
  bytes = Span.of_bytes(register.address, register.size)
    else fail InvalidLayout { name, flaw: :bad_bytes }

  word = word_indexes.get_or_insert(register.address >> 3, @words.size)
  if word == @words.size { @words.push(Word.new(word)) }
  if not @words[word].add_register(bytes) { fail InvalidLayout { name, flaw: :overlap } }
  for field in register.fields { @add_field(word, slot_for(register, bytes, field)) }
  @registers[name] = register
}

fn Tables.add_field(edit self, word: Size, slot: Slot) {
  name = slot.path
  if @fields.has(name) { fail InvalidLayout { name, flaw: :duplicate_name } }
  @fields[name] = FieldId { word, slot: @words[word].slots.size, span: slot.span }
  if not @words[word].add_field(slot) { fail InvalidLayout { name, flaw: :overlap } }
}

fn Tables.add_lock(edit self, name: Str, key_path: Str) {
  field = @fields.get(name) else panic("every field is added before any lock")
  key = @fields.get(key_path) else fail InvalidLayout { name, flaw: :bad_lock }

  // A guest could learn a hidden key by seeing whether its writes are ignored.
  if not @words[key.word].slots[key.slot].field.access.is_readable {
    fail InvalidLayout { name, flaw: :bad_lock }
  }

  @words[field.word].add_lock(Lock {
    key_word: key.word,
    key: key.span.mask,
    guarded: field.span.mask,
  })
}

// Checks all that a field can get wrong by itself, and positions it in its register's word.
fn slot_for(register: Register, bytes: Span, field: Field) -> Slot {
  claim if succeeds {
    first = bytes.shift + field.bit
    identical(result.field, field) and result.span.shift == first and every bit in 0..64 {
      has_bit(result.span.mask, bit) == (first <= bit < first + field.width)
    }
  }

  name = path_of(register.name, field.name)
  if not is_name(field.name) { fail InvalidLayout { name, flaw: :bad_name } }
  if field.bit < 0 or not 1 <= field.width <= 8 * register.size - field.bit {
    fail InvalidLayout { name, flaw: :bad_bits }
  }

  span = Span.of_bits(bytes.shift + field.bit, field.width)
  if limit_flaw(field, span) is some(flaw) { fail InvalidLayout { name, flaw } }
  slot = Slot.new(name, field, span)
  if not slot.can_hold(field.reset) { fail InvalidLayout { name, flaw: :bad_reset } }
  slot
}

// Either flaw means that a limit wouldn't stop the writes that its author meant it to.
fn limit_flaw(field: Field, span: Span) -> Flaw? {
  match field.allowed {
    :any => none
    _ if field.access is not (:read_write | :write_once) => :needless_limit
    :one_of(values) | :except(values) if not values.all(value => span.fits(value)) => :bad_limit
    else => none
  }
}
