// Checks a host's descriptions, and compiles them into words.
part keys, aliases, filing, locking, linking

import ./description { Access, Field, Register, fingerprint_of, path_of }
import ./directory { Directory }
import ./links { Link, after_links, reach_of, shown_in, value_in }
import ./locks { Lock, Locks }
import ./masks { all_if }
import ./slot { Slot, bits_of, one_has_a_bit }
import ./state
import ./word { Word, have_same_fields, shows_alike }
import ./span { Span, fits_in, reads_back }

pub table Flaw   | explanation: Str {
  bad_name       | "needs a name that isn't empty and has no dot"
  duplicate_name | "is described twice"
  bad_bytes      | "must have 1 to 8 bytes, which don't cross a multiple of 8"
  bad_bits       | "must have at least one bit, and lie inside its register"
  overlap        | "overlaps one that was described earlier"
  bad_reset      | "can't hold its reset value"
  needless_limit | "takes no value from the guest, so its values can't be limited"
  bad_limit      | "lists a value that's too wide for it"
  bad_lock       | "must be locked by a field that exists, and that the guest can read"
  bad_alias      | "is an alias, so it can't have a reset value, a limit or a lock"
  alias_access   | "is an alias, so it must be read-only, read-write, or set or cleared by a one"
  bad_target     | "needs a target of its own width, which isn't hidden, reserved or an alias"
  fixed_target   | "must be read-only, since its target is read-only, constant or write-once"
  bad_mask       | "needs a mask of its own width, which isn't hidden, reserved or an alias"
  needless_mask  | "isn't a read-only alias, so it can't have a mask"
  alias_as_key   | "can't be locked by an alias"
}

// `name` is a register's name, or a field's path.
pub data InvalidLayout { name: Text, flaw: Flaw }

InvalidLayout is Shown {
  fn text(self) -> Text { "{@name} {@flaw.explanation}" }
}

// Stands for a field without the cost of looking up its name. It works only with the layout that
// it came from, or one with the same fingerprint.
pub type FieldId {
  internal fingerprint: u64,
  internal word: Size,
  internal slot: Size,
  internal span: Span,
  internal access: Access,
}

pub FieldId is Equal

// A register whose fields are the slots from `first_slot` to `end_slot` of a word.
internal data Placed {
  name: Text,
  address: u64,
  size: Int,
  word: Size,
  first_slot: Size,
  end_slot: Size,
}

// A field's lowest bit, counted from its register's.
internal fn Placed.bit_of(self, slot: Slot) -> Int { slot.span.shift - 8 * Int(@address % 8) }

type Tables {
  fingerprint: u64,
  words: List<Word> = [],
  reset_state: List<u64> = [],
  directory: Directory = Directory.new(Map()),
  registers: List<Placed> = [],
  register_indexes: Map<Text, Size> = Map(),
  key_paths: Set<Text> = Set(),  // The fields that lock any field.
}

// A compiled set of registers. It never changes, and its copies share their memory.
pub type Layout { tables: Frozen<Tables>, links: Frozen<List<List<Link>>> }
  claim @tables.is_filed(@tables.directory.all)
  claim every word in @tables.words { @tables.are_locks_of(word, word.locks) }
  claim are_keys_of(@tables.key_paths, @tables.words)
  claim state.has_room(@tables.words, @tables.reset_state.size)
  claim state.shares_no_bits(@tables.words)
  claim state.is_reset(@tables.reset_state, @tables.words)
  claim every word in @tables.words {
    every slot in word.slots { @tables.has_valid_target_and_mask(slot) }
  }
  claim @links.size == @tables.words.size
  claim every index, own in @links { @tables.are_links_of(index, own) }
  claim every own in @links {
    own.all(link => @tables.has(link.target) and @tables.has(link.mask))
  }

pub fn Layout.new(registers: [Register]) -> Layout fails InvalidLayout {
  claim if succeeds { result.is_compiled_from(registers) }

  var tables = Tables { fingerprint: fingerprint_of(registers) }, word_indexes = Map<u64, Size>()
  tables.registers.reserve_exact(registers.size)
  for done, register in registers {
    invariant tables.is_filed(word_indexes)

    // A later register may add slots to an earlier one's word, but never disturbs its own.
    invariant are_compiled_from(tables.words, tables.registers, registers[..done])

    tables.add_register(register, edit word_indexes)
  }

  tables.words.shrink_to_fit()

  // Locks come last, since a field may be described before the one that locks it.
  spec unlocked = tables
  locks = tables.compile_locks()
  for index in 0..locks.size { tables.words[index].set_locks(locks[index]) }

  tables.directory = Directory.new(word_indexes)
  tables.reset_state = state.lay_out(edit tables.words)
  tables.key_paths = key_paths_of(tables.words)
  prove have_same_fields(tables.words, unlocked.words)
  prove every index, word in tables.words { tables.are_locks_of(word, word.locks) } by {
    keeps_locks(unlocked, tables, index, word.locks)
  }

  tables.check_aliases()
  all_links = List.filled_by(tables.words.size, index => tables.compile_links(index))
  Layout { tables: Frozen.of(tables), links: Frozen.of(all_links) }
}

// Finds a field by a path such as "control.enable".
pub fn Layout.field(self, path: Str) -> FieldId? {
  claim result == @find(path)
  claim if result is some(id) { @has(id) }

  @tables.field(path)
}

internal fn Layout.fingerprint(self) -> u64 { @tables.fingerprint }

internal fn Layout.words(self) -> [Word] { @tables.words }

internal fn Layout.reset_state(self) -> [u64] { @tables.reset_state }

// They're in the order that they were described.
internal fn Layout.registers(self) -> [Placed] { @tables.registers }

// Returns a register's index. It's quickest if that's the one that was guessed.
internal fn Layout.find_register(self, name: Str, guess: Size) -> Size? {
  claim if result is some(index) {
    index < @registers().size and @registers()[index].name == name
  }

  claim if result is none {
    every register in @registers() { register.name != name }
  }

  if @tables.registers.get(guess) is some(register) and register.name == name { return guess }
  try @tables.register_indexes.get(name)
}

internal fn Layout.slots_of(self, register: Placed) -> [Slot] { @tables.slots_of(register) }

// Returns the index of the word that holds an address, if any register lies in that word.
internal fn Layout.find_word(self, address: u64) -> Size? { @tables.directory.find(address) }

// Whether an id stands for one of this layout's fields. Even if two fingerprints were the same by
// chance, the rest would stop a hidden field's id from standing for one that the guest can read.
pub fn Layout.has(self, field: FieldId) -> Bool { @tables.has(field) }

internal fn Layout.slot(self, field: FieldId) -> read Slot {
  require @has(field)

  @tables.slot(field)
}

fn is_name(name: Str) -> Bool { not name.is_empty() and not name.has('.') }

fn Tables.has(self, field: FieldId) -> Bool {
  field.fingerprint == @fingerprint
    and field.word < @words.size
    and field.slot < @words[field.word].slots.size
    and @words[field.word].slots[field.slot].span == field.span
    and @words[field.word].slots[field.slot].access == field.access
}

inline fn Tables.slot(self, field: FieldId) -> read Slot { @words[field.word].slots[field.slot] }

fn Tables.slots_of(self, register: Placed) -> [Slot] {
  @words[register.word].slots[register.first_slot..register.end_slot]
}

// A register has at most 64 fields, so they need no index.
fn Tables.field(self, path: Str) -> FieldId? {
  claim result == @find(path)

  (register_name, rest) = path.cut('.')
  name = try rest
  register = @registers[try @register_indexes.get(register_name)]
  index = try @slots_of(register).find_where(slot => slot.name == name)
  @id_of(register.word, register.first_slot + index)
}

inline fn Tables.id_of(self, word: Size, at: Size) -> FieldId {
  slot = @words[word].slots[at]
  FieldId { fingerprint: @fingerprint, word, slot: at, span: slot.span, access: slot.access }
}

fn Tables.add_register(edit self, register: Register, edit word_indexes: Map<u64, Size>) {
  spec was_filed = (old self).is_filed(old word_indexes)

  claim if was_filed and succeeds { @is_filed(word_indexes) }
  claim if was_filed and succeeds {
    @registers.size == old @registers.size + 1
      and @registers[..old @registers.size] == old @registers
      and @registers.last() is some(added)
      and added.word < @words.size
      and added.is_compiled_from(register, @words[added.word].slots)
  }

  claim @words.size >= old @words.size
    and every index, word in old @words { word.slots.is_prefix_of(@words[index].slots) }

  Register { name, address, size, fields } = register
  if not is_name(name) { fail InvalidLayout { name, flaw: :bad_name } }
  if @register_indexes.has(name) { fail InvalidLayout { name, flaw: :duplicate_name } }
  bytes = Span.of_bytes(address, size) else fail InvalidLayout { name, flaw: :bad_bytes }

  index = word_indexes.get_or_insert(address >> 3, @words.size)
  if index == @words.size { @words.push(Word.new(index)) }
  edit word = @words[index]
  if not word.add_register(bytes, fields.size) { fail InvalidLayout { name, flaw: :overlap } }
  first_slot = word.slots.size
  add_fields(edit word, register)
  end_slot = word.slots.size
  @register_indexes[name] = @registers.size
  @registers.push(Placed { name, address, size, word: index, first_slot, end_slot })

  // A host has none of the saved proofs, and the search is much shorter a part at a time.
  proof if was_filed {
    prove are_distinct_below(word_indexes, @words.size)
    prove are_named_by(@registers, @register_indexes)
    prove every earlier in old @registers {
      earlier.lies_in(@words[earlier.word].slots, @words[earlier.word].mapped)
    } by {
      still_lies_in(earlier, (old @words)[earlier.word], @words[earlier.word])
    }

    prove lie_in(@registers, @words, word_indexes)
    prove share_no_slots(@registers)
    prove own_all_slots(@registers, @words)
  }
}

fn add_fields(edit word: Word, register: Register) {
  claim word.mapped == old word.mapped
  claim (old word.slots).is_prefix_of(word.slots)
  claim if succeeds {
    word.slots.size == old word.slots.size + register.fields.size
      and have_distinct_names(word.slots, old word.slots.size, word.slots.size)
      and every at in old word.slots.size..word.slots.size {
        is_slot_for(word.slots[at], register, register.fields[at - old word.slots.size])
      }
  }

  first = word.slots.size
  for done, field in register.fields {
    invariant word.slots.size == first + done and (old word.slots).is_prefix_of(word.slots)

    slot = slot_for(register, field)
    span = slot.span
    if word.slots[first..].any(other => other.name == slot.name) {
      fail flawed(register, field, :duplicate_name)
    }

    if not word.add_field(slot) { fail flawed(register, field, :overlap) }
    if field.trigger is some(trigger) {
      word.add_trigger(trigger, path_of(register.name, field.name), span)
    }
  }
}

fn flawed(register: Register, field: Field, flaw: Flaw) -> InvalidLayout {
  InvalidLayout { name: path_of(register.name, field.name), flaw }
}

// Checks all that a field can get wrong by itself, and positions it in its register's word.
fn slot_for(register: Register, field: Field) -> Slot {
  claim if succeeds { is_slot_for(result, register, field) }

  if not is_name(field.name) { fail flawed(register, field, :bad_name) }
  if field.bit < 0 or not 1 <= field.width <= 8 * register.size - field.bit {
    fail flawed(register, field, :bad_bits)
  }

  span = Span.of_bits(8 * Int(register.address % 8) + field.bit, field.width)
  if alias_flaw(field) is some(flaw) { fail flawed(register, field, flaw) }
  if limit_flaw(field, span) is some(flaw) { fail flawed(register, field, flaw) }
  Slot.new(field, span) else fail flawed(register, field, :bad_reset)
}

// Either flaw means that a limit wouldn't stop the writes that its author meant it to.
fn limit_flaw(field: Field, span: Span) -> Flaw? {
  match field.allowed {
    :any => none
    _ if field.access is not (:read_write | :write_once) => :needless_limit
    :one_of(values) | :except(values) if not values.all(value => span.fits(value)) => :bad_limit
    else => none
  }
}
