// What it means for a layout to have filed its registers properly. None of this is compiled.
part of layout

// Whether it has just these registers and fields, each as it was described.
pub spec fn Layout.is_compiled_from(self, registers: [Register]) -> Bool {
  are_compiled_from(@tables.words, @tables.registers, registers)
}

internal spec fn Layout.slot_at(self, word: Int, at: Int) -> Slot? {
  try (try @tables.words.get(word)).slots.get(at)
}

// The register that has a slot of the word at this address.
internal spec fn Layout.owner_of(self, word: Size, at: Size, address: u64) -> Placed {
  require @find_word(address) == word, @slot_at(word, at) is not none

  claim @registers().has(result) and result.owns(word, at) and result.address >> 3 == address >> 3

  @tables.registers.first_where(register => register.owns(word, at)) else never
}

spec fn are_compiled_from(words: [Word], placed: [Placed], registers: [Register]) -> Bool {
  placed.size == registers.size and every index, own in placed {
    own.word < words.size and own.is_compiled_from(registers[index], words[own.word].slots)
  }
}

internal spec fn Placed.is_compiled_from(self, register: Register, slots: [Slot]) -> Bool {
  @name == register.name
    and @address == register.address
    and @size == register.size
    and @end_slot == @first_slot + register.fields.size
    and @end_slot <= slots.size
    and every at in @first_slot..@end_slot {
      is_slot_for(slots[at], register, register.fields[at - @first_slot])
    }
}

// Whether a slot has a field's description, and just its bits, which lie inside its register.
internal spec fn is_slot_for(slot: Slot, register: Register, field: Field) -> Bool {
  opaque

  first = 8 * (register.address % 8) + field.bit
  slot.is_compiled_from(field)
    and field.bit >= 0
    and field.bit + field.width <= 8 * register.size
    and slot.span.shift == first
    and every bit in 0..64 {
      has_bit(slot.span.mask, bit) == (first <= bit < first + field.width)
    }
}

// Whether each register is in the word that its address leads to, and can be found by its name,
// and each slot belongs to one register.
spec fn Tables.is_filed(self, word_indexes: Map<u64, Size>) -> Bool {
  are_distinct_below(word_indexes, @words.size)
    and are_named_by(@registers, @register_indexes)
    and lie_in(@registers, @words, word_indexes)
    and share_no_slots(@registers)
    and own_all_slots(@registers, @words)
}

spec fn are_distinct_below(word_indexes: Map<u64, Size>, count: Int) -> Bool {
  every number, index in word_indexes {
    index < count and every other, other_index in word_indexes {
      if other_index == index { other == number }
    }
  }
}

spec fn are_named_by(registers: [Placed], indexes: Map<Text, Size>) -> Bool {
  (every index, register in registers { indexes.get(register.name) == index })
    and every name, index in indexes { index < registers.size and registers[index].name == name }
}

spec fn lie_in(registers: [Placed], words: [Word], word_indexes: Map<u64, Size>) -> Bool {
  every register in registers {
    word_indexes.get(register.address >> 3) == register.word
      and register.word < words.size
      and register.lies_in(words[register.word].slots, words[register.word].mapped)
  }
}

spec fn Placed.lies_in(self, slots: [Slot], mapped: u64) -> Bool {
  is_name(@name)
    and Span.of_bytes(@address, @size) is some(bytes)
    and bytes.mask & ~mapped == 0
    and @first_slot <= @end_slot <= slots.size
    and have_distinct_names(slots, @first_slot, @end_slot)
}

spec fn have_distinct_names(slots: [Slot], first: Size, end: Int) -> Bool {
  end <= slots.size and every at in first..end {
    every other in first..at { slots[other].name != slots[at].name }
  }
}

spec fn share_no_slots(registers: [Placed]) -> Bool {
  every index, register in registers {
    every other in 0..index {
      if registers[other].word == register.word { registers[other].end_slot <= register.first_slot }
    }
  }
}

spec fn own_all_slots(registers: [Placed], words: [Word]) -> Bool {
  every index, word in words {
    every at, _ in word.slots {
      any register in registers { register.owns(index, at) }
    }
  }
}

internal spec fn Placed.owns(self, word: Int, slot: Int) -> Bool {
  @word == word and @first_slot <= slot < @end_slot
}

internal spec fn Layout.find(self, path: Str) -> FieldId? { @tables.find(path) }

internal spec fn Layout.slot_named(self, path: Str) -> Slot? {
  field = try @find(path)
  @slot_at(field.word, field.slot)
}

// What `Tables.field` returns, though this has an answer for any tables at all.
spec fn Tables.find(self, path: Str) -> FieldId? {
  opaque

  claim if result is some(id) { @has(id) }

  (register_name, rest) = path.cut('.')
  name = try rest
  register = try @registers.get(try @register_indexes.get(register_name))
  slots = (try @words.get(register.word)).slots
  if not register.first_slot <= register.end_slot <= slots.size { return none }
  index = try slots[register.first_slot..register.end_slot].find_where(slot => slot.name == name)
  at = register.first_slot + index
  Slot { span, access, .. } = slots[at]
  FieldId { fingerprint: @fingerprint, word: register.word, slot: at, span, access }
}

internal spec fn Layout.is_locked(self, slot: Slot, state: [u64]) -> Bool {
  @tables.is_locked(slot, state)
}

// Whether any field is locked by the one at this path.
internal spec fn Layout.is_key(self, path: Str) -> Bool { is_key_in(@words(), path) }

spec fn is_key_in(words: [Word], path: Str) -> Bool {
  any word in words {
    any slot in word.slots { slot.locked_by == path }
  }
}

spec fn are_keys_of(paths: Set<Text>, words: [Word]) -> Bool {
  opaque

  every path: Text { paths.has(path) == is_key_in(words, path) }
}

// The path of a field's key. An alias has its target's.
spec fn Tables.key_of(self, slot: Slot) -> Text? {
  opaque

  alias = slot.alias else return slot.locked_by
  target = try @find(alias.target)
  @words[target.word].slots[target.slot].locked_by
}

// Whether a field has a key, and that isn't zero in this state.
spec fn Tables.is_locked(self, slot: Slot, state: [u64]) -> Bool {
  @key_of(slot) is some(path)
    and @find(path) is some(key)
    and key.word < state.size
    and state[key.word] & key.span.mask != 0
}

spec fn Tables.are_locks_of(self, word: Word, locks: Locks) -> Bool {
  @stay_inside(word, locks) and every slot in word.slots { @locks_as_described(slot, locks) }
}

// Whether their keys are in the layout's words, and they only guard this word's fields.
spec fn Tables.stay_inside(self, word: Word, locks: Locks) -> Bool {
  locks.has_keys_below(@words.size)
    and every state: List<u64> { locks.locked_in(state) & ~bits_of(word.slots) == 0 }
}

// Whether they guard all of a field while it's locked, and none of it otherwise. Any key that it
// names has to exist, and can't be hidden or an alias.
spec fn Tables.locks_as_described(self, slot: Slot, locks: Locks) -> Bool {
  opaque

  (if @key_of(slot) is some(path) {
    @find(path) is some(key)
      and key.access is not :hidden
      and @words[key.word].slots[key.slot].alias is none
  })
    and every state: List<u64> {
      locks.locked_in(state) & slot.span.mask == all_if(@is_locked(slot, state), slot.span.mask)
    }
}

spec fn never_locks(slot: Slot, locks: Locks) -> Bool {
  opaque

  every state: List<u64> { locks.locked_in(state) & slot.span.mask == 0 }
}

internal proof fn locks_all_or_none(layout: Layout, index: Size, slot: Slot, state: List<u64>) {
  require index < layout.words().size, layout.words()[index].slots.has(slot)
  require state.size == layout.reset_state().size

  claim layout.words()[index].locks.locked_in(state) & slot.span.mask
    == all_if(layout.is_locked(slot, state), slot.span.mask)
}

// A field with a lock of its own is locked just while its key isn't zero.
internal proof fn goes_by_key(layout: Layout, index: Size, at: Size, state: [u64]) {
  require index < layout.words().size, at < layout.words()[index].slots.size
  require state.size == layout.reset_state().size

  spec slot = layout.words()[index].slots[at]

  claim if slot.locked_by is some(key) {
    layout.has_source_at(key)
      and layout.is_locked(slot, state) == (layout.value_at(key, state) != 0)
  }

  unfold layout.tables.key_of(slot)
  prove layout.tables.locks_as_described(slot, layout.words()[index].locks)
  if slot.locked_by is some(path) and layout.find(path) is some(key) {
    reads_back(key.span, state[key.word], 0)
  }
}

proof fn still_lies_in(register: Placed, before: Word, after: Word) {
  require register.lies_in(before.slots, before.mapped)
  require before.slots.is_prefix_of(after.slots), before.mapped & ~after.mapped == 0

  claim register.lies_in(after.slots, after.mapped)
}

proof fn adds_one_lock(tables: Tables, word: Word, at: Size, before: Locks, after: Locks) {
  require at < word.slots.size
  require every state: List<u64> {
    after.locked_in(state)
      == before.locked_in(state)
        | all_if(tables.is_locked(word.slots[at], state), word.slots[at].span.mask)
  }

  claim every state: List<u64> {
    after.locked_in(state) & ~bits_of(word.slots) == before.locked_in(state) & ~bits_of(word.slots)
  } by {
    adds_only(
      before.locked_in(state),
      tables.is_locked(word.slots[at], state),
      word.slots[at].span.mask,
      ~bits_of(word.slots),
    )
  }

  claim every state: List<u64> {
    mask = word.slots[at].span.mask
    if before.locked_in(state) & mask == 0 {
      after.locked_in(state) & mask == all_if(tables.is_locked(word.slots[at], state), mask)
    }
  }

  claim every other, slot in word.slots {
    every state: List<u64> {
      if other != at {
        after.locked_in(state) & slot.span.mask == before.locked_in(state) & slot.span.mask
      }
    }
  } by {
    adds_only(
      before.locked_in(state),
      tables.is_locked(word.slots[at], state),
      word.slots[at].span.mask,
      slot.span.mask,
    )
  }
}

proof fn adds_only(locked: u64, is_locked: Bool, own: u64, other: u64) {
  spec added = all_if(is_locked, own)

  claim if locked & own == 0 { (locked | added) & own == added }
  claim if own & other == 0 { (locked | added) & other == locked & other }
}

// What locks a field depends only on the names and places of fields.
proof fn keeps_locks(a: Tables, b: Tables, index: Size, locks: Locks) {
  require a.fingerprint == b.fingerprint, have_same_fields(b.words, a.words)
  require a.registers == b.registers, identical(a.register_indexes, b.register_indexes)
  require index < a.words.size, a.are_locks_of(a.words[index], locks)

  claim b.are_locks_of(b.words[index], locks)

  prove every slot in a.words[index].slots { b.locks_as_described(slot, locks) } by {
    if slot.alias is some(alias) { prove a.find(alias.target) == b.find(alias.target) }
    prove a.key_of(slot) == b.key_of(slot)
    if a.key_of(slot) is some(path) { prove a.find(path) == b.find(path) }
  }
}

// No key is hidden, so the same bits are locked in any two states that the guest can't tell apart.
internal proof fn locks_alike(layout: Layout, index: Size, a: List<u64>, b: List<u64>) {
  require index < layout.words().size, a.size == b.size, a.size == layout.reset_state().size
  require every at, word in layout.words() {
    a[at] & word.masks.readable == b[at] & word.masks.readable
  }

  spec word = layout.words()[index]

  claim word.locks.locked_in(a) == word.locks.locked_in(b)

  prove every slot in word.slots {
    (word.locks.locked_in(a) ^ word.locks.locked_in(b)) & slot.span.mask == 0
  } by {
    prove layout.tables.locks_as_described(slot, word.locks)
    if layout.tables.key_of(slot) is some(path) and layout.tables.find(path) is some(key) {
      key_word = layout.words()[key.word]
      shows_alike(key_word, key_word.slots[key.slot], a[key.word], b[key.word])
    }

    prove word.locks.locked_in(a) & slot.span.mask == word.locks.locked_in(b) & slot.span.mask
  }

  one_has_a_bit(word.slots, word.locks.locked_in(a) ^ word.locks.locked_in(b))
}

// A described field's path leads to its slot, in the word at its register's address.
internal proof fn finds_described(
  layout: Layout,
  registers: [Register],
  index: Size,
  at: Size,
  path: Str,
) {
  require layout.is_compiled_from(registers),
    index < registers.size,
    at < registers[index].fields.size

  spec register = registers[index]
  spec field = register.fields[at]

  require path == register.name + "." + field.name

  claim layout.find(path) is some(id)
    and layout.has(id)
    and layout.find_word(register.address) == id.word
    and is_slot_for(layout.words()[id.word].slots[id.slot], register, field)

  claim Span.of_bytes(register.address, register.size) is some(bytes)
    and layout.find_word(register.address) is some(word)
    and word < layout.words().size
    and bytes.mask & ~layout.words()[word].mapped == 0

  placed = layout.registers()[index]
  slots = layout.words()[placed.word].slots
  slot = slots[placed.first_slot + at]
  prove is_slot_for(slot, register, field)
  cuts_at_dot(path, register.name, field.name)
  prove slots[placed.first_slot..placed.end_slot].find_where(other => other.name == field.name)
    == at
  unfold layout.tables.find(path)
}

proof fn cuts_at_dot(path: Str, register: Str, field: Str) {
  require is_name(register), path == register + "." + field

  claim path.cut('.').0 == register and path.cut('.').1 == field
}
