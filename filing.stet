// What it means for a layout to have filed its registers properly. None of this is compiled.
part of layout

// Whether it has just these registers and fields, each as it was described.
pub spec fn Layout.is_compiled_from(self, registers: [Register]) -> Bool {
  are_compiled_from(@tables.words, @tables.registers, registers)
}

internal spec fn Layout.slot_at(self, word: Int, at: Int) -> Slot? {
  try (try @tables.words.get(word)).slots.get(at)
}

// The register that has a slot of the word at this address.
internal spec fn Layout.owner_of(self, word: Size, at: Size, address: u64) -> Placed {
  require @find_word(address) == word, @slot_at(word, at) is not none

  claim @registers().has(result) and result.owns(word, at) and result.address >> 3 == address >> 3

  @tables.registers.first_where(register => register.owns(word, at)) else never
}

spec fn are_compiled_from(words: [Word], placed: [Placed], registers: [Register]) -> Bool {
  placed.size == registers.size and every index, own in placed {
    own.word < words.size and own.is_compiled_from(registers[index], words[own.word].slots)
  }
}

internal spec fn Placed.is_compiled_from(self, register: Register, slots: [Slot]) -> Bool {
  @name == register.name
    and @address == register.address
    and @size == register.size
    and @end_slot == @first_slot + register.fields.size
    and @end_slot <= slots.size
    and every at in @first_slot..@end_slot {
      is_slot_for(slots[at], register, register.fields[at - @first_slot])
    }
}

// Whether a slot has a field's description, and just its bits, which lie inside its register.
internal spec fn is_slot_for(slot: Slot, register: Register, field: Field) -> Bool {
  opaque

  first = 8 * (register.address % 8) + field.bit
  slot.is_compiled_from(field)
    and field.bit >= 0
    and field.bit + field.width <= 8 * register.size
    and slot.span.shift == first
    and every bit in 0..64 {
      has_bit(slot.span.mask, bit) == (first <= bit < first + field.width)
    }
}

// Whether each register is in the word that its address leads to, and can be found by its name,
// and each slot belongs to one register.
spec fn Tables.is_filed(self, word_indexes: Map<u64, Size>) -> Bool {
  are_distinct_below(word_indexes, @words.size)
    and are_named_by(@registers, @register_indexes)
    and lie_in(@registers, @words, word_indexes)
    and share_no_slots(@registers)
    and own_all_slots(@registers, @words)
}

spec fn are_distinct_below(word_indexes: Map<u64, Size>, count: Int) -> Bool {
  every number, index in word_indexes {
    index < count and every other, other_index in word_indexes {
      if other_index == index { other == number }
    }
  }
}

spec fn are_named_by(registers: [Placed], indexes: Map<Text, Size>) -> Bool {
  (every index, register in registers { indexes.get(register.name) == index })
    and every name, index in indexes { index < registers.size and registers[index].name == name }
}

spec fn lie_in(registers: [Placed], words: [Word], word_indexes: Map<u64, Size>) -> Bool {
  every register in registers {
    word_indexes.get(register.address >> 3) == register.word
      and register.word < words.size
      and register.lies_in(words[register.word].slots, words[register.word].mapped)
  }
}

spec fn Placed.lies_in(self, slots: [Slot], mapped: u64) -> Bool {
  is_name(@name)
    and Span.of_bytes(@address, @size) is some(bytes)
    and bytes.mask & ~mapped == 0
    and @first_slot <= @end_slot <= slots.size
    and have_distinct_names(slots, @first_slot, @end_slot)
}

spec fn have_distinct_names(slots: [Slot], first: Size, end: Int) -> Bool {
  end <= slots.size and every at in first..end {
    every other in first..at { slots[other].name != slots[at].name }
  }
}

spec fn share_no_slots(registers: [Placed]) -> Bool {
  every index, register in registers {
    every other in 0..index {
      if registers[other].word == register.word { registers[other].end_slot <= register.first_slot }
    }
  }
}

spec fn own_all_slots(registers: [Placed], words: [Word]) -> Bool {
  every index, word in words {
    every at, _ in word.slots {
      any register in registers { register.owns(index, at) }
    }
  }
}

internal spec fn Placed.owns(self, word: Int, slot: Int) -> Bool {
  @word == word and @first_slot <= slot < @end_slot
}

internal spec fn Layout.find(self, path: Str) -> FieldId? { @tables.find(path) }

internal spec fn Layout.slot_named(self, path: Str) -> Slot? {
  field = try @find(path)
  @slot_at(field.word, field.slot)
}

// What `Tables.field` returns, though this has an answer for any tables at all.
spec fn Tables.find(self, path: Str) -> FieldId? {
  opaque

  claim if result is some(id) { @has(id) }

  (register_name, rest) = path.cut('.')
  name = try rest
  register = try @registers.get(try @register_indexes.get(register_name))
  slots = (try @words.get(register.word)).slots
  if not register.first_slot <= register.end_slot <= slots.size { return none }
  index = try slots[register.first_slot..register.end_slot].find_where(slot => slot.name == name)
  at = register.first_slot + index
  Slot { span, access, .. } = slots[at]
  FieldId { fingerprint: @fingerprint, word: register.word, slot: at, span, access }
}

proof fn still_lies_in(register: Placed, before: Word, after: Word) {
  require register.lies_in(before.slots, before.mapped)
  require before.slots.is_prefix_of(after.slots), before.mapped & ~after.mapped == 0

  claim register.lies_in(after.slots, after.mapped)
}

// A described field's path leads to its slot, in the word at its register's address.
internal proof fn finds_described(
  layout: Layout,
  registers: [Register],
  index: Size,
  at: Size,
  path: Str,
) {
  require layout.is_compiled_from(registers),
    index < registers.size,
    at < registers[index].fields.size

  spec register = registers[index]
  spec field = register.fields[at]

  require path == register.name + "." + field.name

  claim layout.find(path) is some(id)
    and layout.has(id)
    and layout.find_word(register.address) == id.word
    and is_slot_for(layout.words()[id.word].slots[id.slot], register, field)

  claim Span.of_bytes(register.address, register.size) is some(bytes)
    and layout.find_word(register.address) is some(word)
    and word < layout.words().size
    and bytes.mask & ~layout.words()[word].mapped == 0

  placed = layout.registers()[index]
  slots = layout.words()[placed.word].slots
  slot = slots[placed.first_slot + at]
  prove is_slot_for(slot, register, field)
  cuts_at_dot(path, register.name, field.name)
  prove slots[placed.first_slot..placed.end_slot].find_where(other => other.name == field.name)
    == at
  unfold layout.tables.find(path)
}

proof fn cuts_at_dot(path: Str, register: Str, field: Str) {
  require is_name(register), path == register + "." + field

  claim path.cut('.').0 == register and path.cut('.').1 == field
}
