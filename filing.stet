// What it means for a layout to have filed its registers properly. None of this is compiled.
part of layout

// Whether it has just these registers and fields, each as it was described.
pub spec fn Layout.is_compiled_from(self, registers: [Register]) -> Bool {
  are_compiled_from(@tables.words, @tables.registers, registers)
}

spec fn are_compiled_from(words: [Word], placed: [Placed], registers: [Register]) -> Bool {
  placed.size == registers.size and every index, own in placed {
    own.word < words.size and own.is_compiled_from(registers[index], words[own.word].slots)
  }
}

internal spec fn Placed.is_compiled_from(self, register: Register, slots: [Slot]) -> Bool {
  @name == register.name
    and @address == register.address
    and @size == register.size
    and @end_slot == @first_slot + register.fields.size
    and @end_slot <= slots.size
    and every at in @first_slot..@end_slot {
      is_slot_for(slots[at], register, register.fields[at - @first_slot])
    }
}

// Whether a slot has a field's description, and just its bits, which lie inside its register.
internal spec fn is_slot_for(slot: Slot, register: Register, field: Field) -> Bool {
  opaque

  first = 8 * (register.address % 8) + field.bit
  slot.is_compiled_from(field)
    and field.bit >= 0
    and field.bit + field.width <= 8 * register.size
    and slot.span.shift == first
    and every bit in 0..64 {
      has_bit(slot.span.mask, bit) == (first <= bit < first + field.width)
    }
}

// Whether each register is in the word that its address leads to, and can be found by its name,
// and each slot belongs to one register.
spec fn Tables.is_filed(self, word_indexes: Map<u64, Size>) -> Bool {
  are_distinct_below(word_indexes, @words.size)
    and are_named_by(@registers, @register_indexes)
    and lie_in(@registers, @words, word_indexes)
    and share_no_slots(@registers)
    and own_all_slots(@registers, @words)
}

spec fn are_distinct_below(word_indexes: Map<u64, Size>, count: Int) -> Bool {
  every number, index in word_indexes {
    index < count and every other, other_index in word_indexes {
      if other_index == index { other == number }
    }
  }
}

spec fn are_named_by(registers: [Placed], indexes: Map<Text, Size>) -> Bool {
  (every index, register in registers { indexes.get(register.name) == index })
    and every name, index in indexes { index < registers.size and registers[index].name == name }
}

spec fn lie_in(registers: [Placed], words: [Word], word_indexes: Map<u64, Size>) -> Bool {
  every register in registers {
    word_indexes.get(register.address >> 3) == register.word
      and register.word < words.size
      and register.lies_in(words[register.word].slots, words[register.word].mapped)
  }
}

spec fn Placed.lies_in(self, slots: [Slot], mapped: u64) -> Bool {
  is_name(@name)
    and Span.of_bytes(@address, @size) is some(bytes)
    and bytes.mask & ~mapped == 0
    and @first_slot <= @end_slot <= slots.size
    and have_distinct_names(slots, @first_slot, @end_slot)
}

spec fn have_distinct_names(slots: [Slot], first: Size, end: Int) -> Bool {
  end <= slots.size and every at in first..end {
    every other in first..at { slots[other].name != slots[at].name }
  }
}

spec fn share_no_slots(registers: [Placed]) -> Bool {
  every index, register in registers {
    every other in 0..index {
      if registers[other].word == register.word { registers[other].end_slot <= register.first_slot }
    }
  }
}

spec fn own_all_slots(registers: [Placed], words: [Word]) -> Bool {
  every index, word in words {
    every at, _ in word.slots {
      any register in registers { register.owns(index, at) }
    }
  }
}

internal spec fn Placed.owns(self, word: Int, slot: Int) -> Bool {
  @word == word and @first_slot <= slot < @end_slot
}

// Whether only the words and their locks may differ.
spec fn Tables.has_fields_of(self, other: Tables) -> Bool {
  identical(self, Tables { ..other, words: @words }) and have_same_fields(@words, other.words)
}
