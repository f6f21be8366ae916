// The definitions that a bank's claims are written in. None of this is compiled.
part of bank

internal spec fn Bank.cell_at(self, index: Int) -> Cell { cell_in(@state, @layout.words(), index) }

internal spec fn Bank.held(self, field: FieldId) -> Held {
  held(@layout, @state, field.word, field.slot)
}

// A field's value. An alias's is its target's, less any masked bits.
internal spec fn Bank.value_of(self, word: Int, at: Int) -> u64 {
  slot = @layout.slot_at(word, at) else return 0
  if slot.alias is none {
    held(@layout, @state, word, at).value
  } else {
    @layout.alias_value(slot, @state)
  }
}

// What a word's own bits have of the fields that aren't hidden.
spec fn Bank.own_visible(self, index: Int) -> u64 {
  word = @layout.words().get(index) else return 0
  @state[index] & visible_bits_of(word.slots)
}

// The same, with what its aliases show. `shows_field` says what that is for each field.
spec fn Bank.visible_in(self, index: Int) -> u64 {
  @own_visible(index) | @layout.alias_bits_in(index, @state)
}

// Whether each field has its reset value, and nothing is spent.
spec fn Bank.is_reset(self) -> Bool {
  every index, word in @layout.words() {
    every at, slot in word.slots {
      held(@layout, @state, index, at) == Held { value: slot.reset, spent: 0 }
    }
  }
}

spec fn Bank.keeps_host_bits(self, before: Bank) -> Bool {
  identical(@layout, before.layout) and every index, word in @layout.words() {
    word.keeps_host_bits(before.cell_at(index), @cell_at(index))
  }
}

// Whether a value, which starts at this address, is zero wherever a hidden field lies.
spec fn Bank.shows_nothing_hidden(self, address: u64, value: u64) -> Bool {
  @layout.find_word(address) is some(index)
    and index < @layout.words().size
    and every slot in @layout.words()[index].slots {
      if slot.is_hidden() { (value <<% (8 * Int(address % 8))) & slot.span.mask == 0 }
    }
}

// Whether a write contains a value that one of the fields at its address forbids.
spec fn Bank.is_forbidden(self, address: u64, size: Int, value: u64) -> Bool {
  bytes = Span.of_bytes(address, size) else return false
  index = @layout.find_word(address) else return false
  data = (value <<% (8 * Int(address % 8))) & bytes.mask
  index < @layout.words().size
    and any slot in @layout.words()[index].slots { slot.forbids(@state[index], bytes.mask, data) }
}

// Whether every bit outside these bytes is as it was, is no more spent, and triggered no event.
spec fn Bank.affects_only(self, address: u64, size: Int, before: Bank, outcome: Outcome) -> Bool {
  first = Int(address % 8)
  @layout.find_word(address) == outcome.word and every index in 0..@layout.words().size {
    cell = @cell_at(index)
    was = before.cell_at(index)
    if index != outcome.word {
      cell == was
    } else {
      affected = (cell.bits ^ was.bits) | (cell.spent ^ was.spent) | outcome.events
      every bit in 0..64 {
        if has_bit(affected, bit) { first <= bit / 8 < first + size }
      }
    }
  }
}

// Whether an access has a valid size, and touches a register.
internal spec fn Bank.is_mapped(self, address: u64, size: Int) -> Bool {
  Span.of_bytes(address, size) is some(bytes)
    and @layout.find_word(address) is some(index)
    and index < @layout.words().size
    and @layout.words()[index].mapped & bytes.mask != 0
}

// The bits of a field that a write can act on: those that it touches, unless they're locked or
// spent.
internal spec fn Bank.open_bits(self, index: Int, slot: Slot, touched: u64) -> u64 {
  is_locked = @layout.is_locked(slot, @state)
  all_if(not is_locked, touched & ~@cell_at(index).spent & slot.span.mask)
}

// Whether a write touches a register, and none of the fields there has a reason to reject it.
internal spec fn Bank.is_allowed(self, address: u64, size: Int, value: u64) -> Bool {
  bytes = Span.of_bytes(address, size) else return false
  index = @layout.find_word(address) else return false
  data = (value <<% (8 * Int(address % 8))) & bytes.mask
  @is_mapped(address, size) and every slot in @layout.words()[index].slots {
    not slot.rejects(@state[index], bytes.mask, @open_bits(index, slot, bytes.mask), data)
  }
}

// Whether each field at this address has taken a write as its access says, and each write-once bit
// that took it is spent.
internal spec fn Bank.is_after_write(
  self,
  before: Bank,
  address: u64,
  size: Int,
  value: u64,
) -> Bool {
  bytes = Span.of_bytes(address, size) else return false
  index = before.layout.find_word(address) else return false
  data = (value <<% (8 * Int(address % 8))) & bytes.mask
  identical(@layout, before.layout)
    and index < @layout.words().size
    and every slot in @layout.words()[index].slots {
      open = before.open_bits(index, slot, bytes.mask)
      was = before.cell_at(index)
      @state[index] & slot.span.mask == slot.after_write(was.bits, open, data)
        and @cell_at(index).spent & slot.span.mask == slot.spent_after(was.spent, open)
    }
}

// Whether each field at this address has taken a read as its access says.
internal spec fn Bank.is_after_read(self, before: Bank, address: u64, size: Int) -> Bool {
  bytes = Span.of_bytes(address, size) else return false
  index = before.layout.find_word(address) else return false
  identical(@layout, before.layout)
    and index < @layout.words().size
    and every slot in @layout.words()[index].slots {
      @state[index] & slot.span.mask == slot.after_read(before.state[index], bytes.mask)
    }
}

// Whether a value has just what these bytes hold of the fields that aren't hidden.
internal spec fn Bank.is_shown_by(self, address: u64, size: Int, value: u64) -> Bool {
  bytes = Span.of_bytes(address, size) else return false
  index = @layout.find_word(address) else return false
  index < @layout.words().size
    and value == (@visible_in(index) & bytes.mask) >> (8 * Int(address % 8))
}

// Whether each field that was locked is as it was.
spec fn Bank.keeps_locked_fields(self, before: Bank) -> Bool {
  identical(@layout, before.layout) and every index, word in @layout.words() {
    every slot in word.slots {
      if before.layout.is_locked(slot, before.state) {
        @state[index] & slot.span.mask == before.state[index] & slot.span.mask
      }
    }
  }
}

// Whether each write-once bit that had been written is as it was, and still counts as written.
internal spec fn Bank.keeps_spent_bits(self, before: Bank) -> Bool {
  identical(@layout, before.layout) and every index in 0..@layout.words().size {
    @cell_at(index).keeps_spent_bits(before.cell_at(index))
  }
}

spec fn are_spent_by_bytes(layout: Layout, state: [u64]) -> Bool {
  every index, word in layout.words() {
    word.admits_spent(cell_in(state, layout.words(), index).spent)
  }
}

// Whether one word now has this cell, and nothing else has changed.
internal spec fn Bank.has_replaced(self, before: Bank, index: Int, cell: Cell) -> Bool {
  identical(@layout, before.layout) and every other in 0..@layout.words().size {
    @cell_at(other) == if other == index { cell } else { before.cell_at(other) }
  }
}

proof fn keeps_spent_in(before: u64, after: u64, shared: u64, write_once: u64) {
  require (after ^ before) & write_once == 0

  spec spent = shared & write_once

  claim Cell { bits: after, spent }.keeps_spent_bits(Cell { bits: before, spent })
}

proof fn keeps_spent(before: Bank, after: Bank, index: Size, cell: Cell) {
  require after.has_replaced(before, index, cell), cell.keeps_spent_bits(before.cell_at(index))

  claim after.keeps_spent_bits(before)

  prove every same: Cell { same.keeps_spent_bits(same) }
}

proof fn keeps_locked(
  before: Bank,
  after: Bank,
  address: u64,
  size: Int,
  value: u64,
  index: Size,
  cell: Cell,
) {
  require before.layout.find_word(address) == index, after.has_replaced(before, index, cell)
  require after.is_after_write(before, address, size, value)

  claim after.keeps_locked_fields(before)

  prove every slot in before.layout.words()[index].slots {
    every data: u64 {
      slot.after_write(before.state[index], 0, data) == before.state[index] & slot.span.mask
    }
  }

  prove every other in 0..before.layout.words().size {
    after.state[other] == after.cell_at(other).bits
      and before.state[other] == before.cell_at(other).bits
  }
}

// The bits that a word's write acts on are those that each field's own lock leaves open.
proof fn opens_as_described(bank: Bank, index: Size, slot: Slot, touched: u64) {
  require index < bank.layout.words().size, bank.layout.words()[index].slots.has(slot)

  spec locked = bank.layout.words()[index].locks.locked_in(bank.state)

  claim touched & ~(bank.cell_at(index).spent | locked) & slot.span.mask
    == bank.open_bits(index, slot, touched)

  layout.locks_all_or_none(bank.layout, index, slot, bank.state)
  opens_all_or_none(
    touched,
    bank.cell_at(index).spent,
    locked,
    slot.span.mask,
    bank.layout.is_locked(slot, bank.state),
  )
}

proof fn opens_all_or_none(touched: u64, spent: u64, locked: u64, mask: u64, is_locked: Bool) {
  require locked & mask == all_if(is_locked, mask)

  claim touched & ~(spent | locked) & mask == all_if(not is_locked, touched & ~spent & mask)
}

// A write that touches no alias is rejected just if one of its word's fields has a reason to.
proof fn allows_own_bits(
  bank: Bank,
  address: u64,
  size: Int,
  value: u64,
  index: Size,
  bytes: Span,
) {
  require bank.layout.find_word(address) == index, Span.of_bytes(address, size) == bytes
  require bank.is_mapped(address, size), not bank.touches_alias(address, size)

  spec data = bytes.place(value)
  spec is_taken = bank.own_effect(index, bytes.mask, data) is not none

  claim is_taken == bank.is_allowed(address, size, value)
  claim if bank.is_forbidden(address, size, value) { not is_taken }

  word = bank.layout.words()[index]
  cell = bank.cell_at(index)
  opens_each_field(bank, index, bytes.mask)
  if word.write(cell, bytes.mask, data, bank.locked_in(index)) is not none {
    keeps_word_valid(bank, index, bytes.mask, data)
    prove every slot in word.slots {
      not slot.rejects(cell.bits, bytes.mask, bank.open_bits(index, slot, bytes.mask), data)
    }
  }
}

proof fn opens_each_field(bank: Bank, index: Size, touched: u64) {
  require index < bank.layout.words().size

  spec slots = bank.layout.words()[index].slots
  spec locked = bank.locked_in(index)

  claim every slot in slots {
    touched & ~(bank.cell_at(index).spent | locked) & slot.span.mask
      == bank.open_bits(index, slot, touched)
  } by {
    opens_as_described(bank, index, slot, touched)
  }

  claim every slot in slots {
    locked & slot.span.mask == all_if(bank.layout.is_locked(slot, bank.state), slot.span.mask)
  } by {
    layout.locks_all_or_none(bank.layout, index, slot, bank.state)
  }
}

// Such a write leaves its word as the claims on Bank say that it has to be.
proof fn keeps_word_valid(bank: Bank, index: Size, touched: u64, data: u64) {
  require index < bank.layout.words().size, is_whole_bytes(touched)

  spec word = bank.layout.words()[index]

  require word.aliased & touched == 0, bank.own_effect(index, touched, data) is not none

  claim bank.own_effect(index, touched, data) is some(effect)
    and word.admits(effect.cell.bits)
    and word.admits_spent(effect.cell.spent)

  opens_each_field(bank, index, touched)
  write_keeps_values(word, bank.cell_at(index), touched, data, bank.locked_in(index))
  write_spends_whole_bytes(word, bank.cell_at(index).spent, touched, bank.locked_in(index))
}

proof fn writes_own_bits(
  before: Bank,
  after: Bank,
  address: u64,
  size: Int,
  value: u64,
  index: Size,
  bytes: Span,
  outcome: Outcome,
) {
  require before.layout.find_word(address) == index, Span.of_bytes(address, size) == bytes
  require not before.touches_alias(address, size),
    after.has_written(before, address, size, value, outcome)

  claim after.is_after_write(before, address, size, value)
  claim after.affects_only(address, size, before, outcome)
  claim after.is_shown_by(address, size, outcome.value)
  claim after.shows_nothing_hidden(address, outcome.value)
  claim after.keeps_locked_fields(before)
  claim after.keeps_spent_bits(before)
  claim after.keeps_host_bits(before)

  data = bytes.place(value)
  word = before.layout.words()[index]
  effect = before.own_effect(index, bytes.mask, data) else never
  prove word.write(before.cell_at(index), bytes.mask, data, before.locked_in(index)) == effect
  prove after.state[index] == effect.cell.bits
  opens_each_field(before, index, bytes.mask)
  hides_fields(after, index, bytes)
  keeps_spent(before, after, index, effect.cell)
  keeps_locked(before, after, address, size, value, index, effect.cell)
}

proof fn resets_to_allowed(layout: Layout) {
  claim every index, word in layout.words() { word.admits(layout.reset_state()[index]) }
  claim are_spent_by_bytes(layout, layout.reset_state())
  claim every index, word in layout.words() {
    every at, slot in word.slots {
      held(layout, layout.reset_state(), index, at) == Held { value: slot.reset, spent: 0 }
    }
  }

  starts_at_reset(layout)
  holds_allowed(layout, layout.reset_state())
}

proof fn restores_to_allowed(saved: Snapshot, layout: Layout, state: List<u64>) {
  require state.size == layout.reset_state().size, saved.is_restored_in(layout, state)

  claim every index, word in layout.words() { word.admits(state[index]) }
  claim are_spent_by_bytes(layout, state)

  prove every index, word in layout.words() {
    every at, slot in word.slots { slot.admits(held(layout, state, index, at).value) }
  } by {
    cases snapshot.has_saved_state(saved.registers, layout, state, index, at)
  }

  holds_allowed(layout, state)
  holds_whole_bytes(layout, state)
}

proof fn holds_whole_bytes(layout: Layout, state: [u64]) {
  require every index, word in layout.words() {
    every at, slot in word.slots {
      slot.span.splits_no_byte(slot.span.place(held(layout, state, index, at).spent))
    }
  }

  claim every index, word in layout.words() {
    word.admits_spent(cell_in(state, layout.words(), index).spent)
  } by {
    spent = cell_in(state, layout.words(), index).spent
    prove every at, slot in word.slots { slot.span.splits_no_byte(spent) } by {
      unfold held(layout, state, index, at)
      puts_back(slot.span, spent)
      splits_alike(slot.span, spent, spent & slot.span.mask)
    }
  }
}

proof fn holds_allowed(layout: Layout, state: [u64]) {
  require state.size == layout.reset_state().size
  require every index, word in layout.words() {
    every at, slot in word.slots { slot.admits(held(layout, state, index, at).value) }
  }

  claim every index, word in layout.words() {
    every at, slot in word.slots { slot.admits(slot.span.extract(state[index])) }
  } by {
    unfold held(layout, state, index, at)
  }
}

proof fn sets_one(word: Word, at: Size, bits: u64, value: u64) {
  require at < word.slots.size, word.admits(bits), word.slots[at].admits(value)

  spec span = word.slots[at].span
  spec after = span.replace(bits, value)

  claim span.extract(after) == value and word.admits(after)
  claim if word.slots[at].is_hidden() { after & word.masks.readable == bits & word.masks.readable }
  claim every other, slot in word.slots {
    if other != at { after & slot.span.mask == bits & slot.span.mask }
  }

  reads_back(span, bits, value)
  prove every other, slot in word.slots {
    if other != at { after & slot.span.mask == bits & slot.span.mask }
  } by {
    replaces_only(span, bits, value, slot.span.mask)
  }

  replaces_only(span, bits, value, word.masks.readable)
  prove if word.slots[at].is_hidden() { word.masks.readable & span.mask == 0 } by {
    unfold word.masks.give(word.slots[at].access, span.mask)
  }
}
