// What an access that touches an alias does, and why it keeps the rules. None of this is compiled.
part of bank

internal spec fn Bank.touches_alias(self, address: u64, size: Int) -> Bool {
  Span.of_bytes(address, size) is some(bytes)
    and @layout.find_word(address) is some(index)
    and index < @layout.words().size
    and @layout.words()[index].aliased & bytes.mask != 0
}

// Whether a write touches a register, offers no field there a forbidden value, and would leave none
// in a write-once field, or in any that its links lead to.
spec fn Bank.is_allowed_with_aliases(self, address: u64, size: Int, value: u64) -> Bool {
  bytes = Span.of_bytes(address, size) else return false
  index = @layout.find_word(address) else return false
  data = bytes.place(value)
  @is_mapped(address, size)
    and not @layout.links_reject(index, @state, bytes.mask, data)
    and every slot in @layout.words()[index].slots {
      not slot.rejects(@state[index], bytes.mask, @direct_bits(index, slot, bytes.mask), data)
    }
}

// The bits of a field that such a write acts on without a link.
spec fn Bank.direct_bits(self, index: Int, slot: Slot, touched: u64) -> u64 {
  all_if(slot.access is :write_once, @open_bits(index, slot, touched))
}

spec fn Bank.is_after_write_with_aliases(
  self,
  before: Bank,
  address: u64,
  size: Int,
  value: u64,
) -> Bool {
  bytes = Span.of_bytes(address, size) else return false
  index = before.layout.find_word(address) else return false
  identical(@layout, before.layout) and every other, word in @layout.words() {
    every slot in word.slots {
      before.leaves_field(@cell_at(other), other, slot, index, bytes.mask, bytes.place(value))
    }
  }
}

// Whether a field of the word at `other` is as a write to the one at `index` leaves it. A
// write-once field there takes it as its access says. Any other field takes it through each link
// that leads to it, in turn, unless it's locked.
spec fn Bank.leaves_field(
  self,
  cell: Cell,
  other: Int,
  slot: Slot,
  index: Int,
  touched: u64,
  data: u64,
) -> Bool {
  opaque

  was = @cell_at(other)
  open = all_if(other == index, @direct_bits(index, slot, touched))
  bits = if slot.access is :write_once {
    slot.after_write(was.bits, open, data)
  } else if @layout.is_locked(slot, @state) {
    was.bits
  } else {
    after_links(@layout.links_in(index), other, was.bits, touched, data)
  }

  cell.bits & slot.span.mask == bits & slot.span.mask
    and cell.spent & slot.span.mask == slot.spent_after(was.spent, open)
}

// Whether no bit has changed but those in these bytes, and those that their links lead to. No bit
// outside the bytes is more spent, or triggered an event.
spec fn Bank.affects_only_linked(
  self,
  address: u64,
  size: Int,
  before: Bank,
  outcome: Outcome,
) -> Bool {
  bytes = Span.of_bytes(address, size) else return false
  @layout.find_word(address) == outcome.word
    and outcome.events & ~bytes.mask == 0
    and every index in 0..@layout.words().size {
      own = all_if(index == outcome.word, bytes.mask)
      linked = reach_of(@layout.links_in(outcome.word), index, bytes.mask)
      (@cell_at(index).bits ^ before.cell_at(index).bits) & ~(own | linked) == 0
        and (@cell_at(index).spent ^ before.cell_at(index).spent) & ~own == 0
    }
}

spec fn Bank.locked_in(self, index: Int) -> u64 {
  word = @layout.words().get(index) else return 0
  word.locks.locked_in(@state)
}

// What such a write does to its word before the links take it, or none if it's rejected.
spec fn Bank.direct_effect(self, index: Int, touched: u64, data: u64) -> Effect? {
  word = try @layout.words().get(index)
  cell = @cell_at(index)
  open = touched & ~(cell.spent | (@locked_in(index) | ~word.masks.write_once))
  if word.refuses(cell.bits, touched, open, data) { return none }
  if @layout.links_reject(index, @state, touched, data) { return none }
  word.effect_of(cell, open, data)
}

// What any word holds after that, and then the links.
spec fn Bank.cell_after(self, other: Int, index: Int, touched: u64, data: u64) -> Cell {
  opaque

  own = if other == index and @direct_effect(index, touched, data) is some(effect) {
    effect.cell
  } else {
    @cell_at(other)
  }

  open = touched & ~@locked_in(index)
  Cell { ..own, bits: after_links(@layout.links_in(index), other, own.bits, open, data) }
}

spec fn Bank.leaves_state(self, state: [u64], index: Int, touched: u64, data: u64) -> Bool {
  state.size == @state.size and every other in 0..@layout.words().size {
    cell_in(state, @layout.words(), other) == @cell_after(other, index, touched, data)
  }
}

internal proof fn gets_alias(bank: Bank, field: FieldId) {
  require bank.layout.has(field)

  spec slot = bank.layout.words()[field.word].slots[field.slot]

  claim field.span.extract(bank.layout.alias_bits_in(field.word, bank.state))
    == bank.layout.alias_value(slot, bank.state)

  layout.shows_alias(bank.layout, field.word, field.slot, bank.state)
  reads_back(slot.span, 0, bank.layout.alias_value(slot, bank.state))
}

// Aliases add nothing to the bytes that don't have any.
proof fn shows_no_aliases(bank: Bank, index: Size, bytes: Span) {
  require index < bank.layout.words().size, bank.layout.words()[index].aliased & bytes.mask == 0

  claim bank.layout.alias_bits_in(index, bank.state) & bytes.mask == 0
  claim bank.visible_in(index) & bytes.mask == bank.own_visible(index) & bytes.mask

  // Aliases show only in the word's aliased bits.
  layout.shows_only_aliases(bank.layout, index, bank.state)

  // These bytes have none of those.
  adds_nothing(
    bank.own_visible(index),
    bank.layout.alias_bits_in(index, bank.state),
    bank.layout.words()[index].aliased,
    bytes.mask,
  )
}

proof fn adds_nothing(own: u64, shown: u64, aliased: u64, mask: u64) {
  require shown & ~aliased == 0, aliased & mask == 0

  claim shown & mask == 0 and (own | shown) & mask == own & mask
}

proof fn adds_no_aliases(before: Bank, after: Bank, index: Size, bytes: Span) {
  require identical(before.layout, after.layout), index < before.layout.words().size
  require before.layout.words()[index].aliased & bytes.mask == 0

  claim after.read_outcome(before, index, bytes) == after.outcome(
    index,
    bytes.extract(before.own_visible(index)),
    before.read_effect(index, bytes).events,
  )

  shows_no_aliases(before, index, bytes)
  shows_no_aliases(after, index, bytes)
  prove (before.layout.alias_bits_in(index, before.state)
        ^ after.layout.alias_bits_in(index, after.state))
      & bytes.mask
    == 0
}

// An alias isn't hidden, so it never shows where a hidden field is.
proof fn hides_fields(bank: Bank, index: Size, bytes: Span) {
  require index < bank.layout.words().size

  spec word = bank.layout.words()[index]

  claim every slot in word.slots {
    if slot.is_hidden() {
      (bytes.extract(bank.visible_in(index)) <<% bytes.shift) & slot.span.mask == 0
    }
  } by {
    prove word.masks.readable & slot.span.mask == 0 by {
      unfold word.masks.give(slot.access, slot.span.mask)
    }

    adds_nothing(
      bank.own_visible(index),
      bank.layout.alias_bits_in(index, bank.state),
      word.aliased,
      slot.span.mask,
    )
  }
}

proof fn reads_as_described(
  before: Bank,
  after: Bank,
  address: u64,
  size: Int,
  index: Size,
  bytes: Span,
) {
  require before.layout.find_word(address) == index, Span.of_bytes(address, size) == bytes
  require index < before.layout.words().size
  require after.has_replaced(before, index, before.read_effect(index, bytes).cell)

  spec outcome = after.read_outcome(before, index, bytes)

  claim before.is_shown_by(address, size, outcome.value)
  claim after.is_after_read(before, address, size)
  claim after.keeps_spent_bits(before) and after.keeps_host_bits(before)
  claim after.shows_nothing_hidden(address, outcome.value)
  claim after.affects_only(address, size, before, outcome)

  word = before.layout.words()[index]
  effect = before.read_effect(index, bytes)
  keeps_spent_in(
    before.state[index],
    effect.cell.bits,
    before.state[word.spent_at],
    word.masks.write_once,
  )
  keeps_spent(before, after, index, effect.cell)
  hides_fields(before, index, bytes)
  prove after.state[index] == after.cell_at(index).bits
}

// The bits that a word's write acts on are those of the write-once fields that are open.
proof fn opens_write_once(bank: Bank, index: Size, slot: Slot, touched: u64) {
  require index < bank.layout.words().size, bank.layout.words()[index].slots.has(slot)

  spec word = bank.layout.words()[index]
  spec closed = bank.locked_in(index) | ~word.masks.write_once

  claim touched & ~(bank.cell_at(index).spent | closed) & slot.span.mask
    == bank.direct_bits(index, slot, touched)
  claim closed & slot.span.mask == 0 or closed & slot.span.mask == slot.span.mask

  opens_as_described(bank, index, slot, touched)
  layout.locks_all_or_none(bank.layout, index, slot, bank.state)
  prove word.masks.write_once & slot.span.mask
      == all_if(slot.access is :write_once, slot.span.mask) by {
    unfold word.masks.give(slot.access, slot.span.mask)
  }

  opens_only(
    touched,
    bank.cell_at(index).spent,
    bank.locked_in(index),
    word.masks.write_once,
    slot.span.mask,
  )
}

proof fn opens_only(touched: u64, spent: u64, locked: u64, once: u64, mask: u64) {
  spec open = touched & ~(spent | (locked | ~once)) & mask

  claim if once & mask == 0 { open == 0 and (locked | ~once) & mask == mask }
  claim if once & mask == mask {
    open == touched & ~(spent | locked) & mask and (locked | ~once) & mask == locked & mask
  }
}

proof fn allows_with_aliases(
  bank: Bank,
  address: u64,
  size: Int,
  value: u64,
  index: Size,
  bytes: Span,
) {
  require bank.layout.find_word(address) == index, Span.of_bytes(address, size) == bytes
  require bank.is_mapped(address, size)

  spec data = bytes.place(value)
  spec is_taken = bank.direct_effect(index, bytes.mask, data) is not none

  claim is_taken == bank.is_allowed_with_aliases(address, size, value)
  claim if bank.is_forbidden(address, size, value) { not is_taken }

  word = bank.layout.words()[index]
  cell = bank.cell_at(index)
  closed = bank.locked_in(index) | ~word.masks.write_once
  prove every slot in word.slots {
    bytes.mask & ~(cell.spent | closed) & slot.span.mask
      == bank.direct_bits(index, slot, bytes.mask)
  } by {
    opens_write_once(bank, index, slot, bytes.mask)
  }

  if word.write(cell, bytes.mask, data, closed) is some(effect) {
    writes_directly(bank, index, bytes.mask, data, effect)
    prove every slot in word.slots {
      not slot.rejects(cell.bits, bytes.mask, bank.direct_bits(index, slot, bytes.mask), data)
    }
  }
}

// What the direct part of a write does to each field of its word.
proof fn writes_directly(bank: Bank, index: Size, touched: u64, data: u64, effect: Effect) {
  require index < bank.layout.words().size

  spec word = bank.layout.words()[index]
  spec was = bank.cell_at(index)
  spec closed = bank.locked_in(index) | ~word.masks.write_once
  spec open = touched & ~(was.spent | closed)

  require not word.refuses(was.bits, touched, open, data), effect == word.effect_of(was, open, data)

  claim word.admits(effect.cell.bits)
  claim if is_whole_bytes(touched) { word.admits_spent(effect.cell.spent) }
  claim effect.cell.keeps_spent_bits(was) and effect.affected(was) & ~touched == 0
  claim word.keeps_host_bits(was, effect.cell)
  claim every slot in word.slots {
    own = bank.direct_bits(index, slot, touched)
    effect.cell.bits & slot.span.mask == slot.after_write(was.bits, own, data)
      and effect.cell.spent & slot.span.mask == slot.spent_after(was.spent, own)
  }

  prove every slot in word.slots {
    open & slot.span.mask == bank.direct_bits(index, slot, touched)
      and (closed & slot.span.mask == 0 or closed & slot.span.mask == slot.span.mask)
  } by {
    opens_write_once(bank, index, slot, touched)
  }

  prove word.write(was, touched, data, closed) == effect
  prove every slot in word.slots { open & word.aliased & slot.span.mask == 0 } by {
    adds_nothing(0, open & slot.span.mask, slot.span.mask, 0)
    keeps_apart(open, word.aliased, slot.span.mask)
  }

  one_has_a_bit(word.slots, open & word.aliased)
  write_keeps_values(word, was, touched, data, closed)
  if is_whole_bytes(touched) { write_spends_whole_bytes(word, was.spent, touched, closed) }
}

proof fn keeps_apart(a: u64, b: u64, mask: u64) {
  claim if a & mask == 0 or b & mask == 0 { a & b & mask == 0 }
}

proof fn stores_links(
  bank: Bank,
  direct: List<u64>,
  state: List<u64>,
  index: Size,
  touched: u64,
  data: u64,
  cell: Cell,
) {
  require index < bank.layout.words().size,
    direct.size == bank.state.size,
    state.size == direct.size
  require bank.direct_effect(index, touched, data) is some(effect) and effect.cell == cell

  spec words = bank.layout.words()
  spec own = bank.layout.links_in(index)
  spec open = touched & ~bank.locked_in(index)

  require every other in 0..words.size {
    cell_in(direct, words, other) == if other == index { cell } else { bank.cell_at(other) }
  }

  require every other in 0..state.size {
    state[other] == after_links(own, other, direct[other], open, data)
  }

  claim bank.leaves_state(state, index, touched, data)

  prove every other, word in words {
    cell_in(state, words, other) == bank.cell_after(other, index, touched, data)
  } by {
    if word.masks.write_once != 0 {
      links.leaves_unreached(
        own,
        word.spent_at,
        direct[word.spent_at],
        open,
        data,
        word.masks.write_once,
      )
    }

    prove cell_in(state, words, other).spent == cell_in(direct, words, other).spent
  }
}

// What an accepted write leaves in one field, anywhere in the bank.
proof fn writes_field(bank: Bank, other: Size, at: Size, index: Size, touched: u64, data: u64) {
  require index < bank.layout.words().size, bank.direct_effect(index, touched, data) is not none
  require other < bank.layout.words().size, at < bank.layout.words()[other].slots.size

  spec slot = bank.layout.words()[other].slots[at]
  spec mask = slot.span.mask
  spec cell = bank.cell_after(other, index, touched, data)

  claim bank.leaves_field(cell, other, slot, index, touched, data)
  claim slot.admits(slot.span.extract(cell.bits))
  claim if slot.is_host_owned() or bank.layout.is_locked(slot, bank.state) {
    cell.bits & mask == bank.state[other] & mask
  }

  was = bank.cell_at(other)
  effect = bank.direct_effect(index, touched, data) else never
  own = if other == index { effect.cell } else { was }
  direct = all_if(other == index, bank.direct_bits(index, slot, touched))
  open = touched & ~bank.locked_in(index)
  writes_directly(bank, index, touched, data, effect)
  prove was.bits == bank.state[other]
  prove slot.after_write(was.bits, 0, data) == was.bits & mask
    and slot.spent_after(was.spent, 0) == was.spent & mask
  prove own.bits & mask == slot.after_write(was.bits, direct, data)
    and own.spent & mask == slot.spent_after(was.spent, direct)
  prove slot.admits(slot.span.extract(own.bits))
  if slot.is_host_owned() or slot.access is :write_once {
    layout.leaves_fixed(bank.layout, index, other, at, own.bits, open, data)
    layout.leaves_fixed(bank.layout, index, other, at, was.bits, touched, data)
    prove cell.bits & mask == own.bits & mask
  } else {
    layout.obeys_lock(bank.layout, index, other, at, bank.state, own.bits, touched, data)
    layout.leaves_allowed(bank.layout, index, other, at, bank.state, touched, data)
  }
}

proof fn leaves_valid(bank: Bank, state: List<u64>, index: Size, touched: u64, data: u64) {
  require index < bank.layout.words().size, bank.direct_effect(index, touched, data) is not none
  require bank.leaves_state(state, index, touched, data), is_whole_bytes(touched)

  claim every other, word in bank.layout.words() { word.admits(state[other]) } by {
    prove every at, slot in word.slots { slot.admits(slot.span.extract(state[other])) } by {
      writes_field(bank, other, at, index, touched, data)
    }
  }

  claim are_spent_by_bytes(bank.layout, state)

  writes_directly(bank, index, touched, data, bank.direct_effect(index, touched, data) else never)
  prove every other, word in bank.layout.words() {
    word.admits_spent(cell_in(state, bank.layout.words(), other).spent)
  } by {
    unfold bank.cell_after(other, index, touched, data)
  }
}

// What an accepted write can change in one word, anywhere in the bank.
proof fn writes_word(bank: Bank, other: Size, index: Size, touched: u64, data: u64) {
  require index < bank.layout.words().size, bank.direct_effect(index, touched, data) is not none
  require other < bank.layout.words().size

  spec was = bank.cell_at(other)
  spec cell = bank.cell_after(other, index, touched, data)
  spec own_bytes = all_if(other == index, touched)
  spec own_links = bank.layout.links_in(index)

  claim cell.keeps_spent_bits(was)
  claim (cell.bits ^ was.bits) & ~(own_bytes | reach_of(own_links, other, touched)) == 0
  claim (cell.spent ^ was.spent) & ~own_bytes == 0

  word = bank.layout.words()[other]
  effect = bank.direct_effect(index, touched, data) else never
  own = if other == index { effect.cell } else { was }
  open = touched & ~bank.locked_in(index)
  writes_directly(bank, index, touched, data, effect)
  links.stays_in_reach(own_links, other, own.bits, open, data)
  links.reaches_no_more(own_links, other, touched, bank.locked_in(index))
  prove every at, slot in word.slots {
    (cell.bits ^ own.bits) & word.masks.write_once & slot.span.mask == 0
  } by {
    if slot.access is :write_once {
      layout.leaves_fixed(bank.layout, index, other, at, own.bits, open, data)
    }
  }

  one_has_a_bit(word.slots, (cell.bits ^ own.bits) & word.masks.write_once)
  prove (cell.bits ^ own.bits) & word.masks.write_once == 0
  prove own.keeps_spent_bits(was)
    and ((own.bits ^ was.bits) | (own.spent ^ was.spent)) & ~own_bytes == 0
  changes_twice(
    was,
    own,
    cell,
    word.masks.write_once,
    own_bytes,
    reach_of(own_links, other, open),
    reach_of(own_links, other, touched),
  )
}

proof fn changes_twice(
  was: Cell,
  own: Cell,
  cell: Cell,
  once: u64,
  touched: u64,
  reached: u64,
  linked: u64,
) {
  require own.keeps_spent_bits(was),
    ((own.bits ^ was.bits) | (own.spent ^ was.spent)) & ~touched == 0
  require cell.spent == own.spent, was.spent & ~once == 0, (cell.bits ^ own.bits) & once == 0
  require (cell.bits ^ own.bits) & ~reached == 0, reached & ~linked == 0

  claim cell.keeps_spent_bits(was) and (cell.spent ^ was.spent) & ~touched == 0
  claim (cell.bits ^ was.bits) & ~(touched | linked) == 0
}

proof fn writes_with_aliases(
  before: Bank,
  after: Bank,
  address: u64,
  size: Int,
  value: u64,
  index: Size,
  bytes: Span,
  outcome: Outcome,
) {
  require before.layout.find_word(address) == index, Span.of_bytes(address, size) == bytes
  require before.touches_alias(address, size),
    after.has_written(before, address, size, value, outcome)

  claim after.is_after_write_with_aliases(before, address, size, value)
  claim after.affects_only_linked(address, size, before, outcome)
  claim after.is_shown_by(address, size, outcome.value)
  claim after.shows_nothing_hidden(address, outcome.value)
  claim after.keeps_locked_fields(before)
  claim after.keeps_spent_bits(before)
  claim after.keeps_host_bits(before)

  data = bytes.place(value)
  hides_fields(after, index, bytes)
  prove outcome.events & ~bytes.mask == 0
  prove every other in 0..before.layout.words().size {
    after.state[other] == after.cell_at(other).bits
      and before.state[other] == before.cell_at(other).bits
  }

  prove every other, word in before.layout.words() {
    every at, slot in word.slots {
      before.leaves_field(after.cell_at(other), other, slot, index, bytes.mask, data)
        and if slot.is_host_owned() or before.layout.is_locked(slot, before.state) {
          after.state[other] & slot.span.mask == before.state[other] & slot.span.mask
        }
    }
  } by {
    writes_field(before, other, at, index, bytes.mask, data)
  }

  prove every other in 0..before.layout.words().size {
    own = all_if(other == index, bytes.mask)
    linked = reach_of(before.layout.links_in(index), other, bytes.mask)
    after.cell_at(other).keeps_spent_bits(before.cell_at(other))
      and (after.cell_at(other).bits ^ before.cell_at(other).bits) & ~(own | linked) == 0
      and (after.cell_at(other).spent ^ before.cell_at(other).spent) & ~own == 0
  } by {
    writes_word(before, other, index, bytes.mask, data)
  }
}
