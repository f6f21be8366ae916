// Registers are compiled in aligned words of eight bytes, so an access takes the same few
// operations whether it covers part of a register, all of one or several small ones.
import ./description { Access, Trigger }
import ./locks { Locks }
import ./masks { Masks, all_if }
import ./screen { Screen }
import ./slot { Slot, bits_of, visible_bits_of, one_has_a_bit }
import ./span { Span, adds_whole_bytes, fits_in, is_whole_bytes, splits_alike }
import ./triggers { Triggers }
import ./value_set { ValueSet }

type Limit { span: Span, values: ValueSet }

// One guest's state of a word. `spent` has the write-once bits that the guest has written.
pub data Cell { bits: u64, spent: u64 }

pub spec fn Cell.keeps_spent_bits(self, before: Cell) -> Bool {
  ((@bits ^ before.bits) | ~@spent) & before.spent == 0
}

pub spec fn Effect.looks_like(self, other: Effect, word: Word) -> Bool {
  @events == other.events and @cell.looks_like(other.cell, word)
}

// Whether two states of a word agree on all but the bits that the guest can't read.
pub spec fn Cell.looks_like(self, other: Cell, word: Word) -> Bool {
  @spent == other.spent and @bits & word.masks.readable == other.bits & word.masks.readable
}

// The state after an access, and the bits that triggered events.
pub data Effect { cell: Cell, events: u64 }

// The bits that changed, were spent or triggered an event.
pub spec fn Effect.affected(self, before: Cell) -> u64 {
  (@cell.bits ^ before.bits) | (@cell.spent ^ before.spent) | @events
}

// The masks that a word's fields compile to. The claims below tie the masks to the fields'
// descriptions, so an access doesn't have to look at those.
pub type Word {
  pub readonly slots: List<Slot> = [],
  pub readonly mapped: u64 = 0,   // The bytes that belong to a register.
  pub readonly aliased: u64 = 0,  // The bits that belong to an alias.
  occupied: u64 = 0,              // The bits that belong to a field.
  pub readonly reset: u64 = 0,
  pub readonly masks: Masks = Masks {},
  pub readonly spent_at: Size = 0,  // Where a guest's state has its spent bits.
  on_read: u64 = 0,
  on_write: u64 = 0,
  on_one: u64 = 0,
  on_change: u64 = 0,
  screen: Screen = Screen.new(),
  limits: List<Limit> = [],
  pub readonly locks: Locks,
  pub readonly triggers: Triggers = Triggers.new(),
}
  claim @occupied == bits_of(@slots) and @masks.readable == visible_bits_of(@slots)
  claim @masks.lie_in(@occupied) and @reset & ~@occupied == 0
  claim every slot in @slots { slot.span.mask & ~@occupied == 0 }
  claim every slot in @slots { @masks.give(slot.access, slot.span.mask) }
  claim @aliased & ~@occupied == 0
  claim every slot in @slots {
    @aliased & slot.span.mask == all_if(slot.alias is not none, slot.span.mask)
  }
  claim every slot in @slots { @reset & slot.span.mask == slot.span.place(slot.reset) }
  claim every i, slot in @slots {
    every j, other in @slots { i == j or slot.span.mask & other.span.mask == 0 }
  }
  claim every slot in @slots {
    if slot.limit is some(values) { @limits.has(Limit { span: slot.span, values: values.value }) }
  }
  claim every limit in @limits {
    any slot in @slots { limit.is_of(slot) }
  }
  claim every limit in @limits { @screen.enforces(limit.span, limit.values.allowed) }

spec fn Limit.is_of(self, slot: Slot) -> Bool {
  slot.span == @span and slot.limit is some(values) and values.value == @values
}

pub spec fn have_same_fields(words: [Word], others: [Word]) -> Bool {
  words.size == others.size and every index, word in words {
    word.slots == others[index].slots and word.mapped == others[index].mapped
  }
}

pub fn Word.new(index: Size) -> Word { Word { locks: Locks.new(index) } }

pub fn Word.place_spent_bits(edit self, at: Size) { @spent_at = at }

// Returns false, and changes nothing, if another register has one of these bytes.
pub fn Word.add_register(edit self, bytes: Span, field_count: Size) -> Bool {
  if @mapped & bytes.mask != 0 { return false }
  @mapped |= bytes.mask
  @slots.reserve_exact(field_count)
  true
}

// Returns false, and changes nothing, if another field has one of these bits.
pub fn Word.add_field(edit self, take slot: Slot) -> Bool {
  claim @slots == if result { old @slots + [old slot] } else { old @slots }

  mask = slot.span.mask
  if @occupied & mask != 0 { return false }
  @occupied |= mask
  if slot.alias is not none { @aliased |= mask }
  @reset |= slot.span.place(slot.reset)
  @masks.add(slot.access, mask)
  prove every other in @slots { other.span.mask & mask == 0 }
  prove every other in @slots + [slot] {
    @reset & other.span.mask == other.span.place(other.reset)
  } by {
    adds_only(old @reset, slot.span.place(slot.reset), mask, other.span.mask)
  }

  prove every other in @slots + [slot] {
    @aliased & other.span.mask == all_if(other.alias is not none, other.span.mask)
  } by {
    adds_only(old @aliased, all_if(slot.alias is not none, mask), mask, other.span.mask)
  }

  if slot.limit is some(values) {
    @limits.push(Limit { span: slot.span, values: values.value })
    @screen.add(slot.span, values.allowed)
  }

  @slots.push(slot)
  true
}

pub fn Word.add_trigger(edit self, trigger: Trigger, take path: Text, span: Span) {
  @triggers.add(path, span)
  mask = span.mask
  match trigger {
    :on_read => @on_read |= mask
    :on_write => @on_write |= mask
    :on_access => {
      @on_read |= mask
      @on_write |= mask
    }
    :on_one => @on_one |= mask
    :on_change => @on_change |= mask
  }
}

// The bits of the fields that have a trigger.
pub fn Word.watched(self) -> u64 { @on_read | @on_write | @on_one | @on_change }

// Those of these changed bits that trigger an event.
pub fn Word.change_events(self, changed: u64) -> u64 { changed & @on_change }

// The bits that trigger an event by being written, whether or not they change.
pub fn Word.write_events(self, open: u64, data: u64) -> u64 {
  (open & @on_write) | (data & open & @on_one)
}

pub fn Word.set_locks(edit self, take locks: Locks) { @locks = locks }

// The ones that a guest would see just after a reset.
pub fn Word.visible_reset(self) -> u64 { @reset & @masks.readable }

// What the guest sees in these bytes.
pub fn Word.visible(self, cell: Cell, bytes: Span) -> u64 {
  claim result == (cell.bits & visible_bits_of(@slots) & bytes.mask) >> bytes.shift
  claim every slot in @slots {
    if slot.is_hidden() { (result <<% bytes.shift) & slot.span.mask == 0 }
  }

  bytes.extract(cell.bits & @masks.readable)
}

// A read of the bytes in `touched`.
pub fn Word.read(self, cell: Cell, touched: u64) -> Effect {
  claim result.affected(cell) & ~touched == 0
  claim @keeps_host_bits(cell, result.cell)
  claim (result.cell.bits ^ cell.bits) & @masks.write_once == 0
  claim every slot in @slots {
    result.cell.bits & slot.span.mask == slot.after_read(cell.bits, touched)
  }

  cleared = cell.bits & touched & @masks.cleared_by_read
  prove every slot in @slots {
    (cell.bits ^ cleared) & slot.span.mask == slot.after_read(cell.bits, touched)
  } by {
    reads_as_described(@masks, slot, cell.bits, touched)
  }

  Effect {
    cell: Cell { ..cell, bits: cell.bits ^ cleared },
    events: (touched & @on_read) | (cleared & @on_change),
  }
}

// A write of `data` to the bytes in `touched`. Returns none if it contains a forbidden value.
pub inline fn Word.write(self, cell: Cell, touched: u64, data: u64, locked: u64) -> Effect? {
  spec open_bits = touched & ~(cell.spent | locked)

  claim (result is none) == @refuses(cell.bits, touched, open_bits, data)
  claim if result is some(effect) { effect == @effect_of(cell, open_bits, data) }
  claim if result is not none {
    every slot in @slots { not slot.forbids(cell.bits, touched, data) }
  }

  claim if result is none {
    any slot in @slots {
      slot.rejects(cell.bits, touched, open_bits & slot.span.mask, data)
    }
  }

  claim if result is some(effect) {
    every slot in @slots {
      mask = slot.span.mask
      effect.cell.bits & mask == slot.after_write(cell.bits, open_bits & mask, data)
        and effect.cell.spent & mask == slot.spent_after(cell.spent, open_bits & mask)
    }
  }

  claim if result is some(effect) { effect.cell.keeps_spent_bits(cell) }
  claim if result is some(effect) { effect.affected(cell) & ~touched == 0 }
  claim if result is some(effect) {
    cell.spent & ~effect.cell.spent == 0
      and (cell.spent & ~@masks.write_once != 0 or effect.cell.spent & ~@masks.write_once == 0)
  }

  claim if result is some(effect) { @keeps_host_bits(cell, effect.cell) }

  proof reserves_as_described(self, data & touched)
  if data & touched & @masks.reserved != 0 { return none }
  open = touched & ~(cell.spent | locked)
  bits = @masks.written(cell.bits, open, data)
  prove every slot in @slots {
    bits & slot.span.mask == slot.after_write(cell.bits, open & slot.span.mask, data)
      and (cell.spent | (open & @masks.write_once)) & slot.span.mask
        == slot.spent_after(cell.spent, open & slot.span.mask)
  } by {
    writes_as_described(@masks, slot, cell, open, data)
  }

  // What the guest offers differs from what would be stored if some of it is locked or spent.
  // Neither may be forbidden. But a field that takes all or none of the offer ends up with a value
  // that's been tested, and only an open write-once field can take part of it.
  offered = (cell.bits & ~touched) | (data & touched)
  if not @screen.passes(offered, touched) and not @meets_limits(offered, touched) { return none }
  if open & @masks.write_once != 0 and not @meets_limits(bits, touched) { return none }
  Effect {
    cell: Cell { bits, spent: cell.spent | (open & @masks.write_once) },
    events: @write_events(open, data) | @change_events(bits ^ cell.bits),
  }
}

fn Word.meets_limits(self, bits: u64, touched: u64) -> Bool {
  @limits.all(limit => limit.span.mask & touched == 0 or limit.values.has(limit.span.extract(bits)))
}

// Whether `write` returns none. This leaves out the screen, which does look at hidden bits.
pub spec fn Word.refuses(self, bits: u64, touched: u64, open: u64, data: u64) -> Bool {
  data & touched & @masks.reserved != 0
    or not @are_within_limits((bits & ~touched) | (data & touched), touched)
    or (open & @masks.write_once != 0
      and not @are_within_limits(@masks.written(bits, open, data), touched))
}

spec fn Word.are_within_limits(self, bits: u64, touched: u64) -> Bool {
  every limit in @limits {
    limit.span.mask & touched == 0 or limit.values.allowed.permits(limit.span.extract(bits))
  }
}

// What `write` returns otherwise.
pub spec fn Word.effect_of(self, cell: Cell, open: u64, data: u64) -> Effect {
  bits = @masks.written(cell.bits, open, data)
  Effect {
    cell: Cell { bits, spent: cell.spent | (open & @masks.write_once) },
    events: (open & @on_write) | (data & open & @on_one) | ((bits ^ cell.bits) & @on_change),
  }
}

// Whether each field has a value that it may have.
pub spec fn Word.admits(self, bits: u64) -> Bool {
  every slot in @slots { slot.admits(slot.span.extract(bits)) }
}

// Whether each field is used up in whole bytes, as a guest's writes leave it.
pub spec fn Word.admits_spent(self, spent: u64) -> Bool {
  opaque

  every slot in @slots { slot.span.splits_no_byte(spent) }
}

pub spec fn Word.keeps_host_bits(self, before: Cell, after: Cell) -> Bool {
  every slot in @slots {
    if slot.is_host_owned() { after.bits & slot.span.mask == before.bits & slot.span.mask }
  }
}

proof fn adds_only(bits: u64, added: u64, own: u64, other: u64) {
  require bits & own == 0, added & ~own == 0

  claim (bits | added) & own == added
  claim if other & own == 0 { (bits | added) & other == bits & other }
}

proof fn reads_as_described(masks: Masks, slot: Slot, bits: u64, touched: u64) {
  require masks.give(slot.access, slot.span.mask)

  claim (bits ^ (bits & touched & masks.cleared_by_read)) & slot.span.mask
    == slot.after_read(bits, touched)

  unfold masks.give(slot.access, slot.span.mask)
}

proof fn writes_as_described(masks: Masks, slot: Slot, cell: Cell, open: u64, data: u64) {
  require masks.give(slot.access, slot.span.mask)

  spec mask = slot.span.mask

  claim masks.written(cell.bits, open, data) & mask
    == slot.after_write(cell.bits, open & mask, data)
  claim (cell.spent | (open & masks.write_once)) & mask == slot.spent_after(cell.spent, open & mask)

  unfold masks.give(slot.access, slot.span.mask)
}

proof fn reserves_as_described(word: Word, ones: u64) {
  claim (ones & word.masks.reserved != 0)
    == any slot in word.slots { slot.access is :reserved and ones & slot.span.mask != 0 }

  one_has_a_bit(word.slots, ones & word.masks.reserved)
  prove every slot in word.slots {
    ones & word.masks.reserved & slot.span.mask
      == if slot.access is :reserved { ones & slot.span.mask } else { 0 }
  } by {
    unfold word.masks.give(slot.access, slot.span.mask)
  }
}

pub proof fn read_ignores_hidden(word: Word, a: Cell, b: Cell, touched: u64) {
  require a.looks_like(b, word)

  claim word.read(a, touched).looks_like(word.read(b, touched), word)
}

pub proof fn write_ignores_hidden(
  word: Word,
  a: Cell,
  b: Cell,
  touched: u64,
  open: u64,
  data: u64,
) {
  require a.looks_like(b, word)

  claim word.effect_of(a, open, data).looks_like(word.effect_of(b, open, data), word)
  claim word.refuses(a.bits, touched, open, data) == word.refuses(b.bits, touched, open, data)

  masks = word.masks
  changes_alike(masks, bits_of(word.slots), a.bits, b.bits, touched, open, data)
  limits_ignore_hidden(
    word,
    (a.bits & ~touched) | (data & touched),
    (b.bits & ~touched) | (data & touched),
    touched,
  )

  // The limits are tested again on what would be stored.
  limits_ignore_hidden(
    word,
    masks.written(a.bits, open, data),
    masks.written(b.bits, open, data),
    touched,
  )
}

proof fn changes_alike(
  masks: Masks,
  occupied: u64,
  a: u64,
  b: u64,
  touched: u64,
  open: u64,
  data: u64,
) {
  require masks.lie_in(occupied), a & masks.readable == b & masks.readable

  claim masks.written(a, open, data) ^ a == masks.written(b, open, data) ^ b
  claim masks.written(a, open, data) & masks.readable
    == masks.written(b, open, data) & masks.readable
  claim ((a & ~touched) | (data & touched)) & masks.readable
    == ((b & ~touched) | (data & touched)) & masks.readable
}

proof fn limits_ignore_hidden(word: Word, a: u64, b: u64, touched: u64) {
  require a & word.masks.readable == b & word.masks.readable

  claim word.are_within_limits(a, touched) == word.are_within_limits(b, touched)

  prove every slot in word.slots {
    if slot.limit is not none { a & slot.span.mask == b & slot.span.mask }
  } by {
    shows_alike(word, slot, a, b)
  }
}

pub proof fn shows_alike(word: Word, slot: Slot, a: u64, b: u64) {
  require word.slots.has(slot), not slot.is_hidden()
  require a & word.masks.readable == b & word.masks.readable

  claim a & slot.span.mask == b & slot.span.mask

  prove word.masks.readable & slot.span.mask == slot.span.mask by {
    unfold word.masks.give(slot.access, slot.span.mask)
  }
}

pub proof fn read_keeps_values(word: Word, bits: u64, after: u64, touched: u64) {
  require word.admits(bits)
  require every slot in word.slots { after & slot.span.mask == slot.after_read(bits, touched) }

  claim word.admits(after)

  prove every slot in word.slots { slot.admits(slot.span.extract(after)) } by {
    fits_in(slot.span, after)
  }
}

pub proof fn write_keeps_values(word: Word, cell: Cell, touched: u64, data: u64, locked: u64) {
  spec open = touched & ~(cell.spent | locked)

  require word.admits(cell.bits), not word.refuses(cell.bits, touched, open, data)
  require cell.spent & ~word.masks.write_once == 0, open & word.aliased == 0
  require every slot in word.slots {
    locked & slot.span.mask == 0 or locked & slot.span.mask == slot.span.mask
  }

  claim word.admits(word.effect_of(cell, open, data).cell.bits)

  after = word.masks.written(cell.bits, open, data)
  offered = (cell.bits & ~touched) | (data & touched)
  prove every slot in word.slots { slot.admits(slot.span.extract(after)) } by {
    mask = slot.span.mask
    takes_all_or_none(word.masks, slot.access, mask, cell, touched, data, locked)
    if slot.alias is not none {
      leaves_closed(word.masks, cell.bits, open, data, word.aliased, mask)
    }

    if after & mask != cell.bits & mask and slot.limit is some(values) {
      prove word.limits.has(Limit { span: slot.span, values: values.value })
      prove slot.permits(slot.span.extract(offered))
    }
  }
}

pub proof fn write_spends_whole_bytes(word: Word, spent: u64, touched: u64, locked: u64) {
  require word.admits_spent(spent), is_whole_bytes(touched)
  require every slot in word.slots {
    locked & slot.span.mask == 0 or locked & slot.span.mask == slot.span.mask
  }

  spec after = spent | (touched & ~(spent | locked) & word.masks.write_once)

  claim word.admits_spent(after)

  prove every slot in word.slots { slot.span.splits_no_byte(after) } by {
    spends_all_or_none(word.masks, slot.access, slot.span.mask, spent, touched, locked)
    splits_alike(slot.span, after, spent)

    // Spending whole bytes can't split one.
    adds_whole_bytes(slot.span, spent, touched)

    // A field that takes the write gains just the bytes that were touched.
    splits_alike(slot.span, after, spent | touched)
  }
}

proof fn spends_all_or_none(
  masks: Masks,
  access: Access,
  mask: u64,
  spent: u64,
  touched: u64,
  locked: u64,
) {
  require masks.give(access, mask), locked & mask == 0 or locked & mask == mask

  spec after = (spent | (touched & ~(spent | locked) & masks.write_once)) & mask

  claim after == spent & mask or after == (spent | touched) & mask
}

proof fn takes_all_or_none(
  masks: Masks,
  access: Access,
  mask: u64,
  cell: Cell,
  touched: u64,
  data: u64,
  locked: u64,
) {
  require masks.give(access, mask), cell.spent & ~masks.write_once == 0
  require locked & mask == 0 or locked & mask == mask

  spec open = touched & ~(cell.spent | locked)
  spec after = masks.written(cell.bits, open, data) & mask

  claim if after != cell.bits & mask {
    mask & touched != 0 and access is not (:constant | :reserved)
  }

  claim if after != cell.bits & mask and access is :write_once { open & masks.write_once != 0 }
  claim if after != cell.bits & mask and access is :read_write {
    after == ((cell.bits & ~touched) | (data & touched)) & mask
  }

  unfold masks.give(access, mask)
}

proof fn leaves_closed(masks: Masks, bits: u64, open: u64, data: u64, closed: u64, mask: u64) {
  require open & closed == 0, closed & mask == mask

  claim masks.written(bits, open, data) & mask == bits & mask
}
