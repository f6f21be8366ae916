// Why an access to a register meets each field where it was described. None of this is compiled,
// and the laws themselves are in proved.stet.
part of bank

spec fn Bank.has_described(self, id: FieldId, register: Register, field: Field) -> Bool {
  @layout.has(id)
    and @layout.find_word(register.address) == id.word
    and is_slot_for(@layout.words()[id.word].slots[id.slot], register, field)
}

// A read shows each field that isn't hidden at its position, whether or not it's an alias.
internal proof fn shows_field(bank: Bank, index: Size, at: Size) {
  require index < bank.layout.words().size, at < bank.layout.words()[index].slots.size

  spec word = bank.layout.words()[index]
  spec slot = word.slots[at]

  claim bank.visible_in(index) & slot.span.mask
    == all_if(not slot.is_hidden(), slot.span.place(bank.value_of(index, at)))

  unfold held(bank.layout, bank.state, index, at)
  puts_back(slot.span, bank.state[index])
  prove bank.state[index] & word.masks.readable & slot.span.mask
      == all_if(not slot.is_hidden(), bank.state[index] & slot.span.mask) by {
    unfold word.masks.give(slot.access, slot.span.mask)
  }

  layout.shows_alias(bank.layout, index, at, bank.state)
  prove slot.admits(slot.span.extract(bank.state[index]))
  has_one_of(bank.own_visible(index), bank.layout.alias_bits_in(index, bank.state), slot.span.mask)
}

proof fn has_one_of(a: u64, b: u64, mask: u64) {
  claim if a & mask == 0 { (a | b) & mask == b & mask }
  claim if b & mask == 0 { (a | b) & mask == a & mask }
}

internal proof fn reads_in_place(bank: Bank, id: FieldId, register: Register, field: Field) {
  require bank.has_described(id, register, field)
  require Span.of_bytes(register.address, register.size) is some(bytes)
    and bytes.mask & ~bank.layout.words()[id.word].mapped == 0

  claim bank.is_mapped(register.address, register.size)
  claim every value: u64 {
    every bit in 0..field.width {
      if bank.is_shown_by(register.address, register.size, value) {
        has_bit(value, field.bit + bit)
          == (field.access is not :hidden and has_bit(bank.value_of(id.word, id.slot), bit))
      }
    }
  } by {
    word = bank.layout.words()[id.word]
    slot = word.slots[id.slot]
    first = 8 * Int(register.address % 8)
    touched = Span.of_bytes(register.address, register.size)?.mask else 0
    unfold is_slot_for(slot, register, field)
    shows_field(bank, id.word, id.slot)
    shows_bit(
      bank.visible_in(id.word),
      touched,
      slot.span,
      bank.value_of(id.word, id.slot),
      first,
      field.bit,
      bit,
    )
  }

  prove Span.of_bytes(register.address, register.size) is some(own)
    and has_bit(own.mask, 8 * Int(register.address % 8))
}

proof fn shows_bit(
  bits: u64,
  touched: u64,
  span: Span,
  value: u64,
  first: Shift,
  offset: Shift,
  bit: Shift,
) {
  require span.shift == first + offset
  require has_bit(span.mask, first + offset + bit), has_bit(touched, first + offset + bit)

  spec shown = has_bit((bits & touched) >> first, offset + bit)

  claim if bits & span.mask == 0 { not shown }
  claim if bits & span.mask == span.place(value) { shown == has_bit(value, bit) }

  prove shown == has_bit(bits & span.mask, span.shift + bit)
  prove has_bit(span.place(value), span.shift + bit) == has_bit(value, bit)
}

internal proof fn writes_in_place(
  before: Bank,
  after: Bank,
  id: FieldId,
  register: Register,
  field: Field,
  value: u64,
) {
  require before.has_described(id, register, field),
    field.access is :read_write,
    field.locked_by is none
  require after.is_after_write(before, register.address, register.size, value)
  require not before.touches_alias(register.address, register.size)

  spec word = before.layout.words()[id.word]
  spec slot = word.slots[id.slot]

  claim every bit in 0..64 {
    has_bit(after.value_of(id.word, id.slot), bit)
      == (bit < field.width and has_bit(value, field.bit + bit))
  } by {
    first = 8 * Int(register.address % 8)
    touched = Span.of_bytes(register.address, register.size)?.mask else 0
    unfold held(after.layout, after.state, id.word, id.slot)
    if bit < field.width {
      prove has_bit(slot.span.mask, first + field.bit + bit)
        and has_bit(touched, first + field.bit + bit)
      stores_bit(
        before.cell_at(id.word),
        after.state[id.word],
        value,
        touched,
        slot.span.mask,
        first,
        field.bit + bit,
      )
    }
  }

  unfold is_slot_for(slot, register, field)
  prove Span.of_bytes(register.address, register.size) is some(own)
    and has_bit(own.mask, slot.span.shift)
    and has_bit(slot.span.mask, slot.span.shift)
  prove slot.alias is none
  prove not before.layout.is_locked(slot, before.state)
  prove before.cell_at(id.word).spent & slot.span.mask == 0 by {
    unfold word.masks.give(slot.access, slot.span.mask)
  }
}

proof fn stores_bit(
  before: Cell,
  after: u64,
  value: u64,
  touched: u64,
  mask: u64,
  first: Shift,
  bit: Shift,
) {
  spec open = touched & ~before.spent & mask

  require has_bit(mask, first + bit), has_bit(touched, first + bit), before.spent & mask == 0
  require after & mask == mask & ((before.bits & ~open) | ((value <<% first) & touched & open))

  claim has_bit(after, first + bit) == has_bit(value, bit) by bits
}

internal proof fn follows_paths(bank: Bank, id: FieldId, register: Register, field: Field) {
  require bank.has_described(id, register, field)

  claim if field.alias_of is some(path) {
    bank.layout.find(path) is some(target)
      and bank.layout.find(field.masked_by else path) is some(mask)
      and bank.value_of(id.word, id.slot)
        == bank.value_of(target.word, target.slot) & bank.value_of(mask.word, mask.slot)
  }

  slot = bank.layout.words()[id.word].slots[id.slot]
  unfold is_slot_for(slot, register, field)
  layout.finds_target_and_mask(bank.layout, id.word, id.slot)
  if field.alias_of is some(path) {
    target = bank.layout.find(path) else never
    mask = bank.layout.find(field.masked_by else path) else never
    unfold held(bank.layout, bank.state, target.word, target.slot)
    unfold held(bank.layout, bank.state, mask.word, mask.slot)
  }
}
