// Why an access to a register meets each field where it was described. None of this is compiled,
// and the laws themselves are in proved.stet.
part of bank

spec fn Bank.has_described(self, id: FieldId, register: Register, field: Field) -> Bool {
  @layout.has(id)
    and @layout.find_word(register.address) == id.word
    and is_slot_for(@layout.words()[id.word].slots[id.slot], register, field)
}

internal proof fn reads_in_place(bank: Bank, id: FieldId, register: Register, field: Field) {
  require bank.has_described(id, register, field)
  require Span.of_bytes(register.address, register.size) is some(bytes)
    and bytes.mask & ~bank.layout.words()[id.word].mapped == 0

  claim bank.is_mapped(register.address, register.size)
  claim every value: u64 {
    every bit in 0..field.width {
      if bank.is_shown_by(register.address, register.size, value) {
        has_bit(value, field.bit + bit)
          == (field.access is not :hidden and has_bit(bank.held(id).value, bit))
      }
    }
  } by {
    word = bank.layout.words()[id.word]
    slot = word.slots[id.slot]
    first = 8 * Int(register.address % 8)
    touched = Span.of_bytes(register.address, register.size)?.mask else 0
    unfold is_slot_for(slot, register, field)
    unfold held(bank.layout, bank.state, id.word, id.slot)
    prove word.masks.readable & slot.span.mask == all_if(not slot.is_hidden(), slot.span.mask) by {
      unfold word.masks.give(slot.access, slot.span.mask)
    }

    prove has_bit(slot.span.mask, first + field.bit + bit)
      and has_bit(touched, first + field.bit + bit)
    shows_bit(
      bank.state[id.word],
      word.masks.readable,
      touched,
      slot.span.mask,
      first,
      field.bit + bit,
    )
  }

  prove Span.of_bytes(register.address, register.size) is some(own)
    and has_bit(own.mask, 8 * Int(register.address % 8))
}

proof fn shows_bit(bits: u64, readable: u64, touched: u64, mask: u64, first: Shift, bit: Shift) {
  require has_bit(mask, first + bit), has_bit(touched, first + bit)

  spec shown = has_bit((bits & readable & touched) >> first, bit)

  claim if readable & mask == 0 { not shown } by bits
  claim if readable & mask == mask { shown == has_bit(bits, first + bit) } by bits
}

internal proof fn writes_in_place(
  before: Bank,
  after: Bank,
  id: FieldId,
  register: Register,
  field: Field,
  value: u64,
) {
  require before.has_described(id, register, field),
    field.access is :read_write,
    field.locked_by is none
  require after.is_after_write(before, register.address, register.size, value)

  spec word = before.layout.words()[id.word]
  spec slot = word.slots[id.slot]

  claim every bit in 0..64 {
    has_bit(after.held(id).value, bit) == (bit < field.width and has_bit(value, field.bit + bit))
  } by {
    first = 8 * Int(register.address % 8)
    touched = Span.of_bytes(register.address, register.size)?.mask else 0
    unfold held(after.layout, after.state, id.word, id.slot)
    if bit < field.width {
      prove has_bit(slot.span.mask, first + field.bit + bit)
        and has_bit(touched, first + field.bit + bit)
      stores_bit(
        before.cell_at(id.word),
        after.state[id.word],
        value,
        touched,
        slot.span.mask,
        first,
        field.bit + bit,
      )
    }
  }

  unfold is_slot_for(slot, register, field)
  prove before.cell_at(id.word).spent & slot.span.mask == 0 by {
    unfold word.masks.give(slot.access, slot.span.mask)
  }
}

proof fn stores_bit(
  before: Cell,
  after: u64,
  value: u64,
  touched: u64,
  mask: u64,
  first: Shift,
  bit: Shift,
) {
  spec open = touched & ~before.spent & mask

  require has_bit(mask, first + bit), has_bit(touched, first + bit), before.spent & mask == 0
  require after & mask == mask & ((before.bits & ~open) | ((value <<% first) & touched & open))

  claim has_bit(after, first + bit) == has_bit(value, bit) by bits
}
