// Why a move between hosts with the same descriptions is never refused, and copies every field.
// None of this is compiled, and the law itself is in proved.stet.
part of bank

// Whether another layout's state has the same values and spent bits, with the fields in the same
// order.
internal spec fn Bank.is_copied_in(self, layout: Layout, state: [u64]) -> Bool {
  layout.registers().size == @layout.registers().size and every index, from in @layout.registers() {
    every nth in 0..from.end_slot - from.first_slot { @has_copy_in(layout, state, index, nth) }
  }
}

spec fn Bank.has_copy_in(self, layout: Layout, state: [u64], index: Int, nth: Int) -> Bool {
  opaque

  @layout.registers().get(index) is some(from)
    and layout.registers().get(index) is some(to)
    and held(layout, state, to.word, to.first_slot + nth)
      == held(@layout, @state, from.word, from.first_slot + nth)
}

internal spec fn Bank.is_copy_of(self, other: Bank) -> Bool { other.is_copied_in(@layout, @state) }

// What a bank saves fits any layout that was compiled from the same descriptions.
internal proof fn fits_its_like(
  source: Bank,
  saved: Snapshot,
  target: Layout,
  registers: [Register],
) {
  require source.is_saved_as(saved)
  require source.layout.is_compiled_from(registers), target.is_compiled_from(registers)

  claim saved.fits(target)

  prove every index, register in target.registers() {
    saved.registers[index].is_at(register)
      and all_suit(saved.registers[index].fields, register, target)
  } by {
    register_fits(
      source,
      saved.registers[index],
      source.layout.registers()[index],
      target,
      register,
      registers[index],
    )
  }

  prove every index, register in target.registers() {
    every at in register.first_slot..register.end_slot {
      target.slot_at(register.word, at) is some(slot)
        and (saved.can_omit(target, slot) or saved.names(register, slot))
    }
  } by {
    names_or_leaves_blank(source, saved, target, registers, index, at - register.first_slot)
    names_unlocking(source, saved, target, registers, index, at - register.first_slot)
  }
}

internal proof fn moves_to_its_like(
  source: Bank,
  saved: Snapshot,
  target: Bank,
  registers: [Register],
) {
  require source.is_saved_as(saved), target.has_restored(saved)
  require source.layout.is_compiled_from(registers), target.layout.is_compiled_from(registers)

  claim target.is_copy_of(source)

  loads_copy(source, saved, target.layout, target.state, registers)
}

// A field that's left out holds its reset value, and so gets it back from the same descriptions.
proof fn loads_copy(
  source: Bank,
  saved: Snapshot,
  target: Layout,
  state: [u64],
  registers: [Register],
) {
  require source.is_saved_as(saved), saved.is_loaded_in(target, state)
  require source.layout.is_compiled_from(registers), target.is_compiled_from(registers)

  claim source.is_copied_in(target, state)

  prove every index, from in source.layout.registers() {
    every nth in 0..from.end_slot - from.first_slot {
      source.has_copy_in(target, state, index, nth)
    }
  } by {
    loads_one(source, saved, target, state, registers, index, nth)
  }
}

proof fn loads_one(
  source: Bank,
  saved: Snapshot,
  target: Layout,
  state: [u64],
  registers: [Register],
  index: Size,
  nth: Size,
) {
  require source.is_saved_as(saved), saved.is_loaded_in(target, state)
  require source.layout.is_compiled_from(registers), target.is_compiled_from(registers)
  require index < registers.size, nth < registers[index].fields.size

  claim source.has_copy_in(target, state, index, nth)

  from = source.layout.registers()[index]
  to = target.registers()[index]
  at = from.first_slot + nth
  twin_at = to.first_slot + nth
  own = source.layout.words()[from.word].slots[at]
  compile_alike(
    own,
    target.words()[to.word].slots[twin_at],
    registers[index],
    registers[index].fields[nth],
  )
  prove saved.registers[index].is_saved_from(source.layout, source.state, from)
  leaves_out_unused(source, from.word, at)
  is_loaded = snapshot.has_saved_state(saved.registers, target, state, to.word, twin_at)
  prove is_loaded
    == any field in saved.registers[index].fields { field.is_in(target, state, to, twin_at) }
  prove if needs_saving(source.layout, source.state, from.word, at) { is_loaded }
  prove every field in saved.registers[index].fields {
    if field.name == own.name { field.is_saved_from(source.layout, source.state, from, at) }
  }
}

proof fn names_or_leaves_blank(
  source: Bank,
  saved: Snapshot,
  target: Layout,
  registers: [Register],
  index: Size,
  nth: Size,
) {
  require source.is_saved_as(saved)
  require source.layout.is_compiled_from(registers), target.is_compiled_from(registers)
  require index < registers.size, nth < registers[index].fields.size

  spec to = target.registers()[index]
  spec slot = target.words()[to.word].slots[to.first_slot + nth]

  claim saved.leaves_blank(target, slot) or saved.names(to, slot)

  from = source.layout.registers()[index]
  at = from.first_slot + nth
  own = source.layout.words()[from.word].slots[at]
  compile_alike(own, slot, registers[index], registers[index].fields[nth])
  prove saved.registers[index].is_saved_from(source.layout, source.state, from)
  leaves_out_unused(source, from.word, at)
  layout.finds_target_and_mask(source.layout, from.word, at)
  prove every state: List<u64> {
    if saved.is_loaded_in(target, state) {
      target.alias_value(slot, state) == source.layout.alias_value(own, source.state)
    }
  } by {
    loads_copy(source, saved, target, state, registers)
    if own.alias is some(alias) {
      // An alias shows the same, since its target and its mask each have the same value.
      copies_value(source, target, state, registers, alias.target)
      copies_value(source, target, state, registers, alias.mask else alias.target)
    }
  }
}

// The same descriptions make the same aliases unlocking, so each was saved if its key was.
proof fn names_unlocking(
  source: Bank,
  saved: Snapshot,
  target: Layout,
  registers: [Register],
  index: Size,
  nth: Size,
) {
  require source.is_saved_as(saved)
  require source.layout.is_compiled_from(registers), target.is_compiled_from(registers)
  require index < registers.size, nth < registers[index].fields.size

  spec to = target.registers()[index]
  spec slot = target.words()[to.word].slots[to.first_slot + nth]

  claim if saved.has_unlocking_target(target, slot) { saved.names(to, slot) }

  from = source.layout.registers()[index]
  at = from.first_slot + nth
  own = source.layout.words()[from.word].slots[at]
  compile_alike(own, slot, registers[index], registers[index].fields[nth])
  unfold saved.has_unlocking_target(target, slot)
  if saved.has_unlocking_target(target, slot) and own.alias is some(alias) {
    unfold target.unlocking_target_spec(slot)
    unfold source.layout.unlocking_target_spec(own)
    layout.finds_target_and_mask(source.layout, from.word, at)
    find_alike(source.layout, target, registers, alias.target)
    have_same_keys(target, source.layout, registers, alias.target)
    saves_path(source, saved, alias.target)
    key = source.layout.find(alias.target) else never
    prove source.layout.unlocking_target_spec(own) == key
    unfold needs_saving(source.layout, source.state, key.word, key.slot)
    unfold needs_saving(source.layout, source.state, from.word, at)
    prove needs_saving(source.layout, source.state, from.word, at)
    prove saved.registers[index].is_saved_from(source.layout, source.state, from)
  }
}

proof fn find_alike(a: Layout, b: Layout, registers: [Register], path: Str) {
  require a.is_compiled_from(registers), b.is_compiled_from(registers), a.find(path) is not none

  claim are_twins(a.slot_named(path), b.slot_named(path))

  id = a.find(path) else never
  from = a.register_at(path)
  index = a.registers().find(from) else never
  to = b.registers()[index]
  nth = id.slot - from.first_slot
  compile_alike(
    a.words()[from.word].slots[id.slot],
    b.words()[to.word].slots[to.first_slot + nth],
    registers[index],
    registers[index].fields[nth],
  )
  layout.finds_named(b, path, to, to.first_slot + nth)
}

proof fn have_same_keys(a: Layout, b: Layout, registers: [Register], path: Str) {
  require a.is_compiled_from(registers), b.is_compiled_from(registers), a.is_key(path)

  claim b.is_key(path)

  prove every index, from in a.registers() {
    every at in from.first_slot..from.end_slot {
      if a.slot_at(from.word, at)?.locked_by == path { b.is_key(path) }
    }
  } by {
    to = b.registers()[index]
    nth = at - from.first_slot
    compile_alike(
      a.words()[from.word].slots[at],
      b.words()[to.word].slots[to.first_slot + nth],
      registers[index],
      registers[index].fields[nth],
    )
  }
}

proof fn copies_value(
  source: Bank,
  target: Layout,
  state: [u64],
  registers: [Register],
  path: Str,
) {
  require source.is_copied_in(target, state), source.layout.shows_own_value_at(path)
  require state.size == target.reset_state().size
  require source.layout.is_compiled_from(registers), target.is_compiled_from(registers)

  claim target.value_at(path, state) == source.layout.value_at(path, source.state)

  id = source.layout.find(path) else never
  from = source.layout.register_at(path)
  index = source.layout.registers().find(from) else never
  to = target.registers()[index]
  nth = id.slot - from.first_slot
  at = to.first_slot + nth
  compile_alike(
    source.layout.words()[from.word].slots[id.slot],
    target.words()[to.word].slots[at],
    registers[index],
    registers[index].fields[nth],
  )
  layout.finds_named(target, path, to, at)
  prove source.has_copy_in(target, state, index, nth)
  unfold source.has_copy_in(target, state, index, nth)
}

proof fn register_fits(
  source: Bank,
  saved: SavedRegister,
  from: Placed,
  target: Layout,
  to: Placed,
  register: Register,
) {
  require from.word < source.layout.words().size, to.word < target.words().size
  require from.is_compiled_from(register, source.layout.words()[from.word].slots)
  require to.is_compiled_from(register, target.words()[to.word].slots)
  require saved.is_saved_from(source.layout, source.state, from)

  claim all_suit(saved.fields, to, target)

  slots = target.words()[to.word].slots
  offset = to.first_slot - from.first_slot
  prove every field in saved.fields {
    every at in from.first_slot..from.end_slot {
      if field.is_saved_from(source.layout, source.state, from, at) {
        target.slot_at(to.word, at + offset) is some(slot) and field.suits(to, slot)
      }
    }
  } by {
    own = source.layout.words()[from.word].slots[at]
    compile_alike(own, slots[at + offset], register, register.fields[at - from.first_slot])
    holds_admitted(source, from.word, at)
  }
}

proof fn compile_alike(a: Slot, b: Slot, register: Register, field: Field) {
  require is_slot_for(a, register, field), is_slot_for(b, register, field)

  claim a.is_twin_of(b) and a.span == b.span and a.reset == b.reset
  claim every value: u64 { a.admits(value) == b.admits(value) }

  have_same_bits(a.span.mask, b.span.mask)
}

proof fn have_same_bits(a: u64, b: u64) {
  claim if every bit in 0..64 { has_bit(a, bit) == has_bit(b, bit) } { a == b } by bits
}
