// What a bank's snapshot has, which moving.stet and copying.stet both argue from. None of this is
// compiled.
part of bank

internal spec fn Bank.is_saved_as(self, saved: Snapshot) -> Bool {
  saved.is_saved_from(@layout, @state)
}

internal spec fn Bank.has_restored(self, saved: Snapshot) -> Bool {
  saved.is_restored_in(@layout, @state)
}

// Whether a snapshot has the value of each field that doesn't hold its reset value, however it's
// marked.
internal spec fn Bank.has_changes_in(self, saved: Snapshot) -> Bool {
  saved.registers.size == @layout.registers().size
    and every index, register in @layout.registers() {
      every at in register.first_slot..register.end_slot {
        @has_change_in(saved.registers[index], register, at)
      }
    }
}

spec fn Bank.has_change_in(self, saved: SavedRegister, register: Placed, at: Int) -> Bool {
  value = held(@layout, @state, register.word, at).value
  @layout.slot_at(register.word, at) is some(slot)
    and (value == slot.reset
      or any field in saved.fields { field.name == slot.name and field.value == value })
}

spec fn Bank.is_saved_or_unused(self, word: Int, at: Int) -> Bool {
  needs_saving(@layout, @state, word, at) or snapshot.is_unused_in(@layout, @state, word, at)
}

internal proof fn holds_admitted(bank: Bank, index: Size, at: Size) {
  require index < bank.layout.words().size, at < bank.layout.words()[index].slots.size

  spec word = bank.layout.words()[index]
  spec slot = word.slots[at]
  spec own = held(bank.layout, bank.state, index, at)

  claim slot.admits(own.value)
  claim own.spent <= if slot.access is :write_once { slot.span.largest() } else { 0 }
  claim slot.span.splits_no_byte(slot.span.place(own.spent))

  spent = bank.cell_at(index).spent
  unfold word.admits_spent(spent)
  unfold held(bank.layout, bank.state, index, at)
  puts_back(slot.span, spent)
  splits_alike(slot.span, spent, spent & slot.span.mask)
  fits_in(slot.span, spent)
  prove if slot.access is not :write_once { spent & slot.span.mask == 0 } by {
    unfold word.masks.give(slot.access, slot.span.mask)
  }
}

// Whatever isn't saved is unused, as a reserved field always is.
proof fn leaves_out_unused(bank: Bank, index: Size, at: Size) {
  require index < bank.layout.words().size, at < bank.layout.words()[index].slots.size

  claim bank.is_saved_or_unused(index, at)

  holds_admitted(bank, index, at)
}

internal proof fn saves_changes(bank: Bank, saved: Snapshot) {
  require bank.is_saved_as(saved)

  claim bank.has_changes_in(saved)

  prove every index, register in bank.layout.registers() {
    every at in register.first_slot..register.end_slot {
      bank.has_change_in(saved.registers[index], register, at)
    }
  } by {
    prove saved.registers[index].is_saved_from(bank.layout, bank.state, register)
    leaves_out_unused(bank, register.word, at)
  }
}

proof fn saves_path(source: Bank, saved: Snapshot, path: Str) {
  require source.is_saved_as(saved), source.layout.find(path) is not none

  claim source.layout.find(path) is some(field)
    and saved.has_path(path) == needs_saving(source.layout, source.state, field.word, field.slot)

  id = source.layout.find(path) else never
  register = source.layout.register_at(path)
  index = source.layout.registers().find(register) else never
  unfold saved.has_path(path)
  prove saved.registers[index].is_saved_from(source.layout, source.state, register)
  prove saved.has_path(path)
    == any field in saved.registers[index].fields { path.cut('.').1 == field.name }
}
