// A guest's saved registers, and the check that another host's layout can take them.
import bytes { Bytes }
import ./description { Access, path_of }
import ./layout { Layout, Placed }
import ./slot { Slot }
import ./state { cell_of }

// It describes its own registers, so that a host can check it without the layout that saved it.
// It includes the hidden fields, so keep it away from the guest.
pub data Snapshot is Bytes { registers: List<SavedRegister> }

// Reserved fields are left out. They hold nothing, and a later layout may put them to use.
pub data SavedRegister { name: Text, address: u64, size: Int, fields: List<SavedField> }

pub data SavedField {
  name: Text,
  bit: Int,
  width: Int,
  access: Access,
  locked_by: Text?,
  value: u64,
  spent: u64,  // The bits of a write-once field that the guest has written.
}

pub table Difference | explanation: Str {
  missing            | "isn't in this layout"
  moved              | "has another position or size in this layout"
  other_access       | "has another kind of access in this layout"
  other_lock         | "is locked differently in this layout"
  other_constant     | "is another constant in this layout"
  bad_value          | "can't hold its saved value in this layout"
  new_bits           | "wasn't saved, and would show the guest bits that weren't set before"
  damaged            | "is saved twice, or in a state that it can't have been in"
}

// `name` is a register's name, or a field's path.
pub data Mismatch { name: Text, difference: Difference }

Mismatch is Shown {
  fn text(self) -> Text { "{@name} {@difference.explanation}" }
}

pub data Incompatible { mismatches: List<Mismatch> }

Incompatible is Shown {
  fn text(self) -> Text { @mismatches.map(mismatch => "{mismatch}").join("; ") }
}

// Lists every reason why a layout can't take this state. If there's none, it can be restored.
pub fn Snapshot.mismatches(self, layout: Layout) -> List<Mismatch> {
  @compare(layout, (_, _, _) => {})
}

// Fields that weren't saved get their reset values.
internal fn Snapshot.state_for(self, layout: Layout) -> List<u64> fails Incompatible {
  var state = copy layout.reset_state()
  mismatches = @compare(layout, (word, slot, field) => {
    state[word] = slot.span.replace(state[word], field.value)
    state[layout.words()[word].spent_at] |= slot.span.place(field.spent)
  })

  if not mismatches.is_empty() { fail Incompatible { mismatches } }
  state
}

// What a comparison has met so far. A name that the layout knows is ticked off by its position, so
// that a snapshot which matches needs no paths to be built or hashed.
type Findings {
  mismatches: List<Mismatch> = [],
  seen_registers: List<Bool>,
  seen_bits: List<u64>,  // The fields that were seen in each word.
  unknown_names: Set<Text> = Set(),
}

// Returns whether it's the first time that the field was seen.
fn Findings.tick_off(edit self, word: Size, mask: u64) -> Bool {
  replace(edit @seen_bits[word], @seen_bits[word] | mask) & mask == 0
}

fn Findings.add(edit self, take name: Text, difference: Difference) {
  @mismatches.push(Mismatch { name, difference })
}

// A damaged register's name may even be a field's path, and then it counts as that field too.
fn Findings.add_missing(edit self, name: Str, layout: Layout) {
  is_new = match layout.field(name) {
    some(field) => @tick_off(field.word, field.span.mask)
    none => @unknown_names.add(name)
  }

  @add(name, if is_new { :missing } else { :damaged })
}

// Lists the mismatches, and passes `accept` each field that isn't one, with its word and slot.
// Hosts mostly describe things in the same order, so each search starts after the last one's
// result.
fn Snapshot.compare(self, layout: Layout, accept: fn(Size, Slot, SavedField)) -> List<Mismatch> {
  var findings = Findings {
    seen_registers: List.filled(layout.registers().size, false),
    seen_bits: List.filled(layout.words().size, u64(0)),
  }

  var next: Size = 0
  for saved in @registers {
    index = layout.find_register(saved.name, next) else {
      findings.add_missing(saved.name, layout)
      for field in saved.fields {
        findings.add_missing(path_of(saved.name, field.name), layout)
      }

      continue
    }

    next = index + 1
    register = layout.registers()[index]
    if replace(edit findings.seen_registers[index], true) {
      findings.add(saved.name, :damaged)
    } else if register.address != saved.address or register.size != saved.size {
      findings.add(saved.name, :moved)
    }

    findings.compare_fields(saved.fields, register, layout, accept)
  }

  findings.add_new_bits(layout)
  findings.mismatches
}

fn Findings.compare_fields(
  edit self,
  fields: [SavedField],
  register: Placed,
  layout: Layout,
  accept: fn(Size, Slot, SavedField),
) {
  slots = layout.slots_of(register)
  var next: Size = 0
  for field in fields {
    index = find_slot(slots, field.name, next) else {
      @add_missing(path_of(register.name, field.name), layout)
      continue
    }

    next = index + 1
    slot = slots[index]
    is_new = @tick_off(register.word, slot.span.mask)
    match if is_new { field.difference_from(register, slot) } else { some(Difference.damaged) } {
      some(difference) => @add(path_of(register.name, field.name), difference)
      none => accept(register.word, slot, field)
    }
  }
}

inline fn find_slot(slots: [Slot], name: Str, guess: Size) -> Size? {
  for index in guess..slots.size {
    if slots[index].name == name { return index }
  }

  slots[..guess].find_where(slot => slot.name == name)
}

inline fn SavedField.difference_from(self, register: Placed, slot: Slot) -> Difference? {
  if slot.access != @access { return :other_access }

  // The guest can't tell where a hidden field is, so that only has to have room for its value.
  if (register.bit_of(slot) != @bit or slot.span.width() != @width) and @access.is_readable {
    return :moved
  }

  if slot.locked_by != @locked_by { return :other_lock }
  if (@access is :constant) & (@value != slot.reset) { return :other_constant }
  if not slot.can_hold(@value) { return :bad_value }
  spendable = if @access is :write_once { slot.span.largest() } else { 0 }
  if @spent > spendable { :damaged } else { none }
}

// Adds the fields that weren't saved and don't read as zero, a word at a time.
fn Findings.add_new_bits(edit self, layout: Layout) {
  var unsaved = List<(Size, Text)>()
  for register in layout.registers() {
    new_bits = layout.words()[register.word].visible_reset() & ~@seen_bits[register.word]
    if new_bits == 0 { continue }
    for slot in layout.slots_of(register) {
      if slot.span.mask & new_bits != 0 {
        unsaved.push((register.word, path_of(register.name, slot.name)))
      }
    }
  }

  unsaved.sort_by_int(((word, _)) => word)
  for (_, path) in take unsaved { @add(path, :new_bits) }
}

internal fn capture(layout: Layout, state: [u64]) -> Snapshot {
  registers = layout.registers().map(register => {
    slots = layout.slots_of(register)
    cell = cell_of(state, layout.words(), register.word)
    var fields = List<SavedField>()
    fields.reserve_exact(slots.size)
    for slot in slots {
      if slot.access is :reserved { continue }
      fields.push(SavedField {
        name: slot.name,
        bit: register.bit_of(slot),
        width: slot.span.width(),
        access: slot.access,
        locked_by: slot.locked_by,
        value: slot.span.extract(cell.bits),
        spent: slot.span.extract(cell.spent),
      })
    }

    SavedRegister { name: register.name, address: register.address, size: register.size, fields }
  })

  Snapshot { registers }
}
