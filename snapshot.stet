// A guest's saved registers, and the check that another host's layout can take them.
import bytes { Bytes }
import ./description { Access, path_of }
import ./layout { Layout }
import ./word { Cell }

// It describes its own registers, so that a host can check it without the layout that saved it.
// It includes the hidden fields, so keep it away from the guest.
pub data Snapshot is Bytes { registers: List<SavedRegister> }

// Reserved fields are left out. They hold nothing, and a later layout may put them to use.
pub data SavedRegister { name: Text, address: u64, size: Int, fields: List<SavedField> }

pub data SavedField {
  name: Text,
  bit: Int,
  width: Int,
  access: Access,
  locked_by: Text?,
  value: u64,
  spent: u64,  // The bits of a write-once field that the guest has written.
}

pub table Difference | explanation: Str {
  missing            | "isn't in this layout"
  moved              | "has another position or size in this layout"
  other_access       | "has another kind of access in this layout"
  other_lock         | "is locked differently in this layout"
  other_constant     | "is another constant in this layout"
  bad_value          | "can't hold its saved value in this layout"
  new_bits           | "wasn't saved, and would show the guest bits that weren't set before"
  damaged            | "is saved twice, or in a state that it can't have been in"
}

// `name` is a register's name, or a field's path.
pub data Mismatch { name: Text, difference: Difference }

Mismatch is Shown {
  fn text(self) -> Text { "{@name} {@difference.explanation}" }
}

pub data Incompatible { mismatches: List<Mismatch> }

Incompatible is Shown {
  fn text(self) -> Text { @mismatches.map(mismatch => "{mismatch}").join("; ") }
}

// Lists every reason why a layout can't take this state. If there's none, it can be restored.
pub fn Snapshot.mismatches(self, layout: Layout) -> List<Mismatch> {
  var found = List<Mismatch>(), seen = Set<Text>()
  for register in @registers {
    note(register.name, register.difference_in(layout), edit seen, edit found)
    for field in register.fields {
      path = path_of(register.name, field.name)
      note(path, field.difference_in(layout, path), edit seen, edit found)
    }
  }

  for word in layout.words() {
    for slot in word.slots {
      if not seen.has(slot.path) and slot.field.access.is_readable and slot.field.reset != 0 {
        found.push(Mismatch { name: slot.path, difference: :new_bits })
      }
    }
  }

  found
}

fn note(name: Str, difference: Difference?, edit seen: Set<Text>, edit found: List<Mismatch>) {
  if not seen.add(name) {
    found.push(Mismatch { name, difference: :damaged })
  } else if difference is some(reason) {
    found.push(Mismatch { name, difference: reason })
  }
}

fn SavedRegister.difference_in(self, layout: Layout) -> Difference? {
  register = layout.registers().get(@name) else return :missing
  if register.address != @address or register.size != @size { :moved } else { none }
}

fn SavedField.difference_in(self, layout: Layout, path: Str) -> Difference? {
  id = layout.field(path) else return :missing
  slot = layout.slot(id)
  field = slot.field
  if field.access != @access { return :other_access }

  // The guest can't tell where a hidden field is, so that only has to have room for its value.
  if @access.is_readable and (field.bit != @bit or field.width != @width) { return :moved }
  if field.locked_by != @locked_by { return :other_lock }
  if @access is :constant and @value != field.reset { return :other_constant }
  if not slot.can_hold(@value) { return :bad_value }
  if @spent != 0 and not (@access is :write_once and slot.span.fits(@spent)) { return :damaged }
  none
}

internal fn capture(layout: Layout, cells: [Cell]) -> Snapshot {
  var registers = List<SavedRegister>()
  for name, register in layout.registers() {
    var fields = List<SavedField>()
    for field in register.fields {
      if field.access is :reserved { continue }
      id = layout.field(path_of(name, field.name)) else panic("a layout has all of its fields")
      fields.push(SavedField {
        name: field.name,
        bit: field.bit,
        width: field.width,
        access: field.access,
        locked_by: field.locked_by,
        value: id.span.extract(cells[id.word].bits),
        spent: id.span.extract(cells[id.word].spent),
      })
    }

    registers.push(SavedRegister { name, address: register.address, size: register.size, fields })
  }

  Snapshot { registers }
}

// Fields that weren't saved get their reset values.
internal fn Snapshot.cells_for(self, layout: Layout) -> List<Cell> fails Incompatible {
  mismatches = @mismatches(layout)
  if not mismatches.is_empty() { fail Incompatible { mismatches } }
  var cells = layout.words().map(word => word.reset_cell())
  for register in @registers {
    for field in register.fields {
      id = layout.field(path_of(register.name, field.name))
        else panic("a missing field is a mismatch")
      edit cell = cells[id.word]
      cell.bits = id.span.replace(cell.bits, field.value)
      cell.spent = id.span.replace(cell.spent, field.spent)
    }
  }

  cells
}
