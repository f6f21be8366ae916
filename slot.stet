// What a layout keeps of one field's description.
import ./description { Access, Field }
import ./span { Span }
import ./value_set { ValueSet }

// A field at its position in a word. Few fields have a limit, so that's kept out of line.
pub type Slot {
  pub readonly name: Text,
  pub readonly span: Span,
  pub readonly access: Access,
  pub readonly reset: u64,
  pub readonly locked_by: Text?,
  pub readonly limit: Box<ValueSet>?,
}

pub fn Slot.new(field: Field, span: Span) -> Slot {
  claim result.access == field.access and result.span == span
  claim every value: u64 { result.permits(value) == field.allowed.permits(value) }

  Slot {
    name: field.name,
    span,
    access: field.access,
    reset: field.reset,
    locked_by: field.locked_by,
    limit: if field.allowed is :any { none } else { Box.of(ValueSet.new(field.allowed)) },
  }
}

pub fn Slot.can_hold(self, value: u64) -> Bool {
  if @access is :reserved { return value == 0 }
  @span.fits(value) and (@limit?.has(value) else true)
}

pub spec fn Slot.permits(self, value: u64) -> Bool { @limit?.allowed.permits(value) else true }

pub spec fn Slot.is_host_owned(self) -> Bool {
  @access is :read_only | :constant | :hidden | :reserved
}

pub spec fn Slot.is_hidden(self) -> Bool { @access is :hidden }

// Whether a write has a forbidden value for this field. Bytes that it doesn't touch count as they
// are in `bits`.
pub spec fn Slot.forbids(self, bits: u64, touched: u64, data: u64) -> Bool {
  offered = @span.extract((data & touched) | (bits & ~touched))
  (@access is :reserved and data & touched & @span.mask != 0)
    or (@span.mask & touched != 0 and not @permits(offered))
}
