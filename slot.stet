// What a layout keeps of one field's description.
import ./description { Access, Alias, Field }
import ./span { Span }
import ./value_set { ValueSet }

// A field at its position in a word. Few fields have a limit or are aliases, so those are kept out
// of line.
pub type Slot {
  pub readonly name: Text,
  pub readonly span: Span,
  pub readonly access: Access,
  pub readonly is_optional: Bool,
  pub readonly reset: u64,
  pub readonly locked_by: Text?,
  pub readonly limit: Box<ValueSet>?,
  pub readonly alias: Box<Alias>?,
}
  claim @span.is_run()
  claim @limit is none or @access is :read_write | :write_once
  claim @alias is none or @access is :read_only or @access.is_rewritable()
  claim @alias is none or @locked_by is none
  claim @admits(@reset)

// Returns none if the field can't hold its reset value.
pub fn Slot.new(field: Field, span: Span) -> Slot? {
  require span.is_run()
  require field.allowed is :any or field.access is :read_write | :write_once
  require field.alias_of is none or field.access is :read_only or field.access.is_rewritable()
  require field.alias_of is none or field.locked_by is none

  claim if result is some(slot) { slot.span == span and slot.is_compiled_from(field) }

  limit = if field.allowed is :any { none } else { some(Box.of(ValueSet.new(field.allowed))) }
  alias = field.alias_of.map(target => Box.of(Alias { target, mask: field.masked_by }))
  if not can_hold(field.access, span, limit, alias, field.reset) { return none }
  Field { name, access, is_optional, reset, locked_by, .. } = field
  Slot { name, span, access, is_optional, reset, locked_by, limit, alias }
}

pub fn Slot.can_hold(self, value: u64) -> Bool {
  claim @admits(value) == (result and (@access is not :constant or value == @reset))

  can_hold(@access, @span, @limit, @alias, value)
}

// An alias's own bits in a guest's state are always zero.
inline fn can_hold(
  access: Access,
  span: Span,
  limit: Box<ValueSet>?,
  alias: Box<Alias>?,
  value: u64,
) -> Bool {
  if access is :reserved { return value == 0 }
  if alias is not none and value != 0 { return false }
  span.fits(value) and (limit?.has(value) else true)
}

// The rest says what a field does, in terms of its description. It's never compiled.

// Whether it has all of a description that matters to the guest's state, apart from its position.
pub spec fn Slot.is_compiled_from(self, field: Field) -> Bool {
  @name == field.name
    and @access == field.access
    and @is_optional == field.is_optional
    and @reset == field.reset
    and @locked_by == field.locked_by
    and @alias?.target == field.alias_of
    and (if @alias is some(alias) { alias.mask == field.masked_by })
    and every value: u64 { @permits(value) == field.allowed.permits(value) }
}

// Whether the field may ever have this value.
pub spec fn Slot.admits(self, value: u64) -> Bool {
  value <= @span.mask >> @span.shift
    and @permits(value)
    and (@access is not :reserved or value == 0)
    and (@access is not :constant or value == @reset)
    and (@alias is none or value == 0)
}

pub spec fn Slot.permits(self, value: u64) -> Bool { @limit?.allowed.permits(value) else true }

pub spec fn Slot.is_host_owned(self) -> Bool {
  @access is :read_only | :constant | :hidden | :reserved
}

pub spec fn Slot.is_hidden(self) -> Bool { @access is :hidden }

// Whether it has the same name, access, lock, target and mask, and unless it's hidden, the same
// position.
pub spec fn Slot.is_twin_of(self, other: Slot) -> Bool {
  @name == other.name
    and @access == other.access
    and @locked_by == other.locked_by
    and @alias == other.alias
    and (@is_hidden() or @span == other.span)
}

pub spec fn Slot.starts_blank(self) -> Bool { @is_hidden() or @reset == 0 }

// Whether a write has a forbidden value for this field. Bytes that it doesn't touch count as they
// are in `bits`.
pub spec fn Slot.forbids(self, bits: u64, touched: u64, data: u64) -> Bool {
  offered = @span.extract((data & touched) | (bits & ~touched))
  (@access is :reserved and data & touched & @span.mask != 0)
    or (@span.mask & touched != 0 and not @permits(offered))
}

// The field's part of `bits`, after a read.
pub spec fn Slot.after_read(self, bits: u64, touched: u64) -> u64 {
  @span.mask & if @access is :clear_on_read { bits & ~touched } else { bits }
}

// The field's part of `bits`, after a write of `data` to the bits that are `open`.
pub spec fn Slot.after_write(self, bits: u64, open: u64, data: u64) -> u64 {
  @span.mask & match @access {
    :read_write | :write_once => (bits & ~open) | (data & open)
    :write_one_to_clear => bits & ~(data & open)
    :write_one_to_set => bits | (data & open)
    :clear_on_read | :read_only | :constant | :hidden | :reserved => bits
  }
}

// The field's part of `spent`, after a write to the bits that are `open`.
pub spec fn Slot.spent_after(self, spent: u64, open: u64) -> u64 {
  @span.mask & if @access is :write_once { spent | open } else { spent }
}

// Whether a write offers the field a forbidden value, or would leave one in it.
pub spec fn Slot.rejects(self, bits: u64, touched: u64, open: u64, data: u64) -> Bool {
  @forbids(bits, touched, data) or not @permits(@after_write(bits, open, data) >> @span.shift)
}

// The bits that belong to any of these fields.
pub spec fn bits_of(slots: [Slot]) -> u64 {
  last = slots.last() else return 0
  bits_of(slots[..slots.size - 1]) | last.span.mask
}

// The same, for those that aren't hidden.
pub spec fn visible_bits_of(slots: [Slot]) -> u64 {
  last = slots.last() else return 0
  visible_bits_of(slots[..slots.size - 1]) | if last.is_hidden() { 0 } else { last.span.mask }
}

pub proof fn one_has_a_bit(slots: [Slot], bits: u64) {
  claim if bits & bits_of(slots) != 0 {
    any slot in slots { bits & slot.span.mask != 0 }
  }

  if slots.size > 0 { one_has_a_bit(slots[..slots.size - 1], bits) }
}
