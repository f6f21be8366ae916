// Where a field, or an access, lies in a word of eight bytes.

pub type Shift = Int where 0 <= it < 64

// A run of bits in a word.
pub data Span { shift: Shift, mask: u64 }

pub fn Span.of_bits(shift: Shift, width: Int) -> Span {
  require 1 <= width <= 64 - shift

  claim result.shift == shift
  claim every bit in 0..64 { has_bit(result.mask, bit) == (shift <= bit < shift + width) }

  Span { shift, mask: (u64.max_value() >> (64 - width)) <<% shift }
}

// Returns none unless there's at least one byte, and they all lie in one word.
pub fn Span.of_bytes(address: u64, size: Int) -> Span? {
  claim (result is not none) == (size >= 1 and address % 8 + size <= 8)
  claim if result is some(bytes) { bytes.shift == 8 * (address % 8) }
  claim if result is some(bytes) { is_whole_bytes(bytes.mask) } by bits
  claim if result is some(bytes) {
    every bit in 0..64 {
      has_bit(bytes.mask, bit) == (address % 8 <= bit / 8 < address % 8 + size)
    }
  }

  first = Int(address & 7)
  if 1 <= size <= 8 - first { Span.of_bits(8 * first, 8 * size) } else { none }
}

pub fn Span.extract(self, bits: u64) -> u64 {
  claim every bit in 0..64 {
    has_bit(result, bit) == (has_bit(bits, @shift + bit) and has_bit(@mask, @shift + bit))
  }

  (bits & @mask) >> @shift
}

// Moves a value into position, and drops any of its bits that don't fit.
pub fn Span.place(self, value: u64) -> u64 { (value <<% @shift) & @mask }

pub fn Span.replace(self, bits: u64, value: u64) -> u64 { (bits & ~@mask) | @place(value) }

pub fn Span.width(self) -> Int { @mask.count_ones() }

pub fn Span.largest(self) -> u64 { @mask >> @shift }

// Whether the mask is one run of ones that starts at `shift`, as any field's is.
pub fn Span.is_run(self) -> Bool {
  @largest() <<% @shift == @mask and @mask != 0 and @largest() & (@largest() +% 1) == 0
}

pub fn Span.fits(self, value: u64) -> Bool { value <= @largest() }

// Whether each byte of `bits` has all of the span's bits in that byte, or none of them.
pub fn Span.splits_no_byte(self, bits: u64) -> Bool {
  // These are the span's bits that have another just above them, in the same byte.
  inner = @mask & (@mask >> 1) & 0x7f7f_7f7f_7f7f_7f7f
  (bits ^ (bits >> 1)) & inner == 0
}

pub spec fn is_whole_bytes(bits: u64) -> Bool {
  Span { shift: 0, mask: u64.max_value() }.splits_no_byte(bits)
}

pub proof fn has_all_or_none_of_each_byte(span: Span, bits: u64) {
  require span.is_run()

  claim span.splits_no_byte(bits) == every byte in 0..8 {
    own = span.mask & (u64(0xff) <<% (8 * byte))
    bits & own == 0 or bits & own == own
  } by bits
}

pub proof fn splits_alike(span: Span, a: u64, b: u64) {
  claim if a & span.mask == b & span.mask {
    span.splits_no_byte(a) == span.splits_no_byte(b)
  } by bits
}

pub proof fn adds_whole_bytes(span: Span, bits: u64, added: u64) {
  require span.splits_no_byte(bits), is_whole_bytes(added)

  claim span.splits_no_byte(bits | added) by bits
}

pub proof fn reads_back(span: Span, bits: u64, value: u64) {
  require span.is_run(), span.fits(value)

  claim span.extract(span.place(value)) == value by bits
  claim span.replace(bits, value) & span.mask == span.place(value)
  claim span.place(value) & span.mask == span.place(value)
  claim (span.extract(bits) == 0) == (bits & span.mask == 0) by bits
  claim if bits & span.mask == 0 { (bits | span.place(value)) & span.mask == span.place(value) }
}

pub proof fn fits_in(span: Span, bits: u64) { claim span.fits(span.extract(bits)) by bits }

pub proof fn replaces_only(span: Span, bits: u64, value: u64, other: u64) {
  claim if span.mask & other == 0 { span.replace(bits, value) & other == bits & other }
}

pub proof fn puts_back(span: Span, bits: u64) {
  require span.is_run()

  claim span.place(span.extract(bits)) == bits & span.mask by bits
}

pub proof fn same_run(a: Span, b: Span) {
  require a.is_run(), b.is_run()

  claim if a.shift == b.shift and a.width() == b.width() { a.mask == b.mask } by bits
}
