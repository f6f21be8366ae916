// How an access that touches an alias reaches the values that its fields stand for.
import ./layout { FieldId }

// A field, and those that it gets its value from. An alias with no mask has its target there, and a
// field that isn't an alias is its own target.
internal data Link { field: FieldId, target: FieldId, mask: FieldId }

// Stores come first, from the lowest position up, then clears, then sets.
internal fn Link.rank(self) -> Int {
  @field.span.shift + match @field.access {
    :write_one_to_clear => 64
    :write_one_to_set => 128
    else => 0
  }
}

// The value that it shows, at its own position.
fn Link.shown(self, state: [u64]) -> u64 {
  @field.span.place(
    @target.span.extract(state[@target.word]) & @mask.span.extract(state[@mask.word])
  )
}

internal fn shown_by(links: [Link], state: [u64]) -> u64 {
  var bits = u64(0)
  for link in links { bits |= link.shown(state) }
  bits
}

// What its target's word holds after a write of `data` to the bits that are `open`.
internal fn Link.written(self, bits: u64, open: u64, data: u64) -> u64 {
  ones = @carry(open & data)
  match @field.access {
    :read_write => (bits & ~@carry(open)) | ones
    :write_one_to_clear => bits & ~ones
    :write_one_to_set => bits | ones
    else => bits
  }
}

// Moves the field's part of these bits to its target's position.
internal fn Link.carry(self, bits: u64) -> u64 { @target.span.place(@field.span.extract(bits)) }

// What `store` would leave in one word, which now holds `bits`.
internal fn preview(links: [Link], word: Size, bits: u64, open: u64, data: u64) -> u64 {
  var after = bits
  for link in links {
    if link.target.word == word { after = link.written(after, open, data) }
  }

  after
}

internal fn store(links: [Link], edit state: [u64], open: u64, data: u64) {
  for link in links {
    state[link.target.word] = link.written(state[link.target.word], open, data)
  }
}
