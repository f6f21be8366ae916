// How an access that touches an alias reaches the values that its fields stand for.
import ./layout { FieldId }
import ./masks { all_if }
import ./span

// A field, and those that it gets its value from. An alias with no mask has its target there, and a
// field that isn't an alias is its own target.
internal data Link { field: FieldId, target: FieldId, mask: FieldId }

// Stores come first, from the lowest position up, then clears, then sets.
internal fn Link.rank(self) -> Int {
  @field.span.shift + match @field.access {
    :write_one_to_clear => 64
    :write_one_to_set => 128
    else => 0
  }
}

// The value that it shows, at its own position.
internal inline fn Link.shown(self, state: [u64]) -> u64 {
  @field.span.place(
    @target.span.extract(state[@target.word]) & @mask.span.extract(state[@mask.word])
  )
}

// What its target's word holds after a write of `data` to the bits that are `open`.
internal fn Link.written(self, bits: u64, open: u64, data: u64) -> u64 {
  claim result == @after_write(bits, open, data)

  proof carries_both(self, open, data)
  ones = @carry(open & data)
  match @field.access {
    :read_write => (bits & ~@carry(open)) | ones
    :write_one_to_clear => bits & ~ones
    :write_one_to_set => bits | ones
    else => bits
  }
}

// Moves the field's part of these bits to its target's position.
internal fn Link.carry(self, bits: u64) -> u64 {
  claim result & ~@target.span.mask == 0
  claim if @target.span.is_run() and @field.span.largest() == @target.span.largest() {
    @target.span.extract(result) == @field.span.extract(bits)
  } by {
    span.reads_back(@target.span, 0, @field.span.extract(bits))
  }

  @target.span.place(@field.span.extract(bits))
}

// What a write to these links would leave in one word, which now holds `bits`.
internal fn preview(links: [Link], word: Size, bits: u64, open: u64, data: u64) -> u64 {
  claim result == after_links(links, word, bits, open, data)

  var after = bits
  for link in links {
    if link.target.word == word { after = link.written(after, open, data) }
  }

  after
}

// The rest says what links do. It's never compiled.

// A field's value, though this has an answer for any state at all.
internal spec fn value_in(field: FieldId, state: [u64]) -> u64 {
  field.span.extract(state.get(field.word) else 0)
}

internal spec fn Link.shown_in(self, state: [u64]) -> u64 {
  @field.span.place(value_in(@target, state) & value_in(@mask, state))
}

internal spec fn shown_in(links: [Link], state: [u64]) -> u64 {
  last = links.last() else return 0
  shown_in(links[..links.size - 1], state) | last.shown_in(state)
}

// Whether it takes a write no later than another does.
internal spec fn Link.precedes(self, other: Link) -> Bool {
  match (@field.access, other.field.access) {
    (:read_write, :read_write) => @field.span.shift <= other.field.span.shift
    (:write_one_to_clear | :write_one_to_set, :read_write) => false
    (:write_one_to_set, :write_one_to_clear) => false
    else => true
  }
}

// The bits of its target that a write can change, which match those of its own that are open.
internal spec fn Link.reach(self, open: u64) -> u64 {
  all_if(@field.access.is_rewritable(), @carry(open))
}

internal spec fn Link.after_write(self, bits: u64, open: u64, data: u64) -> u64 {
  offered = @carry(data)
  taken = match @field.access {
    :write_one_to_clear => bits & ~offered
    :write_one_to_set => bits | offered
    else => offered
  }

  (taken & @reach(open)) | (bits & ~@reach(open))
}

// What a word holds after each link that leads there has taken a write, in turn.
internal spec fn after_links(links: [Link], word: Int, bits: u64, open: u64, data: u64) -> u64 {
  last = links.last() else return bits
  before = after_links(links[..links.size - 1], word, bits, open, data)
  if last.target.word == word { last.after_write(before, open, data) } else { before }
}

// The bits of a word that a write can change through these links.
internal spec fn reach_of(links: [Link], word: Int, open: u64) -> u64 {
  last = links.last() else return 0
  reach_of(links[..links.size - 1], word, open) | all_if(last.target.word == word, last.reach(open))
}

internal proof fn stays_in_reach(links: [Link], word: Int, bits: u64, open: u64, data: u64) {
  claim (after_links(links, word, bits, open, data) ^ bits) & ~reach_of(links, word, open) == 0

  if links.size > 0 {
    stays_in_reach(links[..links.size - 1], word, bits, open, data)
  }
}

internal proof fn reaches_none(links: [Link], word: Int, open: u64, mask: u64) {
  require every link in links { link.target.word != word or link.reach(open) & mask == 0 }

  claim reach_of(links, word, open) & mask == 0

  if links.size > 0 { reaches_none(links[..links.size - 1], word, open, mask) }
}

internal proof fn leaves_unreached(
  links: [Link],
  word: Int,
  bits: u64,
  open: u64,
  data: u64,
  mask: u64,
) {
  require every link in links { link.target.word != word or link.reach(open) & mask == 0 }

  claim after_links(links, word, bits, open, data) & mask == bits & mask

  stays_in_reach(links, word, bits, open, data)
  reaches_none(links, word, open, mask)
}

internal proof fn reaches_no_more(links: [Link], word: Int, touched: u64, locked: u64) {
  claim reach_of(links, word, touched & ~locked) & ~reach_of(links, word, touched) == 0

  if links.last() is some(last) {
    reaches_no_more(links[..links.size - 1], word, touched, locked)
    carries_both(last, touched, ~locked)
  }
}

// What a write leaves in some bits depends only on those bits, and on the links that reach them.
internal proof fn takes_alike(
  links: [Link],
  word: Int,
  a: u64,
  b: u64,
  open_a: u64,
  open_b: u64,
  data: u64,
  mask: u64,
) {
  require a & mask == b & mask
  require every link in links {
    link.target.word != word or link.reach(open_a) & mask == link.reach(open_b) & mask
  }

  claim after_links(links, word, a, open_a, data) & mask
    == after_links(links, word, b, open_b, data) & mask

  if links.last() is some(last) {
    earlier = links[..links.size - 1]
    takes_alike(earlier, word, a, b, open_a, open_b, data, mask)
    if last.target.word == word {
      one_takes_alike(
        last,
        after_links(earlier, word, a, open_a, data),
        after_links(earlier, word, b, open_b, data),
        open_a,
        open_b,
        data,
        mask,
      )
    }
  }
}

internal proof fn one_takes_alike(
  link: Link,
  a: u64,
  b: u64,
  open_a: u64,
  open_b: u64,
  data: u64,
  mask: u64,
) {
  require a & mask == b & mask, link.reach(open_a) & mask == link.reach(open_b) & mask

  claim link.after_write(a, open_a, data) & mask == link.after_write(b, open_b, data) & mask

  offered = link.carry(data)
  blend_alike(a, b, link.reach(open_a), link.reach(open_b), offered, mask)
}

proof fn blend_alike(a: u64, b: u64, reach_a: u64, reach_b: u64, offered: u64, mask: u64) {
  require a & mask == b & mask, reach_a & mask == reach_b & mask

  claim ((a & ~offered & reach_a) | (a & ~reach_a)) & mask
    == ((b & ~offered & reach_b) | (b & ~reach_b)) & mask
  claim (((a | offered) & reach_a) | (a & ~reach_a)) & mask
    == (((b | offered) & reach_b) | (b & ~reach_b)) & mask
  claim ((offered & reach_a) | (a & ~reach_a)) & mask
    == ((offered & reach_b) | (b & ~reach_b)) & mask
}

proof fn carries_both(link: Link, a: u64, b: u64) {
  claim link.carry(a & b) == link.carry(a) & link.carry(b) by bits
}

// If each link shows these bits as `shown` or as zero, the result does too.
internal proof fn shows_just(links: [Link], state: [u64], mask: u64, shown: u64) {
  require every link in links {
    link.shown_in(state) & mask == shown or link.shown_in(state) & mask == 0
  }

  claim shown_in(links, state) & mask == shown or shown_in(links, state) & mask == 0
  claim every link in links {
    if link.shown_in(state) & mask == shown { shown_in(links, state) & mask == shown }
  }

  if links.last() is some(last) {
    earlier = links[..links.size - 1]
    shows_just(earlier, state, mask, shown)
    joins(shown_in(earlier, state), last.shown_in(state), mask, shown)
  }
}

proof fn joins(a: u64, b: u64, mask: u64, shown: u64) {
  require a & mask == shown or a & mask == 0, b & mask == shown or b & mask == 0

  claim (a | b) & mask == all_if(a & mask == shown or b & mask == shown, shown)
}

internal proof fn show_alike(links: [Link], a: [u64], b: [u64]) {
  require every link in links { link.shown_in(a) == link.shown_in(b) }

  claim shown_in(links, a) == shown_in(links, b)

  if links.size > 0 { show_alike(links[..links.size - 1], a, b) }
}
