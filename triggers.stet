// The fields of one word that have a trigger.
import ./span { Span }

pub data Event { path: Text, bits: u64 }

type Watched { path: Text, span: Span }

inline fn Watched.event(self, bits: u64) -> Event {
  Event { path: @path, bits: @span.extract(bits) }
}

// Few words have more than four. `first_masks` has theirs, padded with zeros, so that finding which
// fields fired doesn't take an unpredictable branch for each.
const usual_count = 4

pub type Triggers { first_masks: [u64; usual_count] = [0; usual_count], fields: List<Watched> = [] }
  claim @fields.size <= 64
  claim every i in @fields.size..usual_count { @first_masks[i] == 0 }

pub fn Triggers.new() -> Triggers { Triggers {} }

pub fn Triggers.add(edit self, take path: Text, span: Span) {
  require @fields.size < 64  // A word has no more fields than bits.

  if @fields.size < usual_count { @first_masks[@fields.size] = span.mask }
  @fields.push(Watched { path, span })
}

// Lists the fields that have any of these bits, in the order that they were added.
pub inline fn Triggers.events(self, bits: u64) -> List<Event> {
  claim never panics
  claim terminates

  var fired = u64(0)
  for i in 0..usual_count {
    invariant is_below(fired, @fields.size)

    fired |= u64(Int(@first_masks[i] & bits != 0)) << i
  }

  for i in usual_count..@fields.size {
    invariant is_below(fired, @fields.size)

    fired |= u64(Int(@fields[i].span.mask & bits != 0)) << i
  }

  // Usually just one fired, and the list's allocation is quicker if its size is a constant.
  if fired.is_power_of_two() { return [@fields[fired.trailing_zeros()].event(bits)] }
  var events = List<Event>()
  events.reserve_exact(fired.count_ones())
  while fired != 0 {
    invariant is_below(fired, @fields.size)
    decreases fired

    events.push(@fields[fired.trailing_zeros()].event(bits))
    fired &= fired - 1
  }

  events
}

spec fn is_below(fired: u64, count: Int) -> Bool { count >= 64 or fired >> max(count, 0) == 0 }
