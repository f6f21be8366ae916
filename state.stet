// A guest's state is a list of numbers. It starts with each word's bits, and the rest say which
// write-once bits have been written. Those are sparse, so words share a number wherever their
// write-once fields don't overlap, and that nearly halves the state.
import ./word { Cell, Word }

// How many of the latest numbers are searched for room, which keeps the search's time linear.
const search_depth = 16

// Gives each word a place for its spent bits, and returns the state that a guest starts with.
pub fn lay_out(edit words: [Word]) -> List<u64> {
  var taken = List<u64>()
  for index in 0..words.size {
    mask = words[index].write_once
    if mask != 0 {
      words[index].place_spent_bits(words.size + take_room(edit taken, mask))
    }
  }

  var state = words.map(word => word.reset)
  state.grow_by(taken.size, 0)
  state
}

// Returns the index of a number that had none of these bits, and now has them all.
fn take_room(edit taken: List<u64>, mask: u64) -> Size {
  for index in max(taken.size - search_depth, 0)..taken.size {
    if taken[index] & mask == 0 {
      taken[index] |= mask
      return index
    }
  }

  taken.push(mask)
  taken.size - 1
}

pub inline fn cell_of(state: [u64], words: [Word], index: Size) -> Cell {
  word = words[index]
  Cell { bits: state[index], spent: state[word.spent_at] & word.write_once }
}
