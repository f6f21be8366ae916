// A guest's state is a list of numbers. It starts with each word's bits, and the rest say which
// write-once bits have been written. Those are sparse, so words share a number wherever their
// write-once fields don't overlap, and that nearly halves the state.
import ./word { Cell, Word, have_same_fields }

// How many of the latest numbers are searched for room, which keeps the search's time linear.
const search_depth = 16

// Gives each word a place for its spent bits, and returns the state that a guest starts with.
pub fn lay_out(edit words: [Word]) -> List<u64> {
  claim has_room(words, result.size) and shares_no_bits(words)
  claim have_same_fields(words, old words)
  claim every index, word in words { identical(word.locks, (old words)[index].locks) }

  var taken = List<u64>()
  for index in 0..words.size {
    invariant every i in 0..index {
      word = words[i]
      if word.masks.write_once == 0 {
        word.spent_at == i
      } else {
        words.size <= word.spent_at < words.size + taken.size
          and lies_in(word.masks.write_once, taken[word.spent_at - words.size])
      }
    }

    invariant every i in 0..index {
      every j in 0..i { are_apart(words[i], words[j]) }
    }

    // A word with no write-once field refers to its own bits, which a write has to load anyway.
    mask = words[index].masks.write_once
    at = if mask == 0 { index } else { words.size + take_room(edit taken, mask) }
    words[index].place_spent_bits(at)
  }

  var state = words.map(word => word.reset)
  state.grow_by(taken.size, 0)
  state
}

// Returns the index of a number that had none of these bits, and now has them all.
fn take_room(edit taken: List<u64>, mask: u64) -> Size {
  claim result < taken.size and taken.size >= old taken.size and lies_in(mask, taken[result])
  claim every index, bits in old taken {
    every other: u64 {
      if lies_in(other, bits) {
        lies_in(other, taken[index]) and (index != result or other & mask == 0)
      }
    }
  }

  for index in max(taken.size - search_depth, 0)..taken.size {
    if taken[index] & mask == 0 {
      taken[index] |= mask
      return index
    }
  }

  taken.push(mask)
  taken.size - 1
}

spec fn lies_in(mask: u64, bits: u64) -> Bool {
  opaque

  mask & ~bits == 0
}

// Whether a state of this size has each word's bits, and apart from those, its spent bits.
pub spec fn has_room(words: [Word], size: Int) -> Bool {
  words.size <= size and every word in words {
    word.spent_at < size and (word.masks.write_once == 0 or word.spent_at >= words.size)
  }
}

pub spec fn shares_no_bits(words: [Word]) -> Bool {
  every i in 0..words.size {
    every j in 0..i { are_apart(words[i], words[j]) }
  }
}

spec fn are_apart(a: Word, b: Word) -> Bool {
  a.spent_at != b.spent_at or a.masks.write_once & b.masks.write_once == 0
}

pub inline fn cell_of(state: [u64], words: [Word], index: Size) -> Cell {
  word = words[index]
  Cell { bits: state[index], spent: state[word.spent_at] & word.masks.write_once }
}
