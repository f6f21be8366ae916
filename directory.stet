// Finds a word's index from its number, which is its address divided by 8.

// How many hash functions are tried. Registers mostly come in evenly spaced blocks, and then one
// of the first few gives each word an entry to itself.
const max_tries = 32

const golden_ratio: u64 = 0x9e37_79b9_7f4a_7c15

// An address's number has only 61 bits.
const vacant = Entry { number: u64.max_value(), index: 0 }

type Entry { number: u64, index: Size }

type Hash { factor: u64, shift: Int where 1 <= it < 64 }

inline fn Hash.position(self, number: u64) -> Int { Int((number *% @factor) >> @shift) }

// `entries` is a hash table with one place for each number. A word that finds its place taken is
// only in `all`.
pub type Directory { hash: Hash, entries: List<Entry>, pub readonly all: Map<u64, Size> }
  claim agrees(@entries, @all)

spec fn agrees(entries: [Entry], all: Map<u64, Size>) -> Bool {
  every entry in entries { entry == vacant or all.get(entry.number) == entry.index }
}

pub fn Directory.new(take all: Map<u64, Size>) -> Directory {
  claim identical(result.all, old all)

  // At most a third of the entries are used.
  bit_count = max(u64(3 * all.size).bit_width(), 1)
  hash = best_hash(all.keys(), bit_count)
  var entries = List.filled(1 << bit_count, vacant)
  for number, index in all { entries[hash.position(number)] = Entry { number, index } }
  Directory { hash, entries, all }
}

fn best_hash(numbers: [u64], bit_count: Int) -> Hash {
  var hash = Hash { factor: golden_ratio, shift: 64 - bit_count }
  var best = hash, fewest = Int.max_value()
  for _ in 0..max_tries {
    var is_taken = List.filled(1 << bit_count, false), collisions = 0
    for number in numbers {
      collisions += Int(replace(edit is_taken[hash.position(number)], true))
    }

    if collisions < fewest { (best, fewest) = (hash, collisions) }
    if collisions == 0 { break }
    hash.factor *%= golden_ratio
  }

  best
}

pub inline fn Directory.find(self, address: u64) -> Size? {
  claim result == @all.get(address >> 3)

  number = address >> 3
  if @entries.get(@hash.position(number)) is some(entry) and entry.number == number {
    return entry.index
  }

  try @all.get(number)
}
