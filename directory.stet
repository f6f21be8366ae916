// Finds a word's index from its number, which is its address divided by 8.

// Most devices keep all their registers within 64 KiB, and those are found without hashing.
const max_nearby = 8192

const absent = -1

// `nearby[n]` is the index of word `first + n`, or `absent`. `all` has those words too.
pub type Directory { first: u64, nearby: List<Int>, all: Map<u64, Size> }

pub fn Directory.new(take all: Map<u64, Size>) -> Directory {
  first = all.keys().min() else 0
  var nearby = List<Int>()
  for number, index in all {
    if number - first >= max_nearby { continue }
    offset = Int(number - first)
    if offset >= nearby.size { nearby.grow_to(offset + 1, absent) }
    nearby[offset] = index
  }

  Directory { first, nearby, all }
}

pub inline fn Directory.find(self, number: u64) -> Size? {
  // A number below `first` wraps around to an offset that's out of range.
  offset = number -% @first
  if offset < u64(@nearby.size) { Size.of(@nearby[Int(offset)]) } else { try @all.get(number) }
}
