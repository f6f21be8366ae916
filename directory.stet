// Finds a word's index from its number, which is its address divided by 8.

// Most devices keep all their registers within 64 KiB, and those are found without hashing.
const max_nearby = 8192

const absent = -1

// `nearby[n]` is the index of word `first + n`, or `absent`. `all` has those words too.
pub type Directory { first: u64, nearby: List<Int>, pub readonly all: Map<u64, Size> }
  claim agrees(@first, @nearby, @all)

spec fn agrees(first: u64, nearby: [Int], all: Map<u64, Size>) -> Bool {
  every offset, index in nearby { index == (all.get(first +% u64(offset)) else absent) }
}

pub fn Directory.new(take all: Map<u64, Size>) -> Directory {
  claim identical(result.all, old all)

  first = all.keys().min() else 0
  var size: Size = 0
  for number, _ in all {
    if number - first < max_nearby { size = max(size, Int(number - first) + 1) }
  }

  nearby = List.filled_by(size, offset => Int(all.get(first +% u64(offset)) else absent))
  Directory { first, nearby, all }
}

pub inline fn Directory.find(self, number: u64) -> Size? {
  claim result == @all.get(number)

  // A number below `first` wraps around to an offset that's out of range.
  offset = number -% @first
  if offset < u64(@nearby.size) { Size.of(@nearby[Int(offset)]) } else { try @all.get(number) }
}
