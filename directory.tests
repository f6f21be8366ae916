test "a directory finds what its map does, on both sides of each edge of its table" {
  first = each(u64(0), 5, 1 << 60)
  numbers = [first + max_nearby, first, first + 2, first + max_nearby - 1]
  var indexes = Map<u64, Size>()
  for index, number in numbers[..each(0..=4)] { indexes[number] = index }
  directory = Directory.new(indexes)
  for number in numbers {
    for near in [number -% 1, number, number + 1] {
      expect directory.find(near) == indexes.get(near)
    }
  }
}
