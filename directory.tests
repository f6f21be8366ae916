import random
import ./tests/samples { sample_large_registers, words_of }

fn directory_of(numbers: [u64]) -> Directory {
  var indexes = Map<u64, Size>()
  for number in numbers { _ = indexes.get_or_insert(number, indexes.size) }
  Directory.new(indexes)
}

fn Directory.overflow(self) -> Int { @all.size - @entries.count(entry => entry != vacant) }

fn expect_to_find(directory: Directory, numbers: [u64]) {
  for number in numbers {
    for address in [8 * number -% 1, 8 * number, 8 * number + 7, 8 * number +% 8] {
      expect directory.find(address) == directory.all.get(address / 8)
    }
  }
}

test "a directory finds what its map does, at both ends of the address space" {
  first = each(u64(0), 5, 1 << 60, (1 << 61) - 8193)
  numbers = [first + 8192, first, first + 2, first + 8191]
  expect_to_find(directory_of(numbers[..each(0..=4)]), numbers)
}

test "blocks of registers that lie far apart all get entries" {
  stride = each(u64(1), 2, 512)
  numbers = [u64(0x200), 0x800_0000, 0x1fdc_0000, 1 << 44].flat_map(first => {
    List.filled_by(100, i => first + stride * u64(i))
  })

  directory = directory_of(numbers)
  expect directory.overflow() == 0
  expect_to_find(directory, numbers)
}

test "scattered registers are found, though some get no entry" {
  var rng = random.new(1)
  numbers = List.filled_by(300, _ => rng.next() >> 3)
  directory = directory_of(numbers)
  expect directory.overflow() > 0
  expect_to_find(directory, numbers)
}

test "the large layouts that other tests use have words that get no entry" {
  var rng = random.new(each(u64(0), 1, 2, 3))
  numbers = words_of(sample_large_registers(edit rng)).map(address => address / 8)
  expect directory_of(numbers).overflow() > 0
}
