import random
import ./tests/samples { sample_large_registers }

test "the large layouts that other tests use take the paths that small ones don't" {
  var rng = random.new(each(u64(0), 1, 2, 3))
  layout = Layout.new(sample_large_registers(edit rng))
  words = layout.words()

  // Many words share a record of spent bits, and there are more records than a search looks at.
  records = words.filter(word => word.masks.write_once != 0).map(word => word.spent_at)
  expect records.any(record => records.count(other => other == record) >= 4)
  expect Set.of(records).size > 16

  expect words.any(word => Set.of(word.slots.filter_map(slot => slot.locked_by)).size > 2)
  expect words.any(word => word.slots.count(slot => slot.limit is not none) > 2)
}
