// A field's allowed values, in a form that's quick to test.
import hint
import ./description { Allowed }

// Most limited fields are narrow, so `small` has a bit for each allowed value below 64. Larger
// values are looked up in `allowed`, whose list is sorted.
pub type ValueSet { small: u64, allowed: Allowed }

pub fn ValueSet.new(take allowed: Allowed) -> ValueSet {
  if edit allowed is :one_of(values) | :except(values) { values.sort() }
  var small = u64(0)
  for value in 0..64 {
    if search(allowed, u64(value)) { small |= u64(1) << value }
  }

  ValueSet { small, allowed }
}

pub fn ValueSet.has(self, value: u64) -> Bool {
  if value < 64 { (@small >> Int(value)) & 1 == 1 } else { search(@allowed, value) }
}

fn search(allowed: Allowed, value: u64) -> Bool {
  hint.no_inline()  // A copy of this in each write would crowd out the usual path.
  match allowed {
    :any => true
    :between(low, high) => low <= value <= high
    :one_of(values) => is_listed(values, value)
    :except(values) => not is_listed(values, value)
  }
}

fn is_listed(sorted: [u64], value: u64) -> Bool {
  sorted.get(sorted.partition_point(other => other < value)) == value
}
