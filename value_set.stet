// A field's allowed values, in a form that's quick to test.
import ./description { Allowed }

// Most limited fields are narrow, so `small` has a bit for each allowed value below 64. Larger
// values are looked up in `allowed`, whose list is sorted.
pub type ValueSet { small: u64, pub readonly allowed: Allowed }
  claim is_sorted(@allowed)
  claim every value in 0..64 { has_bit(@small, value) == @allowed.permits(u64(value)) }

spec fn is_sorted(allowed: Allowed) -> Bool {
  if allowed is :one_of(values) | :except(values) { values.is_sorted() }
}

pub fn ValueSet.new(take allowed: Allowed) -> ValueSet {
  claim every value: u64 {
    result.allowed.permits(value) == (old allowed).permits(value)
  }

  if edit allowed is :one_of(values) | :except(values) { values.sort() }
  var small = u64(0)
  for value in 0..64 {
    invariant every bit in 0..64 {
      has_bit(small, bit) == (bit < value and allowed.permits(u64(bit)))
    }

    if search(allowed, u64(value)) { small |= u64(1) << value }
  }

  ValueSet { small, allowed }
}

pub fn ValueSet.has(self, value: u64) -> Bool {
  claim result == @allowed.permits(value)

  if value < 64 { (@small >> Int(value)) & 1 == 1 } else { search(@allowed, value) }
}

fn search(allowed: Allowed, value: u64) -> Bool {
  claim if is_sorted(allowed) { result == allowed.permits(value) }

  match allowed {
    :any => true
    :between(low, high) => low <= value <= high
    :one_of(values) => is_listed(values, value)
    :except(values) => not is_listed(values, value)
  }
}

fn is_listed(sorted: [u64], value: u64) -> Bool {
  sorted.get(sorted.partition_point(other => other < value)) == value
}
