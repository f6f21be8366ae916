// What a host writes to describe its registers.
import fnv
import splitmix

// How a field responds to the guest.
pub table Access     | is_readable: Bool | is_settable_by_host: Bool {
  read_write         | true              | true
  read_only          | true              | true   // The host's own status, which it may change.
  constant           | true              | false  // It always holds its reset value.
  hidden             | false             | true   // The host's private state, which reads as zero.
  write_one_to_clear | true              | true
  write_one_to_set   | true              | true
  clear_on_read      | true              | true  // It ignores writes.
  write_once         | true              | true  // Each byte takes the guest's first write since a reset.
  reserved           | true              | false  // It's always zero, and a write of anything else is forbidden.
}

// Whether each write can change it again, and so can be combined with writes to its aliases.
pub fn Access.is_rewritable(self) -> Bool {
  self is :read_write | :write_one_to_clear | :write_one_to_set
}

// The values that a field may hold. All others are forbidden. `between` includes both of its ends.
pub type Allowed = any | between(u64, u64) | one_of(List<u64>) | except(List<u64>)

pub spec fn Allowed.permits(self, value: u64) -> Bool {
  match self {
    :any => true
    :between(low, high) => low <= value <= high
    :one_of(values) => values.has(value)
    :except(values) => not values.has(value)
  }
}

// Which of the guest's accesses a field reports to the host, and which of its bits the event has.
// A write doesn't count for bits that are locked, or that are write-once and already written.
pub type Trigger =
  | on_read    // The bits that were read.
  | on_write   // The bits that were written, even if the field doesn't store them.
  | on_access  // Both of those.
  | on_one     // The bits that a one was written to. On a constant, this makes a doorbell.
  | on_change  // The bits that a read or a write changed.

// A run of bits in a register. Bit 0 is the lowest bit of the register's first byte.
pub data Field {
  name: Text,
  bit: Int,
  width: Int = 1,
  access: Access,
  reset: u64 = 0,

  // Only a read_write or write_once field can have a limit, since no other takes a value from the
  // guest.
  allowed: Allowed = :any,

  // The path of a field in any register, such as "control.lock". While that one isn't zero, this
  // one and its aliases ignore the guest's writes.
  locked_by: Text? = none,
  trigger: Trigger? = none,

  // The path of a field in any register, whose value this one shows and writes. An alias has no
  // value, reset value, limit or lock of its own.
  alias_of: Text? = none,

  // For a read_only alias, the path of another field. It then shows only the bits that both have.
  masked_by: Text? = none,

  // Saving leaves it out while it's unused, so that the guest can move to a layout that lacks it.
  // It's unused if it holds its reset value, shows the guest no ones and has no used-up bits. But
  // it's saved while its own lock is set, or if it's an alias that can undo a key that's saved.
  is_optional: Bool = false,
}

// The paths of the fields that an alias gets its value from.
pub data Alias { target: Text, mask: Text? }

// A little-endian register of `size` bytes. Bits that aren't in a field read as zero, and ignore
// writes.
pub data Register { name: Text, address: u64, size: Int, fields: List<Field> }

// The name by which a field is known outside its register.
pub fn path_of(register: Str, field: Str) -> Text { "{register}.{field}" }

// A hash of all that decides which field an id stands for: the order of the registers and fields,
// and their names, places and access.
pub fn fingerprint_of(registers: [Register]) -> u64 {
  var hash = u64(0)
  for Register { name, address, size, fields } in registers {
    mix_in(edit hash, [fnv.hash_64(name), address, u64.wrap(size), u64(fields.size)])
    for field in fields {
      Field { bit, width, access, .. } = field
      mix_in(edit hash, [fnv.hash_64(field.name), u64.wrap(bit), u64.wrap(width), u64(Int(access))])
    }
  }

  hash
}

fn mix_in(edit hash: u64, numbers: [u64; 4]) {
  for number in numbers { hash = splitmix.mix(hash ^ number) }
}
