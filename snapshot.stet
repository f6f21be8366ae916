// The form in which a guest's registers are saved. capture.stet makes a snapshot, and
// comparison.stet checks and restores one.
part capture, comparison, restoring, fitting

import bytes { Bytes }
import ./description { Access, Alias, path_of }
import ./layout { Layout, Placed, shows_alias }
import ./masks { all_if }
import ./slot { Slot }
import ./span { reads_back, same_run }
import ./state { cell_in, cell_of, store_cell }
import ./word { Cell, Word }

// It describes its own registers, so that a host can check it without the layout that saved it.
// It includes the hidden fields, so keep it away from the guest.
pub data Snapshot is Bytes { registers: List<SavedRegister> }

// It has no reserved fields, and no optional ones that are unused, unless a lock depends on them.
pub data SavedRegister { name: Text, address: u64, size: Int, fields: List<SavedField> }

pub data SavedField {
  name: Text,
  bit: Int,
  width: Int,
  access: Access,
  locked_by: Text?,
  value: u64,
  spent: u64,                 // The bits of a write-once field that the guest has written.
  alias: Box<Alias>? = none,  // An alias's `value` is zero, since its target has it.
}
