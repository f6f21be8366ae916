// Gives a virtual machine's control registers their read-only, write-to-clear and locking behavior.
//
// Describe each Register and its Fields, and compile them into a Layout. Then give each guest a
// Bank, and pass its trapped accesses to `read` and `write`.

pub module

import ./bank
import ./description
import ./layout
import ./snapshot
import ./triggers

pub type Access = description.Access
pub type Allowed = description.Allowed
pub type Trigger = description.Trigger
pub type Field = description.Field
pub type Register = description.Register

pub type Layout = layout.Layout
pub type FieldId = layout.FieldId
pub type InvalidLayout = layout.InvalidLayout
pub type Flaw = layout.Flaw

pub type Bank = bank.Bank
pub type Outcome = bank.Outcome
pub type Event = triggers.Event
pub type Fault = bank.Fault
pub type InvalidValue = bank.InvalidValue

pub type Snapshot = snapshot.Snapshot
pub type SavedRegister = snapshot.SavedRegister
pub type SavedField = snapshot.SavedField
pub type Alias = description.Alias
pub type Mismatch = snapshot.Mismatch
pub type Difference = snapshot.Difference
pub type Incompatible = snapshot.Incompatible
