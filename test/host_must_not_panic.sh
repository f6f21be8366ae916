#!/bin/sh
# A host that adds this package can prove its trap handler under `must not panic`.
#
# That takes a project of its own, since inside this one the line would apply to the package too.
# It stops working if a type's claim comes to rest on a `proved require`.
set -eu

package=$PWD
scratch=$(mktemp -d)
trap 'rm -rf "$scratch"' EXIT
cd "$scratch"
stet new host tool empty
cd host
stet add "$package" vm/guestregs

cat > src/trap.stet <<'END'
must not panic

import vm/guestregs { Bank, FieldId }

pub fn handle(edit bank: Bank, mode: FieldId, address: u64, size: Int, written: u64?) -> u64? {
  if not bank.layout.has(mode) { return none }
  outcome = (match written {
    some(value) => bank.write(address, size, value)
    none => bank.read(address, size)
  }) catch _ { return none }

  if outcome.triggered(mode) { return bank.get(mode) }
  if outcome.has_events() { return bank.events(outcome).first()?.bits }
  outcome.value
}
END

cat > src/main.stet <<'END'
import vm/guestregs { Bank, Field, Layout, Register }
import ./trap

fn main() -> u8 {
  fields: List<Field> = [Field { name: "mode", bit: 0, width: 8, access: :read_write }]
  var bank = Bank.new(Layout.new([Register { name: "control", address: 0, size: 1, fields }]))
  mode = bank.layout.field("control.mode") else return 1
  count = Env.args().size
  u8.wrap(trap.handle(edit bank, mode, u64(count), count, u64.of(count - 1)) else 0)
}
END

stet prove --thorough
