// What the tests of snapshots and moves share.
import bytes
import codec
import guestregs { Bank, Difference, Incompatible, Mismatch, Snapshot }

fn decoded(encoded: [u8]) -> Snapshot {
  bytes.try_decode<Snapshot>(encoded) else panic("it should read back")
}

pub fn from_hex(hex: Str) -> Snapshot { decoded(codec.from_hex(hex) else panic("it's hex")) }

// A bank's snapshot as another host receives it, after it's been encoded and decoded.
pub fn sent(source: Bank) -> Snapshot { decoded(bytes.encode(source.save())) }

pub fn moved(source: Bank, take target: Bank) -> Bank {
  target.restore(sent(source))
  target
}

// Reads 4 bytes of a copy, so that nothing is cleared.
pub fn read(take bank: Bank, address: u64) -> u64 { bank.read(address, 4).value }

// Expects a restore to fail for just these names, in this order, and each with this difference. The
// bank then has to save the same as it did before, and read the same in each register.
pub fn expect_refusal(saved: Snapshot, target: Bank, names: [Str], difference: Difference) {
  var after = copy target
  expect after.restore(saved) fails Incompatible(e)
    and e.mismatches == names.map(name => Mismatch { name, difference })
  expect after.save() == target.save()
  expect read_all(after) == read_all(target)
}

fn read_all(take bank: Bank) -> List<u64> {
  bank.save().registers.map(register => bank.read(register.address, register.size).value)
}
