// Laws about several calls, each stated on a function that makes them. The package's users can't
// import this file.
import ./bank { Bank, Fault, Outcome, reads_alike, writes_alike }

pub type GuestAccess = read(u64, Int) | write(u64, Int, u64)
pub type Answer = accepted(Outcome) | rejected(Fault)

fn answer(access: fn() -> Outcome fails Fault) -> Answer {
  :accepted(access() catch fault { return :rejected(fault) })
}

// If two banks differ only in their hidden fields, an access gets the same value and events from
// both, or the same rejection. Afterward they still differ only in their hidden fields.
pub fn answer_alike(edit first: Bank, edit second: Bank, access: GuestAccess) -> Bool {
  claim if (old first).looks_like(old second) { result and first.looks_like(second) }

  match access {
    :read(address, size) => {
      proof if first.looks_like(second) { reads_alike(first, second, address, size) }
      answer(() => first.read(address, size)) == answer(() => second.read(address, size))
    }
    :write(address, size, value) => {
      proof if first.looks_like(second) { writes_alike(first, second, address, size, value) }
      answer(() => first.write(address, size, value))
        == answer(() => second.write(address, size, value))
    }
  }
}
