// Laws about several calls, each stated on a function that makes them. The package's users can't
// import this file.
import bytes
import ./bank { Bank, Fault, Outcome, fits_its_like, moves_intact, reads_alike, writes_alike }
import ./description { Register }
import ./snapshot { Incompatible, Snapshot }

pub type GuestAccess = read(u64, Int) | write(u64, Int, u64)
pub type Answer = accepted(Outcome) | rejected(Fault)

fn answer(access: fn() -> Outcome fails Fault) -> Answer {
  :accepted(access() catch fault { return :rejected(fault) })
}

// If two banks differ only in their hidden fields, an access gets the same value and events from
// both, or the same rejection. Afterward they still differ only in their hidden fields.
pub fn answer_alike(edit first: Bank, edit second: Bank, access: GuestAccess) -> Bool {
  claim if (old first).looks_like(old second) { result and first.looks_like(second) }

  match access {
    :read(address, size) => {
      proof if first.looks_like(second) { reads_alike(first, second, address, size) }
      answer(() => first.read(address, size)) == answer(() => second.read(address, size))
    }
    :write(address, size, value) => {
      proof if first.looks_like(second) { writes_alike(first, second, address, size, value) }
      answer(() => first.write(address, size, value))
        == answer(() => second.write(address, size, value))
    }
  }
}

// A guest that moves to another host finds its registers as it left them, or the move is refused.
pub fn move(source: Bank, edit target: Bank) fails Incompatible {
  claim if succeeds {
    target.has_fields_of(source) and target.adds_nothing_to(source)
  }

  claim if succeeds {
    every address: u64 { target.visible_at(address) == source.visible_at(address) }
  }

  claim if fails { identical(target, old target) }

  // It's never refused if the two hosts have the same descriptions.
  claim every registers: List<Register> {
    if source.layout.is_compiled_from(registers)
        and (old target).layout.is_compiled_from(registers) {
      succeeds
    }
  }

  saved = source.save()
  prove every registers: List<Register> {
    if source.layout.is_compiled_from(registers) and target.layout.is_compiled_from(registers) {
      saved.fits(target.layout)
    }
  } by {
    fits_its_like(source, saved, target.layout, registers)
  }

  received = bytes.try_decode<Snapshot>(bytes.encode(saved))
  prove received == saved
  target.restore(received else panic("a snapshot reads back"))
  proof moves_intact(source, saved, target)
}
