// Laws about several calls, each stated on a function that makes them. The package's users can't
// import this file.
import bytes
import ./bank { Bank, Fault, Outcome }
import ./bank {
  accepts_alike, fits_its_like, follows_paths, moves_intact, moves_to_its_like, reads_alike,
  reads_in_place, writes_alike, writes_in_place,
}
import ./description { Register, path_of }
import ./layout { finds_described }
import ./snapshot { Snapshot }

pub type GuestAccess = read(u64, Int) | write(u64, Int, u64)
pub type Answer = accepted(Outcome) | rejected(Fault)

// These are failures and not panics, so that a law which claims success rules them out.
pub type Lost = no_such_field | unreadable_snapshot

fn answer(access: fn() -> Outcome fails Fault) -> Answer {
  :accepted(access() catch fault { return :rejected(fault) })
}

// If two banks differ only in their hidden fields, an access gets the same value and events from
// both, or the same rejection. Afterward they still differ only in their hidden fields.
pub fn answer_alike(edit first: Bank, edit second: Bank, access: GuestAccess) -> Bool {
  claim if (old first).looks_like(old second) { result and first.looks_like(second) }

  spec were_alike = first.looks_like(second)
  match access {
    :read(address, size) => {
      a = answer(() => first.read(address, size))
      b = answer(() => second.read(address, size))
      proof if were_alike and a is :accepted(x) and b is :accepted(y) {
        reads_alike(old first, first, x, old second, second, y, address, size)
      }

      a == b
    }
    :write(address, size, value) => {
      proof if were_alike { accepts_alike(first, second, address, size, value) }
      a = answer(() => first.write(address, size, value))
      b = answer(() => second.write(address, size, value))
      proof if were_alike and a is :accepted(x) and b is :accepted(y) {
        writes_alike(old first, first, x, old second, second, y, address, size, value)
      }

      a == b
    }
  }
}

// A guest that moves to another host finds its registers as it left them, or the move is refused.
pub fn move(source: Bank, edit target: Bank) {
  claim if succeeds {
    target.has_fields_of(source) and target.adds_nothing_to(source)
  }

  claim if succeeds {
    every address: u64 { target.visible_at(address) == source.visible_at(address) }
  }

  // A field that was locked is still locked, by the same key, unless it was reserved.
  claim if succeeds {
    every path: Text {
      if source.key_holding(path) is some(key) { target.key_holding(path) == key }
    }
  }

  // A saved write-one-to-set key that no alias could clear has no such alias, if it's still a key.
  claim if succeeds {
    every path: Text {
      if source.saves_one_way(path) and target.layout.is_key(path) {
        not target.layout.can_clear_by_alias(path)
      }
    }
  }

  claim if fails { identical(target, old target) }

  // If the two hosts have the same descriptions, it's never refused, and even the fields that were
  // left out keep their state.
  claim every registers: List<Register> {
    if source.layout.is_compiled_from(registers)
        and (old target).layout.is_compiled_from(registers) {
      succeeds and target.is_copy_of(source)
    }
  }

  saved = source.save()
  prove every registers: List<Register> {
    if source.layout.is_compiled_from(registers) and target.layout.is_compiled_from(registers) {
      saved.fits(target.layout)
    }
  } by {
    fits_its_like(source, saved, target.layout, registers)
  }

  received = bytes.try_decode<Snapshot>(bytes.encode(saved)) else fail Lost.unreadable_snapshot
  target.restore(received)
  proof moves_intact(source, saved, target)

  prove every registers: List<Register> {
    if source.layout.is_compiled_from(registers) and target.layout.is_compiled_from(registers) {
      target.is_copy_of(source)
    }
  } by {
    // The same descriptions give each field that was left out the reset value that it had.
    moves_to_its_like(source, saved, target, registers)
  }
}

// A described field is found by its path. A read of its register shows it where it was described,
// unless it's hidden.
pub fn read_field(edit bank: Bank, registers: [Register], index: Size, at: Size) -> (u64, u64) {
  require index < registers.size, at < registers[index].fields.size

  spec field = registers[index].fields[at]

  claim if (old bank).layout.is_compiled_from(registers) {
    succeeds and every bit in 0..field.width {
      has_bit(result.1, field.bit + bit) == (field.access is not :hidden and has_bit(result.0, bit))
    }
  }

  register = registers[index]
  path = path_of(register.name, register.fields[at].name)
  spec is_described = bank.layout.is_compiled_from(registers)
  proof if is_described { finds_described(bank.layout, registers, index, at, path) }
  id = bank.layout.field(path) else fail Lost.no_such_field
  value = bank.get(id)
  proof if is_described { reads_in_place(bank, id, register, field) }
  (value, bank.read(register.address, register.size).value)
}

// In any bank at all, a described alias has its target's value, less any masked bits. `read_field`
// says that the guest reads the same.
pub fn follows_target(bank: Bank, registers: [Register], index: Size, at: Size) -> Bool {
  require index < registers.size, at < registers[index].fields.size

  spec is_described = bank.layout.is_compiled_from(registers)

  claim if is_described { succeeds and result }

  register = registers[index]
  field = register.fields[at]
  target_path = field.alias_of else return true
  path = path_of(register.name, field.name)
  proof if is_described { finds_described(bank.layout, registers, index, at, path) }
  alias = bank.layout.field(path) else fail Lost.no_such_field
  proof if is_described { follows_paths(bank, alias, register, field) }
  target = bank.layout.field(target_path) else fail Lost.no_such_field
  mask_path = field.masked_by else return bank.get(alias) == bank.get(target)
  mask = bank.layout.field(mask_path) else fail Lost.no_such_field
  bank.get(alias) == bank.get(target) & bank.get(mask)
}

// A write of a register that's accepted gives a plain field the bits at its described position,
// unless the register has an alias, which may write the same value.
pub fn write_field(
  edit bank: Bank,
  registers: [Register],
  index: Size,
  at: Size,
  value: u64,
) -> u64 {
  require index < registers.size, at < registers[index].fields.size

  spec field = registers[index].fields[at]
  spec is_plain = field.access is :read_write
    and field.locked_by is none
    and not (old bank).touches_alias(registers[index].address, registers[index].size)

  claim if (old bank).layout.is_compiled_from(registers) and is_plain and succeeds {
    every bit in 0..64 {
      has_bit(result, bit) == (bit < field.width and has_bit(value, field.bit + bit))
    }
  }

  register = registers[index]
  path = path_of(register.name, register.fields[at].name)
  spec is_described = bank.layout.is_compiled_from(registers)
  proof if is_described { finds_described(bank.layout, registers, index, at, path) }
  id = bank.layout.field(path) else fail Lost.no_such_field
  _ = bank.write(register.address, register.size, value)
  proof if is_described and is_plain { writes_in_place(old bank, bank, id, register, field, value) }
  bank.get(id)
}
