import guestregs { Bank, Field, FieldId, Layout, Register }

// A bank whose only register, "r", has `size` bytes at address 0.
pub fn bank_of(fields: [Field], size: Int = 8) -> Bank {
  Bank.new(Layout.new([Register { name: "r", address: 0, size, fields }]))
}

pub fn id(bank: Bank, path: Str) -> FieldId {
  bank.layout.field(path) else panic("there's no field {path}")
}
