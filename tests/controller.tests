// A small interrupt controller, which the tests of aliases share.
import guestregs { Access, Bank, Field, Layout, Register }

pub const enable: u64 = 0x00
pub const disable: u64 = 0x04
pub const ack: u64 = 0x08
pub const raw: u64 = 0x10
pub const active: u64 = 0x14
pub const control: u64 = 0x18
pub const poke: u64 = 0x20

pub fn controller_registers() -> List<Register> {
  lines = Field { name: "bits", bit: 0, width: 16, access: :read_only }
  watched = Field { ..lines, trigger: :on_change }
  locked_by: Text? = "control.lock"
  [
    register("enable", enable, [Field { ..watched, access: :write_one_to_set, locked_by }]),
    register("disable", disable, [
      Field { ..watched, access: :write_one_to_clear, alias_of: "enable.bits" },
    ]),
    register("ack", ack, [Field { ..lines, access: :write_one_to_clear }]),
    register("raw", raw, [Field { ..lines, alias_of: "ack.bits" }]),
    register("active", active, [Field { ..lines, alias_of: "ack.bits", masked_by: "enable.bits" }]),
    register("control", control, [
      Field {
        name: "mode",
        bit: 0,
        width: 2,
        access: :read_write,
        allowed: :except([3]),
        locked_by,
      },
      Field { name: "lock", bit: 8, access: :write_one_to_set },
      Field { name: "cause", bit: 16, width: 8, access: :clear_on_read },
    ]),
    register("poke", poke, [
      alias("mode", 4, 2, :write_one_to_set, "control.mode"),
      alias("cause", 12, 8, :write_one_to_set, "control.cause"),
    ]),
  ]
}

pub fn controller() -> Bank { Bank.new(Layout.new(controller_registers())) }

// The controller's registers, with a change to one field.
pub fn controller_with(path: Str, change: fn(edit Field)) -> List<Register> {
  var registers = controller_registers()
  for edit owner in registers {
    for edit field in owner.fields {
      if "{owner.name}.{field.name}" == path { change(edit field) }
    }
  }

  registers
}

pub fn alias(name: Str, bit: Int, width: Int, access: Access, target: Str) -> Field {
  Field { name, bit, width, access, alias_of: target }
}

fn register(name: Str, address: u64, fields: [Field]) -> Register {
  Register { name, address, size: 4, fields }
}
