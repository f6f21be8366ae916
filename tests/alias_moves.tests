import guestregs { Bank, Difference, Field, Layout, Register, Snapshot }
import ./controller {
  ack, active, alias, controller, controller_registers, controller_with, enable,
}
import ./helpers { bank_of, id }
import ./move_helpers { expect_refusal, from_hex, moved, read, sent }

// The version before aliases saved these, from just the registers enable, ack and control.
const fresh_hex =
  "81a3d2a3043905df303c63fcfa0046656e61626c65a1079627df30fa82949161bdcddb98fb0044626974730000"
    + "4c636f6e74726f6c2e6c6f636bc0b6821004084361636ba1079627df30fa82949161bdcddb98fb004462697473"
    + "0000e0c087041004181847636f6e74726f6ca3079627df30fa82949161bdcddb98fb00446d6f646500004c636f"
    + "6e74726f6c2e6c6f636bc021520200446c6f636b0800e0c0b68201004563617573651000e0c0996d0804"

// The host had set ack.bits to 6.
const pending_hex =
  "81a3d2a3043905df303c63fcfa0046656e61626c65a1079627df30fa82949161bdcddb98fb0044626974730000"
    + "4c636f6e74726f6c2e6c6f636bc0b6821004084361636ba1079627df30fa82949161bdcddb98fb004462697473"
    + "0006e0c087041004181847636f6e74726f6ca3079627df30fa82949161bdcddb98fb00446d6f646500004c636f"
    + "6e74726f6c2e6c6f636bc021520200446c6f636b0800e0c0b68201004563617573651000e0c0996d0804"

fn busy_controller(registers: [Register]) -> Snapshot {
  var bank = Bank.new(Layout.new(registers))
  bank.set(id(bank, "ack.bits"), 6)
  _ = bank.write(enable, 4, 3)
  sent(bank)
}

// A receiving bank with state of its own, which a refused move mustn't disturb.
fn receiver(registers: [Register]) -> Bank {
  var bank = Bank.new(Layout.new(registers))
  _ = bank.write(enable, 4, 8)
  bank
}

test "an alias shows the same after a move, and still follows its target" {
  var bank = controller()
  bank.restore(busy_controller(controller_registers()))
  expect bank.read(active, 4).value == 2
  _ = bank.write(ack, 4, 2)
  expect bank.read(active, 4).value == 0
}

test "an alias keeps its target and mask, and no field becomes one or stops being one" {
  (name, changed) = each(
    ("active.bits", controller_with("active.bits", (edit f) => f.masked_by = none)),
    ("active.bits", controller_with("active.bits", (edit f) => f.masked_by = "ack.bits")),
    ("raw.bits", controller_with("raw.bits", (edit f) => f.alias_of = "enable.bits")),
    ("raw.bits", controller_with("raw.bits", (edit f) => f.alias_of = none)),
  )

  expect_refusal(busy_controller(controller_registers()), receiver(changed), [name], :other_alias)
  expect_refusal(busy_controller(changed), receiver(controller_registers()), [name], :other_alias)
}

test "an alias keeps its name, place and access" {
  (changed, difference) = each(
    (controller_with("poke.cause", (edit f) => f.name = "why"), Difference.missing),
    (controller_with("poke.cause", (edit f) => f.bit = 13), Difference.moved),
    (controller_with("poke.cause", (edit f) => f.access = :read_write), Difference.other_access),
  )

  saved = busy_controller(controller_registers())
  expect_refusal(saved, receiver(changed), ["poke.cause"], difference)
}

test "a snapshot from before aliases restores, unless a new alias would show a one" {
  var bank = receiver(controller_registers())
  bank.restore(from_hex(fresh_hex))
  expect bank.save() == controller().save()
  expect_refusal(from_hex(pending_hex), receiver(controller_registers()), ["raw.bits"], :new_bits)
}

test "a new alias is judged by its target's saved value, and not by its reset value" {
  value = Field { name: "value", bit: 0, width: 8, access: :read_write }
  var bank = bank_of([Field { ..value, reset: 9 }, alias("peek", 8, 8, :read_only, "r.value")])
  bank.restore(bank_of([value]).save())
  expect bank.read(0, 8).value == 0
}

test "a reserved field can become an alias, unless that would show a one" {
  mode = Field { name: "mode", bit: 0, width: 2, access: :read_write }
  var bank = bank_of([mode, Field { name: "peek", bit: 8, width: 2, access: :reserved }], size: 4)
  later = bank_of([mode, alias("peek", 8, 2, :read_only, "r.mode")], size: 4)
  var after = moved(bank, later)
  expect after.write(0, 4, 2).value == 0x202

  _ = bank.write(0, 4, 2)
  expect_refusal(sent(bank), later, ["r.peek"], :new_bits)
}

test "a damaged snapshot can't give an alias a value of its own" {
  var saved = controller().save()
  saved.registers[3].fields[0].value = 1
  expect_refusal(saved, receiver(controller_registers()), ["raw.bits"], :bad_value)
}
