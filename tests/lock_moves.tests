import guestregs { Access, Bank, Field, Layout, Mismatch, Register }
import ./helpers { id }
import ./move_helpers { expect_refusal, from_hex, moved, read, sent }

const c: u64 = 0x00
const u: u64 = 0x04

const on = Field { name: "on", bit: 0, access: :read_write, locked_by: "c.lock" }
const lock = Field { name: "lock", bit: 7, access: :write_one_to_set }
const debug = Field { ..on, name: "debug", bit: 8, is_optional: true }
const open_debug = Field { ..debug, locked_by: none }
const undo = Field { name: "undo", bit: 0, access: :write_one_to_clear, alias_of: "c.lock" }

fn device(fields: [Field]) -> Bank {
  Bank.new(Layout.new([Register { name: "c", address: c, size: 4, fields }]))
}

fn device_with_u(c_fields: [Field], u_fields: [Field]) -> Bank {
  Bank.new(Layout.new([
    Register { name: "c", address: c, size: 4, fields: c_fields },
    Register { name: "u", address: u, size: 4, fields: u_fields },
  ]))
}

test "a locked optional field can't arrive unlocked" {
  var bank = device([on, lock, debug])
  _ = bank.write(c, 4, 0x80)
  expect_refusal(sent(bank), device([on, lock, open_debug]), ["c.debug"], :other_lock)

  var after = moved(bank, device([on, lock, debug]))
  _ = after.write(c, 4, 0x180)
  expect read(after, c) == 0x80
}

test "a layout that lacks a locked optional field refuses the move, until a reset" {
  var bank = device([on, lock, debug])
  _ = bank.write(c, 4, 0x80)
  expect_refusal(sent(bank), device([on, lock]), ["c.debug"], :missing)
  bank.reset()
  expect read(moved(bank, device([on, lock])), c) == 0
}

test "an unused optional field isn't compared while its lock isn't set" {
  var bank = device([on, lock, debug])
  _ = bank.write(c, 4, 1)
  expect read(moved(bank, device([on, lock])), c) == 1
  expect read(moved(bank, device([on, lock, open_debug])), c) == 1
}

test "an optional field that the host has locked can't arrive unlocked" {
  host_lock = Field { ..lock, access: :read_only }
  var bank = device([on, host_lock, debug])
  target = device([on, host_lock, open_debug])
  bank.set(id(bank, "c.lock"), 1)
  expect_refusal(sent(bank), target, ["c.debug"], :other_lock)
  bank.set(id(bank, "c.lock"), 0)
  expect read(moved(bank, target), c) == 0
}

test "a move can't add an alias that would undo a lock, whether or not that's set" {
  var bank = device([on, lock, debug])
  access = each(Access.write_one_to_clear, :read_write)
  target = device_with_u([on, lock, debug], [Field { ..undo, access }])
  expect_refusal(sent(bank), target, ["u.undo"], :new_unlock)
  _ = bank.write(c, 4, 0x80)
  expect_refusal(sent(bank), target, ["u.undo"], :new_bits)
}

test "a move can add an alias that can't undo a write-one-to-set key" {
  (key, added) = each(
    (lock, Field { ..undo, access: :read_only }),
    (lock, Field { ..undo, access: :write_one_to_set }),
    (lock, Field { ..undo, alias_of: "c.on" }),
    (Field { ..lock, access: :read_write }, undo),
  )

  expect read(moved(device([on, key, debug]), device_with_u([on, key, debug], [added])), c) == 0
}

test "an optional alias that can undo a lock is saved with its key" {
  bank = device_with_u([on, lock, debug], [Field { ..undo, is_optional: true }])
  expect read(moved(bank, bank), c) == 0
  expect_refusal(sent(bank), device_with_u([on, lock, debug], []), ["u.undo"], :missing)
}

test "a move can add a key together with an alias that undoes it" {
  open_on = Field { ..on, locked_by: none }
  expect read(moved(device([open_on]), device_with_u([open_on, lock, debug], [undo])), c) == 0
}

test "a move can't add an unlocking alias, even if another could already clear the key" {
  fields = [on, lock, debug]
  target = device_with_u(fields, [undo, Field { ..undo, name: "again", bit: 1 }])
  expect_refusal(sent(device_with_u(fields, [undo])), target, ["u.again"], :new_unlock)
}

test "it's the receiving layout's locks that make an alias unlocking, whatever they guard" {
  guarded = Field { ..debug, access: each(:read_write, :read_only, :hidden, :reserved) }
  bank = device_with_u([lock], [Field { ..undo, is_optional: true }])
  expect read(moved(bank, device_with_u([lock], [undo])), c) == 0
  expect_refusal(sent(bank), device_with_u([lock, guarded], [undo]), ["u.undo"], :new_unlock)
}

test "a guest can't return from a layout where an optional unlocking alias's target isn't a key" {
  optional_undo = Field { ..undo, is_optional: true }
  later = device_with_u([lock, debug], [optional_undo])
  back = moved(later, device_with_u([lock], [optional_undo]))
  expect_refusal(sent(back), later, ["u.undo"], :new_unlock)
  expect read(moved(moved(later, device_with_u([lock], [undo])), later), c) == 0
}

test "an optional unlocking alias is left out with its key, and saved when a lock saves that" {
  outer = Field { ..lock, name: "outer", bit: 6 }
  key = Field { ..lock, is_optional: true, locked_by: "c.outer" }
  fields = [on, outer, key]
  var bank = device_with_u(fields, [Field { ..undo, is_optional: true }])
  expect read(moved(bank, device_with_u(fields, [])), c) == 0
  _ = bank.write(c, 4, 0x40)
  expect read(moved(bank, bank), c) == 0x40
  expect_refusal(sent(bank), device_with_u(fields, []), ["u.undo"], :missing)
}

test "an earlier version's snapshot is refused if it left out an unlocking alias" {
  // That version saved this from a fresh bank of the same layout.
  saved = from_hex(
    "81a3d2a2043905df303c63fcfa004163a2089627df30fa82949161bdcddb98fb71fc00426f6e000046632e6c6f"
      + "636bc0215201e000446c6f636b0700e0c0b68201e0040441756004"
  )

  bank = device_with_u([on, lock, debug], [Field { ..undo, is_optional: true }])
  expect saved.mismatches(bank.layout) == [Mismatch { name: "u.undo", difference: :new_unlock }]
}

test "an earlier version's snapshot still restores if it left out a locked field" {
  // That version saved this from the same layout, after a write of 0x80.
  saved = from_hex(
    "81a3d2a1043905df303c63fcfa004163a2089627df30fa82949161bdcddb98fb71fc00426f6e000046632e6c6f"
      + "636bc0215201e000446c6f636b0701e0c0b68201e004"
  )

  var bank = device([on, lock, debug])
  bank.restore(saved)
  expect bank.write(c, 4, 0x181).value == 0x80
}
