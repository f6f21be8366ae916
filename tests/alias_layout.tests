import guestregs { Access, Field, Flaw, InvalidLayout, Layout, Register }
import ./controller { controller_with }

// The order of the registers mustn't decide which field is blamed.
fn refusal(path: Str, change: fn(edit Field)) -> (Text, Flaw)? {
  registers = controller_with(path, change)
  _ = Layout.new(each(registers, registers.reversed())) catch e { return (e.name, e.flaw) }
  none
}

test "an alias may come before or after its target" {
  expect refusal("raw.bits", (edit _field) => {}) is none
}

test "a target has to exist, have the alias's width, and not be hidden, reserved or an alias" {
  access = each(Access.hidden, :reserved)
  expect refusal("control.cause", (edit f) => f.access = access) == ("poke.cause", :bad_target)
  expect refusal("raw.bits", (edit f) => f.width = 8) == ("raw.bits", :bad_target)
  path = each("disable.bits", "raw.bits", "ack.missing", "ack", "")
  expect refusal("raw.bits", (edit f) => f.alias_of = path) == ("raw.bits", :bad_target)
}

test "so does a mask" {
  path = each("disable.bits", "active.bits", "control.cause", "ack.missing")
  expect refusal("active.bits", (edit f) => f.masked_by = path) == ("active.bits", :bad_mask)

  plain = Field { name: "plain", bit: 0, access: :read_write }
  mask = Field { name: "mask", bit: 1, access: each(Access.hidden, :reserved) }
  shown = Field {
    name: "shown",
    bit: 2,
    access: :read_only,
    alias_of: "r.plain",
    masked_by: "r.mask",
  }

  expect Layout.new([
    Register { name: "r", address: 0, size: 1, fields: [plain, mask, shown] },
  ]) fails InvalidLayout { name: "r.shown", flaw: :bad_mask }
}

test "an alias has one of four kinds of access" {
  access = each(Access.all)
  found = refusal("raw.bits", (edit f) => f.access = access)
  if access is :read_only | :read_write | :write_one_to_set | :write_one_to_clear {
    expect found is none
  } else {
    expect found == ("raw.bits", :alias_access)
  }
}

test "an alias has no reset value, limit or lock" {
  expect refusal("raw.bits", (edit f) => f.reset = 1) == ("raw.bits", :bad_alias)
  expect refusal("raw.bits", (edit f) => f.locked_by = "control.lock") == ("raw.bits", :bad_alias)
  expect refusal("raw.bits", (edit f) => f = Field {
    ..f,
    access: :read_write,
    allowed: :except([1]),
  }) == ("raw.bits", :bad_alias)
}

test "a read-only, constant or write-once field can only have read-only aliases" {
  access = each(Access.read_only, :constant, :write_once)
  expect refusal("enable.bits", (edit f) => f.access = access) == ("disable.bits", :fixed_target)
  expect refusal("ack.bits", (edit f) => f.access = access) is none
}

test "only a read-only alias can have a mask" {
  expect refusal("active.bits", (edit f) => f.access = :read_write)
    == ("active.bits", :needless_mask)
  expect refusal("active.bits", (edit f) => f.alias_of = none) == ("active.bits", :needless_mask)
}

test "an alias can't be a lock's key, and a bad lock isn't blamed on its field's aliases" {
  expect refusal("enable.bits", (edit f) => f.locked_by = "raw.bits")
    == ("enable.bits", :alias_as_key)
  expect refusal("enable.bits", (edit f) => f.locked_by = "no.key") == ("enable.bits", :bad_lock)
}
