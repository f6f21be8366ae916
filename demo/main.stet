// A hypervisor's invented watchdog timer. The guest sets it up and locks it, tries a few things
// that it shouldn't, and is then moved to another host.
import bytes
import guestregs { Bank, Field, Layout, Outcome, Register, Snapshot }

const control: u64 = 0x0
const status: u64 = 0x4
const kick: u64 = 0x8

// Hosts may differ in the longest timeout that they support.
fn watchdog(max_seconds: u64) -> Layout {
  Layout.new([
    Register {
      name: "control",
      address: control,
      size: 4,
      fields: [
        Field {
          name: "enable",
          bit: 0,
          access: :read_write,
          locked_by: "control.lock",
          trigger: :on_change,
        },
        Field { name: "lock", bit: 1, access: :write_one_to_set },
        Field { name: "spare", bit: 2, width: 6, access: :reserved },
        Field {
          name: "seconds",
          bit: 8,
          width: 8,
          access: :write_once,
          reset: 10,
          allowed: :between(1, max_seconds),
        },
        Field { name: "version", bit: 24, width: 8, access: :constant, reset: 1 },
      ],
    },
    Register {
      name: "status",
      address: status,
      size: 4,
      fields: [
        Field { name: "expired", bit: 0, access: :write_one_to_clear, trigger: :on_change },
        Field { name: "late_kicks", bit: 8, width: 8, access: :clear_on_read },
        Field { name: "host_timer", bit: 16, width: 16, access: :hidden },
      ],
    },
    Register {
      name: "kick",
      address: kick,
      size: 1,
      fields: [Field { name: "now", bit: 0, access: :constant, trigger: :on_one }],
    },
  ])
}

fn describe(bank: Bank, outcome: Outcome, size: Int) -> Text {
  var text = "0x{outcome.value.hex(2 * size)}"
  for event in bank.events(outcome) { text.add(", triggering {event.path}") }
  text
}

fn guest_reads(title: Str, edit bank: Bank, address: u64, size: Int) {
  outcome = bank.read(address, size)
  Console.print("{title}: {describe(bank, outcome, size)}")
}

fn guest_writes(title: Str, edit bank: Bank, address: u64, size: Int, value: u64) {
  outcome = bank.write(address, size, value) catch fault {
    Console.print("{title}: {fault}")  // A hypervisor would raise an exception in the guest.
    return
  }

  Console.print("{title}: {describe(bank, outcome, size)}")
}

fn host_sets(edit bank: Bank, path: Str, value: u64) {
  field = bank.layout.field(path) else panic("the watchdog has no {path}")
  bank.set(field, value)
}

fn move_to(max_seconds: u64, encoded: [u8]) {
  title = "move to a host that allows {max_seconds} s"
  saved = bytes.try_decode<Snapshot>(encoded) else panic("the demo's own bytes should read back")
  var bank = Bank.new(watchdog(max_seconds))
  bank.restore(saved) catch e {
    Console.print("{title}: {e}")
    return
  }

  guest_reads(title, edit bank, control, 4)
}

fn main() {
  var bank = Bank.new(watchdog(120))
  guest_writes("enable with no timeout", edit bank, control, 4, 0x0001)
  guest_writes("enable for 90 s, and lock", edit bank, control, 4, 0x5a03)
  guest_writes("try to turn it off", edit bank, control, 1, 0)
  guest_writes("kick", edit bank, kick, 1, 1)

  host_sets(edit bank, "status.expired", 1)
  host_sets(edit bank, "status.late_kicks", 3)
  host_sets(edit bank, "status.host_timer", 0xbeef)
  guest_reads("read the status", edit bank, status, 4)
  guest_reads("read it again", edit bank, status, 4)
  guest_writes("acknowledge", edit bank, status, 1, 1)

  encoded = bytes.encode(bank.save())
  move_to(60, encoded)
  move_to(255, encoded)
}
