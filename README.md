# guestregs
Gives a virtual machine's control registers their read-only, write-to-clear and locking behavior.
You describe the fields once, the package compiles them into masks, and each trapped access then
takes a few bit operations. Add it with `stet add DIR vm/guestregs`, where DIR is this folder.

```stet
import vm/guestregs { Bank, Field, Layout, Register }

fn main() {
  layout = Layout.new([
    Register {
      name: "control",
      address: 0x1000,
      size: 4,
      fields: [
        Field { name: "mode", bit: 0, width: 2, access: :read_write, allowed: :except([3]) },
        Field { name: "error", bit: 8, access: :write_one_to_clear, trigger: :on_change },
        Field { name: "secret", bit: 16, width: 16, access: :hidden, reset: 0xbeef },
      ],
    },
  ])

  error = layout.field("control.error") else panic("it's described above")
  var bank = Bank.new(layout)  // Each guest, or each virtual CPU, has its own.
  bank.set(error, 1)           // The host reports an error.

  Console.print(bank.read(0x1000, 4).value.hex(8))  // 00000100
  if bank.write(0x1001, 1, 1).triggered(error) { Console.print("acknowledged") }

  // Catch the fault of any access that a guest chose, and pass it on to the guest.
  _ = bank.write(0x1000, 4, 3) catch fault { Console.print("{fault}") }
}
```

demo/main.stet is a whole device, with a lock, a doorbell and a move to another host.

## Describing registers
Registers are little-endian. A register, like an access, has 1 to 8 bytes that don't cross a
multiple of 8. If yours have numbers in place of addresses, use 8 times the number. Bits that aren't
in a field read as zero, and ignore writes.

| A field's `access` | A guest's read | A guest's write | The host's `set` |
|-|-|-|-|
| `:read_write` | Shows it | Stores it | Yes |
| `:write_once` | Shows it | Stores each byte once, until a reset | Yes |
| `:write_one_to_clear` | Shows it | A one clears its bit | Yes |
| `:write_one_to_set` | Shows it | A one sets its bit | Yes |
| `:clear_on_read` | Shows it, and clears the bytes that were read | Is ignored | Yes |
| `:read_only` | Shows it | Is ignored | Yes |
| `:constant` | Shows its `reset` value | Is ignored | No |
| `:hidden` | Shows zero | Is ignored | Yes |
| `:reserved` | Shows zero | Is rejected, unless it's zero | No |

The last four are the ones that the host owns. A field can also have:
- **`allowed`:** `:between(low, high)`, `:one_of([…])` or `:except([…])`, on a `:read_write` or
  `:write_once` field. A write of any other value is rejected whole.
- **`locked_by`:** the path of a field that isn't hidden, in any register. While that isn't zero,
  this field ignores writes. Use a `:write_one_to_set` key for a lock that the guest can't undo, and
  a `:read_only` one for a lock that only the host controls.
- **`trigger`:** `:on_read`, `:on_write`, `:on_access`, `:on_change`, or `:on_one` for each one
  that's written. A doorbell is a `:constant` with `:on_one`.

## Calls
| Call | What it does |
|-|-|
| `Layout.new(registers)` | Compiles descriptions, or fails with the first mistake. Copies share memory. |
| `layout.field("register.field")` | Returns a `FieldId`. Look it up once, and use it with that layout. `layout.has(id)` says whether it fits another. |
| `bank.read(address, size)`, `bank.write(address, size, value)` | A guest's access. It returns an `Outcome`, or fails with `:bad_bytes`, `:unmapped` or `:forbidden_value`. |
| `outcome.value` | What the guest read, or for a write, what it would read there next. |
| `outcome.has_events()`, `triggered(field)`, `event_bits(field)` | Test for events, without allocating. `bank.events(outcome)` lists them. |
| `bank.get(field)`, `bank.set(field, value)`, `bank.reset()` | The host's side, which locks don't stop. |
| `bank.save()` | Returns a `Snapshot`, which `bytes.encode` can write. It includes the hidden fields. |
| `snapshot.mismatches(layout)` | Lists every reason why another host's layout can't take that state. |
| `bank.restore(snapshot)` | Takes on all of the state, or fails with the mismatches and changes nothing. |

A Bank is a plain value with one owner. If several virtual CPUs share one, keep it in a shared type.

## Speed
These were measured on one core of a 2.3 GHz x86-64 server, where a mispredicted branch costs 16 ns.

bench/busy_host.stet has 256 banks of a layout with 400 registers and 2,000 fields. They take 200
million mixed accesses, and each bank is moved to another host ten times. The peak is 5.4 MB, of
which each bank has under 3 KB.

| In that load | Time |
|-|-|
| An access with the host's own work, if it asks `outcome.triggered` | 36 ns |
| The same, if it calls `bank.events`, which allocates | 46 ns |
| Saving, encoding, decoding, checking and restoring one bank | 0.4 ms |

bench/main.stet times one kind of access at a time, which the processor can predict. A read takes
about 5 ns and a write about 17 ns, whether the registers are close or far apart. A layout of
100,000 registers compiles in 0.15 s, and is saved and restored in 0.2 s.

Every write makes the same tests, which cover all of the ranges in its 8 bytes, two lists and two
lock keys. More lists or keys than that take a slower path, and so does a `:one_of` whose values are
64 or more apart. `layout.field` takes up to about 80 ns for a register of 8 fields, so keep its ids.

## What's proved
For any compiled layout and any guest access:
- It doesn't change a read-only, constant, hidden or reserved field.
- The value that it returns has zeros wherever a hidden field lies.
- A write is rejected if it has a one in a reserved field, or offers a field a value that its
  `allowed` rules out.
- A rejected access changes nothing.
- It changes no bit, uses up no write-once bit and triggers no event outside the bytes it touches.
- It doesn't panic, allocate or run forever.

A field's mask is also proved to cover just the bits that were described.

## What's only tested
- That `Layout.new` files each field under its register's address, and refuses bad descriptions.
- That the other accesses are accepted, and return the right values, changes and events.
- That locks and write-once fields hold, and that ignoring part of a write never leaves a forbidden
  value behind.
- That a hidden field doesn't affect events or rejections.
- The host's calls, saving, checking and restoring.

Most of these are compared with a bit-by-bit model, on random layouts and on snapshots that are
altered at random. The host's `get` and `set` check at run time that a `FieldId` has the fingerprint
of the bank's layout, and panic if it doesn't.
