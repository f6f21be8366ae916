# guestregs
This package gives a virtual machine's control registers their read-only, write-to-clear and locking
behavior. It's for a hypervisor (the *host*) that has to let a virtual machine (the *guest*) use
those registers, without letting it change the bits that the host owns or see the ones that it
hides.

You describe each register's fields once, and the package compiles them into a `Layout` of masks.
Each guest then gets a `Bank`, which holds its values, and you pass that each read or write that you
trap. An access takes a few bit operations. You can also save a bank, and restore it on another
host.

Add the package with `stet add DIR vm/guestregs`, where DIR is this folder. In this program, the
host reports an error, and the guest reads it, clears it and then tries a forbidden mode:

```stet
import vm/guestregs { Bank, Field, Layout, Register }

fn main() {
  layout = Layout.new([
    Register {
      name: "control",
      address: 0x1000,
      size: 4,
      fields: [
        Field { name: "mode", bit: 0, width: 2, access: :read_write, allowed: :except([3]) },
        Field { name: "error", bit: 8, access: :write_one_to_clear, trigger: :on_change },
        Field { name: "secret", bit: 16, width: 16, access: :hidden, reset: 0xbeef },
      ],
    },
  ])

  error = layout.field("control.error") else panic("it's described above")
  var bank = Bank.new(layout)  // Each guest, or each virtual CPU, has its own.
  bank.set(error, 1)           // The host reports an error.

  Console.print(bank.read(0x1000, 4).value.hex(8))
  if bank.write(0x1001, 1, 1).triggered(error) { Console.print("acknowledged") }

  // Catch the fault of any access that a guest chose, and pass it on to the guest.
  _ = bank.write(0x1000, 4, 3) catch fault { Console.print("{fault}") }
}
```

It prints:

```text
00000100
acknowledged
the write contains a forbidden value
```

## Describing registers
Registers are little-endian. A register, like an access, has 1 to 8 bytes that don't cross a
multiple of 8. If yours have numbers in place of addresses, use 8 times the number. Bits that aren't
in a field read as zero, and ignore writes.

| A field's `access` | A guest's read | A guest's write | The host's `set` |
|-|-|-|-|
| `:read_write` | Shows it | Stores it | Yes |
| `:write_once` | Shows it | Stores each byte once, until a reset | Yes |
| `:write_one_to_clear` | Shows it | A one clears its bit | Yes |
| `:write_one_to_set` | Shows it | A one sets its bit | Yes |
| `:clear_on_read` | Shows it, and clears the bytes that were read | Is ignored | Yes |
| `:read_only` | Shows it | Is ignored | Yes |
| `:constant` | Shows its `reset` value | Is ignored | No |
| `:hidden` | Shows zero | Is ignored | Yes |
| `:reserved` | Shows zero | Is rejected, unless it's zero | No |

The last four are the ones that the host owns. A write-once byte that has taken its write is *used
up*. A field can also have:
- **`allowed`:** `:between(low, high)`, `:one_of([…])` or `:except([…])`, on a `:read_write` or
  `:write_once` field. This is its *limit*, and a write of any other value is rejected whole, even
  when the field is locked or used up. So a write to its neighbors has to offer it an allowed value,
  or miss its bytes.
- **`locked_by`:** the path of its *key*, such as "control.lock". That's a field in any register,
  which isn't hidden or an alias. While the key isn't zero, this field ignores writes. Use a
  `:write_one_to_set` key, with no alias that can clear it, for a lock that the guest can't undo,
  and a `:read_only` one for a lock that only the host controls. A `:clear_on_read` key is undone by
  a read. A `:reserved` key never locks, though a later release can make it a real key.
- **`trigger`:** `:on_read`, `:on_write`, `:on_access`, `:on_change`, or `:on_one` for each one
  that's written. Such an access reports an *event* to the host. A doorbell is a `:constant` with
  `:on_one`.

## Aliases
A field with `alias_of` has no value of its own. It shows and writes that of its *target*, a field
in any register, so several addresses can share one value. Here's a small interrupt controller:

```stet
import vm/guestregs { Bank, Field, Layout, Register }

fn register(name: Str, address: u64, field: Field) -> Register {
  Register { name, address, size: 4, fields: [field] }
}

fn main() {
  lines = Field { name: "bits", bit: 0, width: 16, access: :write_one_to_clear }
  shown = Field { ..lines, access: :read_only, alias_of: "ack.bits" }
  layout = Layout.new([
    register("enable", 0x00, Field { ..lines, access: :write_one_to_set }),
    register("disable", 0x04, Field { ..lines, alias_of: "enable.bits" }),
    register("ack", 0x08, lines),
    register("raw", 0x10, shown),
    register("active", 0x14, Field { ..shown, masked_by: "enable.bits" }),
  ])

  pending = layout.field("ack.bits") else panic("it's described above")
  active = layout.field("active.bits") else panic("it's described above")
  var bank = Bank.new(layout)

  bank.set(pending, 0b110)             // Devices raise lines 1 and 2.
  _ = bank.write(0x00, 4, 0b111)       // The guest enables three lines,
  _ = bank.write(0x04, 4, 0b100)       // and then disables line 2.
  Console.print("{bank.get(active)}")  // 2, so the host interrupts the guest.

  _ = bank.write(0x08, 4, 0b010)               // The guest acknowledges line 1.
  Console.print("{bank.get(active)}")          // 0
  Console.print("{bank.read(0x10, 4).value}")  // 4, since line 2 is still pending.
}
```

It prints:

```text
2
0
4
```

- An alias has its own place, trigger and access, which is `:read_write`, `:write_one_to_set`,
  `:write_one_to_clear` or `:read_only`. Its target's limit and lock apply to it.
- A `:read_only` alias can also be `masked_by` a field, and then shows the bits that both have.
- A read of an alias never clears its target. The host can `get` an alias, but not `set` it.
- If one write reaches a value through several fields, stores come first, from the lowest position
  up, then clears, then sets.
- Only the fields that an access touches trigger events. So above, a write to `ack` has no event for
  `active`, and the host has to `get` that again. A host that watches a field needs a trigger on
  each alias that can write it.

## Moving a guest to another host
A *snapshot* is a bank's saved state. It names and describes each register and field that it holds,
so it can be checked without the layout that it came from. In a *move*, one host saves a snapshot
and sends its bytes, and another restores it into a bank of its own. That host may run an earlier or
a later release of your device, with a different layout. If its layout can't take the whole state,
the move is refused with a list of *mismatches*, and nothing changes.

```stet
import bytes
import vm/guestregs { Bank, Field, Layout, Register, Snapshot }

type UnreadableSnapshot {}

fn device(fields: [Field]) -> Bank {
  Bank.new(Layout.new([Register { name: "control", address: 0, size: 4, fields }]))
}

fn main() {
  mode = Field { name: "mode", bit: 0, width: 2, access: :read_write }
  var bank = device([mode])
  _ = bank.write(0, 4, 3)
  sent = bytes.encode(bank.save())

  // The other host decodes the snapshot, and the guest finds its register as it left it.
  saved = bytes.try_decode<Snapshot>(sent) else fail UnreadableSnapshot {}
  var other = device([mode])
  other.restore(saved)
  Console.print("mode is {other.read(0, 4).value}")

  // A host that forbids this mode refuses the move.
  var strict = device([Field { ..mode, allowed: :except([3]) }])
  strict.restore(saved) catch refusal { Console.print("{refusal}") }
}
```

It prints:

```text
mode is 3
control.mode can't hold its saved value in this layout
```

A layout takes a snapshot on these terms:
- Each saved register keeps its name, address and size.
- Each saved field keeps its name, bits, access and lock, though a hidden one may have another
  position or width. A constant keeps its value, and any other saved value has to be allowed.
- A saved alias keeps its target and mask, and no saved field becomes an alias or stops being one.
- A field that wasn't saved starts at its reset value. It has to read as zero, even if it's an
  alias.
- No saved key gains an *unlocking* alias. An alias is unlocking if it's `:read_write` or
  `:write_one_to_clear`, and its target is a `:write_one_to_set` field that's the key of any lock in
  that layout. A snapshot that has the key but not the alias is refused, whatever the key's value,
  and even if another alias could already clear it.

### Adding a field so that guests can still move back
A layout refuses a snapshot that has a field which it lacks, so a new field would stop guests from
moving back to an earlier release. To avoid that, mark it as optional:

```stet
Field { name: "burst", bit: 8, width: 4, access: :read_write, is_optional: true }
```

`save` leaves out an optional field while it's *unused*: it holds its reset value, shows the guest
no ones and has no used-up byte. That's so even if it was changed and then put back. The guest can
then move to the earlier layout, on any host that runs a version of this package with aliases. While
the field is saved, that move is refused. The mark doesn't affect accesses, events, ids or
restoring.

- **Give it the reset value zero,** unless it's hidden. A field that shows the guest a one is always
  saved, since the guest would miss it. Likewise, an optional alias is left out only while it shows
  zero, and a write-once field only until any write covers it, even with a zero.
- **Put it in a register that the earlier layout has,** in bits that were free or reserved.
  Registers are always saved, so add a new one a release ahead, with no fields.
- **Don't make it the key or the mask of an existing field.** That changes the existing field, and
  the move is refused.
- **A locked field is saved,** even if it's unused, so that it can't arrive unlocked. While its own
  lock's key isn't zero, the guest can't move to a layout that lacks it.
- **An unlocking alias is saved whenever its key is,** so release the two together.

### Cautions about moves
**A snapshot needs protecting.**
- It includes the hidden fields, so keep it away from the guest.
- It has no checksum, so your transport has to protect it. A damaged snapshot is restored if it
  still fits the layout, even if the damage has cleared a lock.

**An accepted move can still change how the device behaves.**
- A restore overwrites whatever the host set before it, locks included.
- Limits, triggers, reset values and reserved bits may differ between the hosts. So a write may be
  rejected that wasn't before, and a later reset uses the receiving layout's reset values.
- An optional field that was left out isn't compared, since the snapshot says nothing of it. On the
  other host it may be missing, somewhere else, no longer read-only, or without a lock that hadn't
  been set yet. If it's an alias, it may have another target, and if it's a key, it may gain an
  unlocking alias.
- Only an optional field's state at the moment of saving counts, so a guest that relies on the field
  can still lose it. An optional doorbell, for one, only stops a move while it's locked.
- A hidden field that was left out takes the other host's reset value, so keep that the same in
  later releases.

**A guest may be unable to return.**
- If it stores a value that only a wider limit allows, it can't move back while it holds that value.
- Don't mark an alias as optional if it can clear a target that a later release will make a key.
  It's left out while the target locks nothing, and the later layout then refuses the move.

**Earlier versions of this package saved differently.**
- The version before aliases can't decode this version's snapshots.
- An earlier version's snapshot may have left out a locked optional field, which can then arrive
  unlocked.
- An earlier version left out an optional unlocking alias that showed zero, and such a snapshot is
  refused, even by the same descriptions. To move that guest, have the earlier version save it from
  a layout without the mark.

## Calls
| Call | What it does |
|-|-|
| `Layout.new(registers)` | Compiles descriptions, or fails with the first mistake. Copies share memory. |
| `layout.field("register.field")` | Returns a `FieldId`. Look it up once, and use it with that layout. `layout.has(id)` says whether it fits another. |
| `bank.read(address, size)`, `bank.write(address, size, value)` | A guest's access. It returns an `Outcome`, or fails with `:bad_bytes`, `:unmapped` or `:forbidden_value`. |
| `outcome.value` | What the guest read, or for a write, what it would read there next. |
| `outcome.has_events()`, `triggered(field)`, `event_bits(field)` | Test for events, without allocating. `bank.events(outcome)` lists them. |
| `bank.get(field)`, `bank.set(field, value)`, `bank.reset()` | The host's side, which locks don't stop. |
| `bank.save()` | Returns a `Snapshot`, which `bytes.encode` can write. |
| `snapshot.mismatches(layout)` | Lists every reason why another host's layout can't take that state. |
| `bank.restore(snapshot)` | Takes on all of the state, or fails with the mismatches and changes nothing. |

A Bank is a plain value with one owner. If several virtual CPUs share one, keep it in a shared type.

NOTES.md has the rules that must always hold, and the finer points that this page leaves out.

## Speed
These were measured on one core of a 2.3 GHz x86-64 server, where a mispredicted branch costs 16 ns.

bench/busy_host.stet has 256 banks of a layout with 400 registers and 2,000 fields. They take 200
million mixed accesses, and each bank is moved to another host ten times. The peak is 5.4 MB, of
which each bank has under 3 KB.

| In that load | Time |
|-|-|
| An access with the host's own work, if it asks `outcome.triggered` | 36 ns |
| The same, if it calls `bank.events`, which allocates | 46 ns |
| Saving, encoding, decoding, checking and restoring one bank | 0.4 ms |

bench/main.stet times one kind of access at a time, which the processor can predict. A read takes
about 5 ns and a write about 17 ns, whether the registers are close or far apart. A layout of
100,000 registers compiles in 0.15 s, and is saved and restored in 0.2 s. That takes
0.9 s if each of them has 63 optional aliases, since saving one visits the others in its 8 bytes.
It takes about twice that if they're unlocking aliases, since each then looks up its key.

Every write makes the same tests, which cover all of the ranges in its 8 bytes, two lists and two
lock keys. More lists or keys than that take a slower path. So do a `:one_of` whose values are 64 or
more apart, a value whose lowest six bits match one in an `:except`, and a write that uses up a
write-once byte. `layout.field` takes up to about 80 ns for a register of 8 fields, so keep its ids.

Only an access that touches an alias takes longer for it, since that visits the aliases and writable
fields in its 8 bytes one at a time. With four of those, a read takes about 25 ns and a write about
50 ns. The worst case is 63 one-bit aliases of a limited field, where a write takes about 5 µs.

## What's proved
The claims on each call are in bank.stet and layout.stet, and the laws about several calls are in
proved.stet. The numbers are those of the rules in NOTES.md.

**For any descriptions that `Layout.new` accepts:**
- The layout has just those fields, each at its register's address and with the bits, access, reset
  value, limit, lock, target, mask and optional mark that were described.
- `layout.field` finds each field by its path. Unless the field is hidden, a read of its register
  shows it at its described bit.
- No lock's key is missing, hidden or an alias.

**For any guest access, whether or not it touches an alias:**
- It doesn't change a read-only, constant, hidden or reserved field, though a read-only alias
  follows its target (1).
- Its value, its events and its rejection don't depend on any hidden field. Two banks of one layout
  that differ only in hidden fields answer alike, and still differ only there afterward (2).
- A write is rejected if it has a one in a reserved field, offers a field a value that its `allowed`
  rules out, or would leave such a value there. A rejected access changes nothing (3).
- Any other access is accepted, if it touches a register and has 1 to 8 bytes that don't cross a
  multiple of 8. Each field responds as the table of `access` kinds says, and the value shows the
  fields that aren't hidden. A write to an alias has further rules, which are below.
- Outside its own bytes, it changes no stored bit, uses up no write-once bit and triggers no event.
  The one exception is that writing an alias's bits changes the same bits of its target (4).
- A write doesn't change a field that was locked before it, though a read may still clear one. A
  write-once bit that takes a write is used up, and then no access changes it or opens it again (5).
- It doesn't panic, allocate or run forever (7).

**For aliases:**
- No target or mask is missing, hidden, reserved, an alias or of another width, and no alias that
  can be written has a read-only, constant or write-once target.
- In every state that a bank can be in, `get` of an alias gives its target's value, less any masked
  bits, and a read shows the same (8). Reading an alias doesn't change its target, and `set` of an
  alias is refused.
- A write to an alias acts on its target, by the alias's own access, unless the target is locked. If
  one write reaches a value through several fields, stores come first, from the lowest position up,
  then clears, then sets.
- A write is rejected if it offers a forbidden value to a read-write alias, or if its final result
  would be one, even while the target is locked.

**For `save`:**
- A snapshot has every register. The fields that it leaves out are exactly the reserved ones, and
  the optional ones that are unused and whose own lock isn't set. The one exception is an unlocking
  alias, which is saved whenever its target is.
- Any field that doesn't hold its reset value is saved with its value, optional or not (9).

**For a move,** which saves, encodes, decodes and restores, between any two layouts (6):
- A refused move changes nothing.
- After an accepted move, every address shows what it did before, including what aliases show. An
  unmapped address counts as zero.
- Each field that was saved keeps its name, access, value and used-up write-once bits, and the paths
  of its key, target and mask. Unless it's hidden, it keeps its position too. Any other field is
  hidden or reads as zero.
- A field whose own lock was set is still locked, by the same key, unless it was reserved (11).
- A saved write-one-to-set field that had no alias which could clear it still has none, if it's a
  key on the other host (12).
- A move isn't refused if the two hosts have the same descriptions, in the same order (13). Every
  field then keeps its value and used-up write-once bits, even one that was left out.
- No snapshot, from any version, is restored if it has the key of one of the layout's unlocking
  aliases but not that alias.
- For any snapshot, `restore` succeeds exactly when `mismatches` is empty. Neither of those panics
  or runs forever, and nor does `save`.

A move promises no more than that, as "Cautions about moves" explains.

**For the host's calls:**
- No call leaves a field with a value that it doesn't allow, or a constant with another value.
- No call, and no access, leaves a write-once field used up in only part of a byte.
- `Bank.new` and `reset` give each field its reset value, and open the write-once bits.
- `get` returns a field's value. `set` changes that value alone, and refuses just those that the
  field can't take.
- A `set` of a hidden field changes nothing that the guest can see, even with another layout's id.

The proofs don't cover how long an access takes, or what the host does with a hidden value.

A host under `must not panic` can prove its calls of `read`, `write`, `triggered` and `events`, and
of `get` once it has tested `layout.has`, as test/host_must_not_panic.sh does. Its first
`stet prove` then repeats some of the package's proofs, which takes about 15 s on four cores. Keep
`Layout.new` and moves out of that code. The first isn't proved not to panic, and a host's own proof
doesn't pick up the package's proofs that `save` and `restore` don't.

## What's checked at run time
`get` and `set` panic on a `FieldId` from another layout, and `events` on another's `Outcome`.
They compare a 64-bit hash of the fields' order, names, places and access, so two different layouts
could be taken for each other by chance. The hash itself is only tested. Layouts that match may
still have different triggers, so `events` also panics on an event that it has no trigger for.

## What's only tested
Tests check these things, and no proof covers them:
- That `Layout.new` accepts every valid description, and refuses each bad one with the right flaw.
- That an access which touches no register is rejected.
- Which events an access triggers, with or without aliases, and how `events` and `triggered` report
  them.
- That a move between different layouts isn't refused when it meets the terms above, and which
  mismatches are listed when it doesn't.
- That the list of mismatches grows no faster than the snapshot and the layout.
- That a guest can move back to a layout that lacks the optional fields which were left out, and
  that the marks don't affect ids, events or restoring.
- That a layout with no optional field saves the same bytes as before there were any (10).
- That no hidden bit decides whether a write takes the slower path.
- Which reason `set` gives for a refusal, and that the bytes which earlier versions saved are read.

Most of these are compared with a bit-by-bit model, on random layouts and on snapshots that are
altered at random. The layouts have up to 85 words of 8 bytes and 40 lock keys, so that words
collide in the directory and share their records of used write-once bits. Those with aliases have up
to 5 words, so that one write often reaches a value several times. Moves are also tried between
random pairs of small layouts that differ in a few fields, locks and aliases.

## Working on the package
guestregs.stet lists what a host can import. The files of code have claims on their functions. The
files of proofs have the definitions and lemmas for those claims, and add nothing to a build.

| Subject | Code | Proofs |
|-|-|-|
| Descriptions and layouts | description.stet, layout.stet, directory.stet, slot.stet | filing.stet |
| Locks | keys.stet, locks.stet | locking.stet |
| Aliases | aliases.stet, links.stet | linking.stet, sharing.stet |
| One word of 8 bytes | word.stet, masks.stet, span.stet, screen.stet, value_set.stet, triggers.stet | In the same files |
| Accesses and the host's calls | bank.stet, state.stet | rules.stet, placing.stet, secrecy.stet |
| Snapshots and moves | snapshot.stet, capture.stet, comparison.stet | restoring.stet, fitting.stet, saving.stet, moving.stet, copying.stet |
| Laws about several calls | | proved.stet |

Most of the tests are in tests/, where model.tests and model_snapshot.tests are the slow model.

- `stet prove --thorough` proves the claims, and `stet test --thorough --scripts` runs the tests and
  the programs on this page.
- `stet run demo/main.stet` runs the demo, which is a whole device with a lock, a doorbell and a
  move to another host.
- `stet build bench/busy_host.stet -o tmp/busy_host && tmp/busy_host` times the busy host. With the
  argument `ids`, it asks `outcome.triggered` in place of `bank.events`.
- `stet build bench/main.stet -o tmp/bench && tmp/bench` times each kind of access, and then some
  very large layouts. It needs about 4 GB of memory.
