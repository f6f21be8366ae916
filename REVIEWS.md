# Reviews
The owner has settled every question below. NOTES.md and README.md have the rules that hold today.

## 2027-01-08, of df7fc93 (optional fields)
**No bug found.** The cases at the end follow the rules as written, but could hurt a user.

### What was tried
All of it ran in a separate host program that imports the package.
- A new model, of the rules in README.md and NOTES.md, against 60,000 random descriptions, a third
  of them invalid. They mixed aliases, masks, locks, limits, triggers and optional fields, up to the
  top of the address space. It agreed on 400,000 accesses and their events, 85,000 calls of `set`,
  and 54,000 moves and their mismatches, to a slightly different layout and back.
- The version before optional fields (de66521). For 3,000 unmarked layouts, both give the same
  answers and bytes. It took or refused 1,600 snapshots of marked layouts as the model said.
- 60,000 snapshots that were cut short, or had a bit flipped or bytes added. None caused a panic,
  and none that was cut short decoded.
- 400,000 registers that were dense, far apart or spaced to collide, moved to a shuffled layout or
  to one that lacks them all. Each run took under 3 s, and the time grew about linearly. Lists of a
  million forbidden values and a 1 MB name were quick too.
- README.md's two programs, and the demo.

### For the owner to decide, worst first
`c` is a 4-byte register at address 0, with a read-write field `mode` in bits 0–1.

1. **Should a move be able to drop an optional field's lock, or its host's ownership?** Add `lock`
   (bit 7, write-one-to-set) and `debug` (bit 8, read-write, optional, locked by `c.lock`). The guest
   sets `lock`, and its write of 1 to `debug` is ignored. A move to a layout whose `debug` has no
   lock is accepted, and there the write is stored, with `lock` still set. Without the mark, that
   move is refused with `other_lock`. Likewise, an optional read-only field can arrive as read-write.
2. **Should a hidden field be able to change in a move, without warning?** Add `tuning` (hidden,
   optional, reset value 7), and have the host set it to 3 and then 7. A move to a layout where its
   reset value is 9 is accepted, and `get` then gives 9.
3. **Should a guest that relies on an optional field be able to lose it?** Add `kick` (bit 8,
   constant zero, `:on_one`, optional). The guest rings it, and the host gets the event. It holds no
   state, so a move to the earlier layout is always accepted, and there each ring succeeds with no
   event. Any field that the guest uses but that's zero just then goes the same way. If its bits are
   reserved on the earlier layout, the guest's next write of a one there is rejected.
4. **Should an older driver stop a rollback?** Add `key` (bits 8–15, write-once, optional). A guest
   that has never heard of it writes 2 to all 4 bytes of `c`, to set `mode`. That uses up `key`, and
   a move to the earlier layout is refused until a reset. So NOTES.md's second open question covers
   nearly every guest that writes the register, and not just those that use the field.
5. **Should an optional field that reads as anything but zero stop moves both ways?** Add `burst`
   (bits 8–11, read-write, optional, reset value 1). A fresh bank can't move back (`missing`), though
   the ticket leaves out a field at its reset value. That's NOTES.md's first open question. Nor can
   a guest move *forward* to that layout (`new_bits`). A new optional alias of `mode` does the same
   to each guest whose `mode` isn't zero.

Three gaps that NOTES.md has as settled are still there. One flipped bit in a snapshot can clear a
lock, and a snapshot with no registers resets a bank whose reset values are zero. A move to a layout
that lacks a doorbell's trigger silences it. And an id from before a field was added makes
`triggered` return false, with no error.

## 2027-01-08, of 97395ff (a second look, at hosts and upgrades)
**No bug found.** The code is the same as in the review above, so this one looked elsewhere.

### What was tried
All of it ran in separate host programs that import the package.
- Upgrades, with real builds of the first version (1a47471) and the last before aliases (c5d651b).
  Each saved 20,000 random guests, with names that had newlines, NULs and non-ASCII text. Today's
  version restored them all into banks that were in use, and each answered 60 more calls as before.
  Snapshots inside a host's own saved record also survived an upgrade from the first version.
- Four virtual CPUs on four cores, with one bank behind a `locked port`. In 8 million writes, with
  saves and restores among them, no update or event was lost, and just one CPU got a write-once
  field. Two million banks made in parallel from one layout were right too.
- Other builds. JavaScript, Wasm and Python gave the native answers and bytes for 5,000 layouts with
  aliases and optional fields. A host's release gave the same answers as its plain build.
- 16,384 descriptions with extreme sizes, bits, widths and addresses, and an empty layout.
- Hostile snapshots. Two joined together, or one with a huge count, don't decode. A million repeated
  or unknown registers or fields are refused in under 1 s, and the time grows linearly.
- A new `must not panic` host, which proves its calls of `set` and `reset` as well as its accesses.
  Both benchmarks, and `stet release --scripts` on the package.

### For the owner to decide, worst first
Each follows the rules as written. `c` is a 4-byte register at address 0. Its read-write bit `on`
(bit 0, `:on_change`) is locked by `lock` (bit 7, write-one-to-set). No field here is optional.

1. **Should a move be able to add a way to undo a lock?** Before it sets `lock`, move the guest to a
   layout that adds a write-one-to-clear alias of it, at address 4. That's accepted. The guest
   writes 0x81 to `c`, 1 to address 4 and 0 to `c`, and `on` is cleared. Only a guest whose lock is
   already set is refused. README.md's list of what a move doesn't promise leaves out new aliases.
2. **Should a reset after a move be able to drop the host's lock?** Make `lock` read-only, with the
   reset value 1, and move to a layout where that's 0. The lock holds until `reset`, and then the
   guest can write `on`. Likewise, a lock that the receiving host sets *before* `restore` is cleared
   by it, with no warning.
3. **Should an alias be able to change a watched field unseen?** Add a write-one-to-clear alias of
   `on`, with no trigger. The guest sets `on`, with an event, and then clears it through the alias,
   with none. A host that goes by `on`'s events still takes the device to be on.
4. **Should a key that can't hold a lock be accepted?** If `lock` is reserved, it never locks. If
   it's clear-on-read and the host sets it, the guest unlocks `on` just by reading `c`.
5. **Should a field that ignores writes be able to block its neighbors?** Give `c` a doorbell in
   bit 0, and the demo's `seconds` (bits 8–15, write-once, `:between(1, 120)`). Once that's used up,
   a 4-byte write of 1 is rejected for offering it zero, and the doorbell doesn't ring.
6. **Should a move be able to widen a limit?** A guest whose write of 3 to an `:except([3])` field is
   rejected can move to a layout with no limit, and store 3. Its move back is then refused.
