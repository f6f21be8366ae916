# Reviews

## 2027-01-08, of df7fc93 (optional fields)
**No bug found.** The cases at the end follow the rules as written, but could hurt a user.

### What was tried
All of it ran in a separate host program that imports the package.
- A new model, of the rules in README.md and NOTES.md, against 60,000 random descriptions, a third
  of them invalid. They mixed aliases, masks, locks, limits, triggers and optional fields, up to the
  top of the address space. It agreed on 400,000 accesses and their events, 85,000 calls of `set`,
  and 54,000 moves and their mismatches, to a slightly different layout and back.
- The version before optional fields (de66521). For 3,000 unmarked layouts, both give the same
  answers and bytes. It took or refused 1,600 snapshots of marked layouts as the model said.
- 60,000 snapshots that were cut short, or had a bit flipped or bytes added. None caused a panic,
  and none that was cut short decoded.
- 400,000 registers that were dense, far apart or spaced to collide, moved to a shuffled layout or
  to one that lacks them all. Each run took under 3 s, and the time grew about linearly. Lists of a
  million forbidden values and a 1 MB name were quick too.
- README.md's two programs, and the demo.

### For the owner to decide, worst first
`c` is a 4-byte register at address 0, with a read-write field `mode` in bits 0–1.

1. **Should a move be able to drop an optional field's lock, or its host's ownership?** Add `lock`
   (bit 7, write-one-to-set) and `debug` (bit 8, read-write, optional, locked by `c.lock`). The guest
   sets `lock`, and its write of 1 to `debug` is ignored. A move to a layout whose `debug` has no
   lock is accepted, and there the write is stored, with `lock` still set. Without the mark, that
   move is refused with `other_lock`. Likewise, an optional read-only field can arrive as read-write.
2. **Should a hidden field be able to change in a move, without warning?** Add `tuning` (hidden,
   optional, reset value 7), and have the host set it to 3 and then 7. A move to a layout where its
   reset value is 9 is accepted, and `get` then gives 9.
3. **Should a guest that relies on an optional field be able to lose it?** Add `kick` (bit 8,
   constant zero, `:on_one`, optional). The guest rings it, and the host gets the event. It holds no
   state, so a move to the earlier layout is always accepted, and there each ring succeeds with no
   event. Any field that the guest uses but that's zero just then goes the same way. If its bits are
   reserved on the earlier layout, the guest's next write of a one there is rejected.
4. **Should an older driver stop a rollback?** Add `key` (bits 8–15, write-once, optional). A guest
   that has never heard of it writes 2 to all 4 bytes of `c`, to set `mode`. That uses up `key`, and
   a move to the earlier layout is refused until a reset. So NOTES.md's second open question covers
   nearly every guest that writes the register, and not just those that use the field.
5. **Should an optional field that reads as anything but zero stop moves both ways?** Add `burst`
   (bits 8–11, read-write, optional, reset value 1). A fresh bank can't move back (`missing`), though
   the ticket leaves out a field at its reset value. That's NOTES.md's first open question. Nor can
   a guest move *forward* to that layout (`new_bits`). A new optional alias of `mode` does the same
   to each guest whose `mode` isn't zero.

Three gaps that NOTES.md has as settled are still there. One flipped bit in a snapshot can clear a
lock, and a snapshot with no registers resets a bank whose reset values are zero. A move to a layout
that lacks a doorbell's trigger silences it. And an id from before a field was added makes
`triggered` return false, with no error.
