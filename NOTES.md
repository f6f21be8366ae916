# Notes

## Open questions about the spec
- **Should an optional alias that can clear a write-one-to-set field be saved even where that isn't
  a key?** Today it isn't unlocking there, so it's left out while it shows zero. A later layout that
  makes the field a key then refuses the move, though both layouts have the alias. So a guest can
  move back from such a layout, and then not return. Saving the alias would end that, but would stop
  moves back to a layout that lacks it.

## Rules that must always hold
1. No guest write changes a bit that the host owns.
2. A guest can't learn a hidden bit, whether from a value, an event or a rejection.
3. A write that contains a forbidden value is rejected whole, and changes nothing.
4. A partial access has side effects only on the bits in the bytes that it touches, though an alias
   may show those bits elsewhere.
5. A guest write can't change a locked field, or a write-once bit that has been written.
6. A guest that moves to another host finds its registers as it left them, aliases included, or the
   move is refused.
7. No guest access can crash the host.
8. After any access, host change, reset or move, every alias shows its target's value, less any
   masked bits.
9. No alias lets a guest change a host-owned, locked or write-once bit, store a forbidden value,
   learn a hidden bit or crash the host.
10. An optional field that doesn't hold its reset value is always saved.
11. A layout with no optional field saves the same bytes as it did before there were any, and
    every access keeps its answer and its speed.
12. A field whose lock is set when the guest is saved is still locked, by the same key, after an
    accepted move, unless it was reserved.
13. If a saved write-one-to-set key had no alias that could clear it, it has none after an accepted
    move in which it's still a key.
14. A move between hosts with the same descriptions is never refused. The one exception is an earlier
    version's snapshot that left out an unlocking alias, as "Optional fields" says below.

## Other rules
- An access needn't be aligned, and may cover several registers and the gaps between them. It's
  rejected as `:unmapped` only if it touches no register.
- A write uses the lowest `size` bytes of its value, and ignores the rest.
- A partial write is checked together with its fields' other bytes, so each step of a value that's
  written in pieces has to be allowed.
- A forbidden value is rejected even if its field is locked, and would have ignored it.
- A partial write uses up just the bytes of a write-once field that it touches.
- A write is also rejected if ignoring its already-written bytes would leave a forbidden value.
- A lock takes effect after the write that sets it. It doesn't stop a read from clearing a field.
- A write to locked bits, or to write-once bits that have been written, triggers no event for them.
  Being locked doesn't use up a write-once field.
- The host's `set` triggers no event, and neither uses up a write-once field nor opens it again.
- A reset value has to be allowed, and so does a value that the host sets.
- A list with a value that's too wide is refused. A range that stops nothing, such as
  `:between(0, 0x20)` on two bits, is accepted, and so is a trigger that can't fire.
- Two layouts share their ids if they describe the same registers and fields in the same order, with
  the same names, places and access. `get` and `set` panic on any other layout's id, and `events` on
  its outcome. An outcome has no events for its fields, so `triggered` returns false.
- `events` also panics on an outcome that has an event for a field with no trigger in this layout.
- A name can't be empty or have a dot.
- To be restored, each saved register has to keep its name, address and size, and each saved field
  its name, bits, access and lock. A constant has to keep its value, and any other value has to be
  allowed. A hidden field may move or change its width.
- A register that the layout doesn't have is one mismatch, and its fields aren't listed.
- Reset values, triggers, limits and reserved bits may differ between hosts. So after a move, a
  write may be rejected that wasn't before. A guest that stores a value under a wider limit can't
  move back while it holds that value.
- A field that wasn't saved starts at its reset value, which has to be zero unless it's hidden.
- The version before aliases needn't read what later versions save.
- A snapshot has no checksum, so the host's transport has to protect it.
- A snapshot is refused if it has used up only some of a write-once field's bits in one byte.

### Aliases
- A target or a mask has to exist and have the alias's width, and can't be hidden, reserved or an
  alias. Only a read-only alias can have a mask, or a read-only, constant or write-once target.
- An alias is read-write, write-one-to-set, write-one-to-clear or read-only. It has no reset value,
  limit or lock, and can't be a lock's key.
- A read shows everything as it was before any clearing, and a read of an alias clears nothing.
- If one write reaches a value through several fields, stores come first, from the lowest position
  up, then clears, then sets.
- A write is rejected if it offers a forbidden value to the target or a read-write alias, or if its
  final result would be one, even while the target is locked. Each offer is checked together with
  the bits that the value had before the write.
- Only the fields that an access touches trigger events. An on-change event has the touched bits
  that read differently after the whole access, even if it was a mask that changed.
- While a target is locked, a write triggers no other event for its aliases, even read-only ones.
  But an alias of a write-once field still reports writes after that's used up.
- The host's `get` of an alias gives what the guest would read, and its `set` is refused. Ids don't
  depend on which fields are aliases, and each bank goes by its own layout.
- A saved alias has to keep its target and mask, and a saved field can't become an alias or stop
  being one. An alias that wasn't saved has to read zero after the move.
- An alias is *unlocking* if it's read-write or write-one-to-clear, and its target is a
  write-one-to-set field that's the key of any lock in that layout. A layout refuses a move if one
  of its unlocking aliases wasn't saved but the target was, whatever the key's value, and even if
  another alias could already clear it.
- Such an alias is listed once: as `:new_bits` if it would show a one, or else as `:new_unlock`.
- Reserved fields aren't saved, so one may become an alias on the same terms as a new one.

### Optional fields
- Any field can be marked optional. The mark isn't saved, and affects no access, event, id or
  restore.
- Saving leaves out an optional field that's *unused* at that moment: it holds its reset value, it's
  hidden or reads as zero, and it has no used-up write-once bit. Its register is still saved.
- So one that shows the guest a one is saved even at its reset value. A layout that lacks it refuses
  the move, and so does a layout that adds a field which would show a one.
- An optional write-once field is saved once any write has used it up, even with its reset value, or
  by a driver that only meant to write its neighbors.
- An optional field is saved whenever its own lock's key isn't zero, unless it's reserved. A layout
  that lacks it then refuses the move. An alias has no lock of its own, so its target's doesn't
  count.
- An optional alias is unused while it shows zero, whatever its target holds and however that's
  marked. But an unlocking one is saved whenever its target is.
- An earlier version's snapshot is judged by the same rules. So if it left out an unlocking alias of
  a saved key, even the same descriptions refuse it. If it left out a locked field, that isn't
  compared.
- A field that was left out is like any that wasn't saved, so nothing checks its place, access, lock
  or target on the other host. A hidden one takes that host's reset value, even if it's another.
