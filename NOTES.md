# Notes

## Rules that must always hold
The rules about accesses hold whether or not an access goes through an alias.

1. No guest write changes a bit that the host owns.
2. A guest can't learn a hidden bit, whether from a value, an event or a rejection.
3. A write that contains a forbidden value, or would store one, is rejected whole, and changes
   nothing.
4. A partial access has side effects only on the bits in the bytes that it touches, though an alias
   may show those bits elsewhere.
5. A guest write can't change a locked field, or a write-once bit that has been written.
6. A guest that moves to another host finds its registers as it left them, aliases included, or the
   move is refused.
7. No guest access can crash the host.
8. After any access, host change, reset or move, every alias shows its target's value, less any
   masked bits.
9. An optional field that doesn't hold its reset value is always saved.
10. A layout with no optional field saves the same bytes as it did before there were any.
11. A field whose lock is set when the guest is saved is still locked, by the same key, after an
    accepted move, unless it was reserved.
12. If a saved write-one-to-set key had no alias that could clear it, it has none after an accepted
    move in which it's still a key.
13. A move between hosts with the same descriptions is never refused. The one exception is an
    earlier version's snapshot that left out an unlocking alias of a saved key.

## Which versions read which snapshots
- This version reads every earlier version's snapshots, and judges them by the same rules as its
  own.
- Every version with aliases reads what this one saves. The version before aliases needn't.

## Other rules
These are the ones that neither SPEC.md nor README.md gives.

### Descriptions
- A name can't be empty or have a dot.
- A reset value has to be allowed.
- A list with a value that's too wide is refused. A range that stops nothing, such as
  `:between(0, 0x20)` on two bits, is accepted, and so is a trigger that can't fire.
- An alias can't have a reset value, a limit or a lock of its own.
- Any field can be marked optional.

### Accesses
- An access needn't be aligned, and may cover several registers and the gaps between them. It's
  rejected as `:unmapped` only if it touches no register.
- A read shows everything as it was before any clearing.
- A write uses the lowest `size` bytes of its value, and ignores the rest.
- What a write offers a field, or each of its aliases, is checked together with the other bits that
  the value had before the write. So each step of a value that's written in pieces has to be
  allowed.
- A write is also rejected if ignoring its already-written bytes would leave a forbidden value.
- A lock takes effect after the write that sets it. A write to a locked write-once field doesn't use
  it up.

### Events
- A write to locked bits, or to write-once bits that have been written, triggers no event for them.
- An on-change event has the touched bits that read differently after the whole access, even if it
  was a mask that changed.
- While a target is locked, a write triggers no other event for its aliases, even read-only ones.
  But an alias of a write-once field still reports writes after that's used up.

### The host's calls
- The host's `set` triggers no event, and neither uses up a write-once field nor opens it again.
- Two layouts share their ids if they describe the same registers and fields in the same order, with
  the same names, places and access. Ids don't depend on which fields are aliases, and each bank
  goes by its own layout.
- An outcome has no events for any other layout's fields, so `triggered` returns false for them.

### Moves
- The optional mark isn't saved.
- An optional alias is unused while it shows zero, whatever its target holds and however that's
  marked. Its target's lock doesn't cause it to be saved.
- Reserved fields aren't saved, so one may become an alias on the same terms as a new one.
- A snapshot is refused if it has used up only some of a write-once field's bits in one byte.
- A register that the layout doesn't have is one mismatch, and its fields aren't listed.
- An unlocking alias that wasn't saved with its key is listed once: as `:new_bits` if it would show
  a one, or else as `:new_unlock`.
