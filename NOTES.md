# Notes

## Open questions about the spec
- **Is a forbidden value rejected when its field is locked, and would have ignored it?** Yes. The
  spec says that a write "containing" one is rejected, and makes no exception.
- **Does a partial write use up all of a write-once field?** No, just the bytes that it touches,
  since the spec allows no side effect on the others. So an address can be written in two halves.
- **How alike must two hosts' layouts be?** The spec doesn't say. Saved state is accepted only if the
  guest would find each of its fields in the same place, with the same access, lock and value.
  Limits may be narrower, so a write that one host took may be rejected by the next.
- **Should a snapshot have a checksum?** It has none, and the host's transport has to protect it. So
  one flipped bit can undo a lock, and a snapshot that has lost a field resets it if that makes it
  zero. A checksum would catch accidents, but would change the saved format.
- **Should a description that can't do what it says be refused?** A list with a value that's too
  wide is. But `:between(0, 0x20)` on two bits is accepted, and stops nothing, and so is a trigger
  that can't fire, such as `:on_change` on a constant. Refusing the first would also refuse
  `:between(1, u64.max_value())`, which is a fair way to say "not zero".
- **Should `triggered` panic on another layout's id, as `get` does?** It returns false, so that a host
  can test one outcome against several devices' ids. But a host that keeps its old ids after adding
  a field then misses every event, with no error.

## Rules that must always hold
1. No guest write changes a bit that the host owns.
2. A guest can't learn a hidden bit, whether from a value, an event or a rejection.
3. A write that contains a forbidden value is rejected whole, and changes nothing.
4. A partial access has side effects only on the bytes that it touches.
5. A guest write can't change a locked field, or a write-once bit that has been written.
6. A guest that moves to another host finds its registers as it left them, or the move is refused.
7. No guest access can crash the host.

## Other rules
- An access needn't be aligned, and may cover several registers and the gaps between them. It's
  rejected as `:unmapped` only if it touches no register.
- A write uses the lowest `size` bytes of its value, and ignores the rest.
- A partial write is checked together with its fields' other bytes, so each step of a value that's
  written in pieces has to be allowed.
- A write is also rejected if ignoring its already-written bytes would leave a forbidden value.
- A lock takes effect after the write that sets it. It doesn't stop a read from clearing a field.
- A write to locked bits, or to write-once bits that have been written, triggers no event for them.
  Being locked doesn't use up a write-once field.
- The host's `set` triggers no event, and neither uses up a write-once field nor opens it again.
- A reset value has to be allowed, and so does a value that the host sets.
- Two layouts share their ids if they describe the same registers and fields in the same order, with
  the same names, places and access. `get` and `set` panic on any other layout's id, and `events` on
  its outcome. An outcome has no events for its fields.
- `events` also panics on an outcome that has an event for a field with no trigger in this layout.
- A name can't be empty or have a dot.
- To be restored, each saved register has to keep its name, address and size, and each saved field
  its name, bits, access and lock. A constant has to keep its value, and any other value has to be
  allowed. A hidden field may move or change its width.
- A register that the layout doesn't have is one mismatch, and its fields aren't listed.
- Reset values, triggers, limits and reserved bits may differ between hosts. So after a move, a
  write may be rejected that wasn't before.
- A field that wasn't saved starts at its reset value, which has to be zero unless it's hidden.
- A snapshot is refused if it has used up only some of a write-once field's bits in one byte.
