# Notes

## Open questions about the spec
- **Is a forbidden value rejected when its field is locked, and would have ignored it?** Yes. The
  spec says that a write "containing" one is rejected, and makes no exception.
- **Does a partial write use up all of a write-once field?** No, just the bytes that it touches, since
  the spec allows no side effect on the others. So a guest can write a 64-bit address in two halves.
- **How alike must two hosts' layouts be?** The spec doesn't say. Saved state is accepted only if the
  guest would find each of its fields in the same place, with the same behavior and value.

## Rules that must always hold
1. No guest write changes a bit that the host owns.
2. A guest can't learn a hidden bit, whether from a value, an event or a rejection.
3. A write that contains a forbidden value is rejected whole, and changes nothing.
4. A partial access has side effects only on the bytes that it touches.
5. A guest write can't change a locked field, or a write-once bit that has been written.
6. A guest that moves to another host finds its registers as it left them, or the move is refused.
7. No guest access can crash the host.
