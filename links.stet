// How an access that touches an alias reaches the values that its fields stand for.
import ./layout { FieldId }

// An alias, and the fields that it gets its value from. One with no mask has its target there.
internal data Link { field: FieldId, target: FieldId, mask: FieldId }

// The value that it shows, at its own position.
fn Link.shown(self, state: [u64]) -> u64 {
  @field.span.place(
    @target.span.extract(state[@target.word]) & @mask.span.extract(state[@mask.word])
  )
}

internal fn shown_by(links: [Link], state: [u64]) -> u64 {
  var bits = u64(0)
  for link in links { bits |= link.shown(state) }
  bits
}
