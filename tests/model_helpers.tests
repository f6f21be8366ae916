// Makes the same random call on a bank and on the plain model, and compares their answers.
import guestregs { Bank, Fault, InvalidValue, Outcome }
import random { Rng }
import ./helpers { id }
import ./model { Model, Reply }
import ./samples { sample_bits, sample_bytes }

pub type Answer = accepted(Reply) | rejected(Fault)

pub fn answer(access: fn() -> Reply fails Fault) -> Answer {
  :accepted(access() catch fault { return :rejected(fault) })
}

// Also checks that the ways of asking about events agree with each other.
pub fn reply_of(outcome: Outcome, bank: Bank, model: Model) -> Reply {
  events = bank.events(outcome)
  expect outcome.has_events() == not events.is_empty()
  for item in model.fields {
    bits = events.first_where(event => event.path == item.path)?.bits else 0
    expect outcome.event_bits(id(bank, item.path)) == bits
  }

  Reply { value: outcome.value, events: events.sorted_by(event => event.path) }
}

fn refusal(change: fn() fails InvalidValue) -> InvalidValue? {
  change() catch e { return e }
  none
}

pub fn compare_guest_access(edit rng: Rng, edit bank: Bank, edit model: Model, words: [u64]) {
  (address, size) = sample_bytes(edit rng, words)
  if rng.chance(0.3) {
    real = answer(() => reply_of(bank.read(address, size), bank, model))
    expect real == answer(() => model.read(address, size))
  } else {
    value = sample_bits(edit rng, 64)
    real = answer(() => reply_of(bank.write(address, size, value), bank, model))
    expect real == answer(() => model.write(address, size, value))
  }
}

pub fn compare_host_change(edit rng: Rng, edit bank: Bank, edit model: Model) {
  if model.fields.is_empty() { return }
  index = rng.below(model.fields.size)
  field = id(bank, model.fields[index].path)
  value = sample_bits(edit rng, min(model.fields[index].field.width + rng.below(2), 64))
  real = refusal(() => bank.set(field, value))
  expect real == refusal(() => model.set(index, value))
}
