import guestregs { Bank, Fault, Incompatible, InvalidValue, Layout, Mismatch, Outcome, Register }
import guestregs { Snapshot }
import random { Rng }
import ./helpers { id }
import ./model { Model, ModelField, Reply, number_of }
import ./model_snapshot { plain_mismatches, plain_restore, plain_save }
import ./move_helpers { moved }
import ./samples { alter_snapshot, few_words, sample_bits, sample_bytes, sample_registers }
import ./samples { sample_aliased_registers, sample_large_registers, words_of }
import ./samples { sample_earlier_registers, sample_optional_registers, sample_releases }

type Answer = accepted(Reply) | rejected(Fault)

fn answer(access: fn() -> Reply fails Fault) -> Answer {
  :accepted(access() catch fault { return :rejected(fault) })
}

// Also checks that the ways of asking about events agree with each other.
fn reply_of(outcome: Outcome, bank: Bank, model: Model) -> Reply {
  events = bank.events(outcome)
  expect outcome.has_events() == not events.is_empty()
  for item in model.fields {
    bits = events.first_where(event => event.path == item.path)?.bits else 0
    expect outcome.event_bits(id(bank, item.path)) == bits
  }

  Reply { value: outcome.value, events: events.sorted_by(event => event.path) }
}

fn refusal(change: fn() fails InvalidValue) -> InvalidValue? {
  change() catch e { return e }
  none
}

fn compare_guest_access(edit rng: Rng, edit bank: Bank, edit model: Model, words: [u64]) {
  (address, size) = sample_bytes(edit rng, words)
  if rng.chance(0.3) {
    real = answer(() => reply_of(bank.read(address, size), bank, model))
    expect real == answer(() => model.read(address, size))
  } else {
    value = sample_bits(edit rng, 64)
    real = answer(() => reply_of(bank.write(address, size, value), bank, model))
    expect real == answer(() => model.write(address, size, value))
  }
}

fn compare_host_change(edit rng: Rng, edit bank: Bank, edit model: Model) {
  if model.fields.is_empty() { return }
  index = rng.below(model.fields.size)
  field = id(bank, model.fields[index].path)
  value = sample_bits(edit rng, min(model.fields[index].field.width + rng.below(2), 64))
  real = refusal(() => bank.set(field, value))
  expect real == refusal(() => model.set(index, value))
}

// The other host describes the same fields, but the order of its registers may differ. The model
// carries on as it was, since the guest shouldn't notice the move.
fn migrated(bank: Bank, registers: [Register], edit rng: Rng) -> Bank {
  moved(bank, Bank.new(Layout.new(rng.sample(registers, registers.size))))
}

test "a bank agrees with the plain model, on any layout" (seed: u64) {
  var rng = random.new(seed)
  registers = sample_registers(edit rng)
  compare_steps(edit rng, registers, few_words)
}

test "a bank agrees with the plain model, on a layout with aliases" (seed: u64) {
  var rng = random.new(seed)
  registers = sample_aliased_registers(edit rng)
  compare_steps(edit rng, registers, words_of(registers))
}

test "a bank agrees with the plain model, on a layout with optional fields" (seed: u64) {
  var rng = random.new(seed)
  registers = sample_optional_registers(edit rng)
  compare_steps(edit rng, registers, few_words)
}

fn compare_steps(edit rng: Rng, registers: [Register], words: [u64]) {
  var bank = Bank.new(Layout.new(registers)), model = Model.new(registers)
  for _ in 0..100 {
    match rng.below(50) {
      0 => {
        bank.reset()
        model = Model.new(registers)
      }
      1 => bank = migrated(bank, registers, edit rng)
      2..=10 => compare_host_change(edit rng, edit bank, edit model)
      else => compare_guest_access(edit rng, edit bank, edit model, words)
    }

    for index, item in model.fields {
      expect bank.get(id(bank, item.path)) == number_of(model.value_of(index))
    }
  }
}

test "a large bank agrees with the plain model in every word, before and after it moves" (
  seed: u64,
) {
  var rng = random.new(seed)
  registers = sample_large_registers(edit rng)
  var bank = Bank.new(Layout.new(registers)), model = Model.new(registers)
  for _ in 0..3 {
    for word in words_of(registers) {
      compare_guest_access(edit rng, edit bank, edit model, [word])
      if rng.chance(0.2) { compare_host_change(edit rng, edit bank, edit model) }
    }

    // Each move puts the registers in another order.
    saved = bank.save().registers.sorted_by(register => register.name)
    expect saved == plain_save(model).registers.sorted_by(register => register.name)
    bank = migrated(bank, registers, edit rng)
  }
}

test "saving, checking and restoring agree with the plain model, on any snapshot" (seed: u64) {
  var rng = random.new(seed)
  registers = sample_registers(edit rng)
  compare_snapshots(edit rng, registers, few_words)
}

test "saving, checking and restoring agree with the plain model, on a large layout" (seed: u64) {
  var rng = random.new(seed)
  registers = sample_large_registers(edit rng)
  compare_snapshots(edit rng, registers, words_of(registers))
}

test "saving, checking and restoring agree with the plain model, with aliases" (seed: u64) {
  var rng = random.new(seed)
  registers = sample_aliased_registers(edit rng)
  compare_snapshots(edit rng, registers, words_of(registers))
}

test "saving, checking and restoring agree with the plain model, with optional fields" (seed: u64) {
  var rng = random.new(seed)
  registers = sample_optional_registers(edit rng)
  compare_snapshots(edit rng, registers, few_words)
}

fn compare_snapshots(edit rng: Rng, registers: [Register], words: [u64]) {
  var bank = Bank.new(Layout.new(registers)), model = Model.new(registers)
  for _ in 0..max(20, words.size) { compare_guest_access(edit rng, edit bank, edit model, words) }
  expect bank.save() == plain_save(model)

  described = if rng.chance(0.5) { copy registers } else { rng.sample(registers, registers.size) }
  var target = Bank.new(Layout.new(described)), target_model = Model.new(described)
  for _ in 0..8 {
    var saved = bank.save()
    for _ in 0..rng.below(4) { alter_snapshot(edit rng, edit saved) }
    mismatches = plain_mismatches(saved, target_model)
    expect saved.mismatches(target.layout) == mismatches
    if mismatches.is_empty() {
      target.restore(saved)
      target_model = plain_restore(saved, described)
    } else {
      expect target.restore(saved) fails Incompatible(e) and e.mismatches == mismatches
    }

    compare_guest_access(edit rng, edit target, edit target_model, words)
    expect target.save() == plain_save(target_model)
  }
}

// The model carries on as it was, so a value or a used-up bit that was lost on the way would show.
test "a guest that moves to an earlier layout and back doesn't notice" (seed: u64) {
  var rng = random.new(seed)
  registers = sample_optional_registers(edit rng)
  var bank = Bank.new(Layout.new(registers)), model = Model.new(registers)
  for _ in 0..10 {
    earlier = sample_earlier_registers(edit rng, registers)
    var back = Bank.new(Layout.new(earlier))
    mismatches = plain_mismatches(plain_save(model), Model.new(earlier))
    expect bank.save().mismatches(back.layout) == mismatches
    if mismatches.is_empty() {
      back.restore(bank.save())
      for word in words_of(registers) { expect peek(back, word) == peek(bank, word) }
      returning = back.save()
      refused = returning.mismatches(bank.layout)
      expect refused == plain_mismatches(returning, model)
      expect refused.all(mismatch => has_lost_its_lock(mismatch, Model.new(earlier)))
      if refused.is_empty() { bank.restore(returning) }
    }

    compare_host_change(edit rng, edit bank, edit model)
    for _ in 0..3 {
      compare_guest_access(edit rng, edit bank, edit model, few_words)
    }

    expect bank.save() == plain_save(model)
  }
}

// The one thing that stops a guest's return: an optional alias was left out on the earlier layout,
// where its target locks nothing, but it's unlocking on the later one.
fn has_lost_its_lock(mismatch: Mismatch, earlier: Model) -> Bool {
  alias = earlier.fields.first_where(item => item.path == mismatch.name)?.field else return false
  mismatch.difference is :new_unlock
    and alias.is_optional
    and not earlier.fields.any(item => item.field.locked_by == alias.alias_of)
}

// Reads a copy, so that nothing is cleared.
fn peek(take bank: Bank, word: u64) -> u64 { bank.read(word, 8).value }

// Uses a bank of a random layout, and tries to move it to another release after each step. After an
// accepted move, `check` gets the guest's model and snapshot, that release, and the bank there.
fn try_moves(edit rng: Rng, check: fn(Model, Snapshot, Model, Bank)) {
  (registers, others) = sample_releases(edit rng)
  var bank = Bank.new(Layout.new(registers)), model = Model.new(registers)
  var target = Bank.new(Layout.new(others))
  release = Model.new(others)
  for _ in 0..6 {
    saved = bank.save()
    expect saved == plain_save(model)
    expect saved.mismatches(bank.layout) == []
    mismatches = saved.mismatches(target.layout)
    expect mismatches == plain_mismatches(saved, release)
    if mismatches.is_empty() {
      target.restore(saved)
      check(model, saved, release, target)
    }

    if rng.chance(0.5) {
      compare_host_change(edit rng, edit bank, edit model)
    } else {
      compare_guest_access(edit rng, edit bank, edit model, words_of(registers))
    }
  }
}

// Whether a guest can change a field's value with one write, of all zeros or all ones, to any byte.
fn can_change(bank: Bank, path: Str, registers: [Register]) -> Bool {
  field = id(bank, path)
  for register in registers {
    for byte in 0..register.size {
      for value in [u64(0), 0xff] {
        var after = copy bank
        _ = after.write(register.address + u64(byte), 1, value) catch _ { continue }
        if after.get(field) != bank.get(field) { return true }
      }
    }
  }

  false
}

test "a field that was locked is still locked by the same key, after a move to any release" (
  seed: u64,
) {
  var rng = random.new(seed)
  for _ in 0..10 {
    try_moves(edit rng, (source, _, release, target) => {
      for item in source.fields {
        key = item.field.locked_by else continue
        if item.field.access is :reserved or not source.is_locked(item.field) { continue }
        expect release.fields.first_where(other => other.path == item.path)?.field.locked_by == key
        expect target.get(id(target, key)) != 0
        expect not can_change(target, item.path, release.registers)
      }
    })
  }
}

fn has_path(saved: Snapshot, path: Str) -> Bool {
  saved.registers.any(owner => owner.fields.any(field => "{owner.name}.{field.name}" == path))
}

test "a saved key that no alias could clear can't be cleared, after a move to any release" (
  seed: u64,
) {
  var rng = random.new(seed)
  for _ in 0..10 {
    try_moves(edit rng, (source, saved, release, target) => {
      for ModelField { path, field, .. } in source.fields {
        if field.access is not :write_one_to_set or not has_path(saved, path) { continue }
        if not release.fields.any(other => other.field.locked_by == path) { continue }
        aliases = source.fields.filter(other => other.field.alias_of == path)
        if not aliases.all(alias => alias.field.access is :read_only | :write_one_to_set) {
          continue
        }

        var locked = copy target
        locked.set(id(locked, path), (1 << field.width) - 1)
        expect not can_change(locked, path, release.registers)
      }
    })
  }
}

test "a guest can't tell two banks apart by their hidden fields" (seed: u64) {
  var rng = random.new(seed)
  registers = sample_registers(edit rng)
  compare_secrets(edit rng, registers)
}

test "nor can it through aliases" (seed: u64) {
  var rng = random.new(seed)
  registers = sample_aliased_registers(edit rng)
  compare_secrets(edit rng, registers)
}

fn compare_secrets(edit rng: Rng, registers: [Register]) {
  model = Model.new(registers)
  layout = Layout.new(registers)
  var first = Bank.new(layout), second = Bank.new(layout)
  for _ in 0..50 {
    for item in model.fields {
      if item.field.access is :hidden {
        second.set(id(second, item.path), sample_bits(edit rng, item.field.width))
      }
    }

    (address, size) = sample_bytes(edit rng, few_words)
    value = sample_bits(edit rng, 64)
    written = answer(() => reply_of(first.write(address, size, value), first, model))
    expect written == answer(() => reply_of(second.write(address, size, value), second, model))
    seen = answer(() => reply_of(first.read(address, size), first, model))
    expect seen == answer(() => reply_of(second.read(address, size), second, model))
  }
}
