// Moves between random releases of a device, whose layouts differ in a few fields.
import guestregs { Bank, Layout, Mismatch, Register, Snapshot }
import random { Rng }
import ./helpers { id }
import ./model { Model, ModelField }
import ./model_helpers { compare_guest_access, compare_host_change }
import ./model_snapshot { plain_mismatches, plain_save }
import ./samples { few_words, sample_earlier_registers, sample_optional_registers }
import ./samples { sample_releases, words_of }

// Reads a copy, so that nothing is cleared.
fn peek(take bank: Bank, word: u64) -> u64 { bank.read(word, 8).value }

// The one thing that stops a guest's return: an optional alias was left out on the earlier layout,
// where its target locks nothing, but it's unlocking on the later one.
fn has_lost_its_lock(mismatch: Mismatch, earlier: Model) -> Bool {
  alias = earlier.fields.first_where(item => item.path == mismatch.name)?.field else return false
  mismatch.difference is :new_unlock
    and alias.is_optional
    and not earlier.fields.any(item => item.field.locked_by == alias.alias_of)
}

// Uses a bank of a random layout, and tries to move it to another release after each step. After an
// accepted move, `check` gets the guest's model and snapshot, that release, and the bank there.
fn try_moves(edit rng: Rng, check: fn(Model, Snapshot, Model, Bank)) {
  (registers, others) = sample_releases(edit rng)
  var bank = Bank.new(Layout.new(registers)), model = Model.new(registers)
  var target = Bank.new(Layout.new(others))
  release = Model.new(others)
  for _ in 0..6 {
    saved = bank.save()
    expect saved == plain_save(model)
    expect saved.mismatches(bank.layout) == []
    mismatches = saved.mismatches(target.layout)
    expect mismatches == plain_mismatches(saved, release)
    if mismatches.is_empty() {
      target.restore(saved)
      check(model, saved, release, target)
    }

    if rng.chance(0.5) {
      compare_host_change(edit rng, edit bank, edit model)
    } else {
      compare_guest_access(edit rng, edit bank, edit model, words_of(registers))
    }
  }
}

// Whether a guest can change a field's value with one write, of all zeros or all ones, to any byte.
fn can_change(bank: Bank, path: Str, registers: [Register]) -> Bool {
  field = id(bank, path)
  for register in registers {
    for byte in 0..register.size {
      for value in [u64(0), 0xff] {
        var after = copy bank
        _ = after.write(register.address + u64(byte), 1, value) catch _ { continue }
        if after.get(field) != bank.get(field) { return true }
      }
    }
  }

  false
}

fn has_path(saved: Snapshot, path: Str) -> Bool {
  saved.registers.any(owner => owner.fields.any(field => "{owner.name}.{field.name}" == path))
}

// The model carries on as it was, so a value or a used-up bit that was lost on the way would show.
test "a guest that moves to an earlier layout and back doesn't notice" (seed: u64) {
  var rng = random.new(seed)
  registers = sample_optional_registers(edit rng)
  var bank = Bank.new(Layout.new(registers)), model = Model.new(registers)
  for _ in 0..10 {
    earlier = sample_earlier_registers(edit rng, registers)
    var back = Bank.new(Layout.new(earlier))
    mismatches = plain_mismatches(plain_save(model), Model.new(earlier))
    expect bank.save().mismatches(back.layout) == mismatches
    if mismatches.is_empty() {
      back.restore(bank.save())
      for word in words_of(registers) { expect peek(back, word) == peek(bank, word) }
      returning = back.save()
      refused = returning.mismatches(bank.layout)
      expect refused == plain_mismatches(returning, model)
      expect refused.all(mismatch => has_lost_its_lock(mismatch, Model.new(earlier)))
      if refused.is_empty() { bank.restore(returning) }
    }

    compare_host_change(edit rng, edit bank, edit model)
    for _ in 0..3 {
      compare_guest_access(edit rng, edit bank, edit model, few_words)
    }

    expect bank.save() == plain_save(model)
  }
}

test "a field that was locked is still locked by the same key, after a move to any release" (
  seed: u64,
) {
  var rng = random.new(seed)
  for _ in 0..10 {
    try_moves(edit rng, (source, _, release, target) => {
      for item in source.fields {
        key = item.field.locked_by else continue
        if item.field.access is :reserved or not source.is_locked(item.field) { continue }
        expect release.fields.first_where(other => other.path == item.path)?.field.locked_by == key
        expect target.get(id(target, key)) != 0
        expect not can_change(target, item.path, release.registers)
      }
    })
  }
}

test "a saved key that no alias could clear can't be cleared, after a move to any release" (
  seed: u64,
) {
  var rng = random.new(seed)
  for _ in 0..10 {
    try_moves(edit rng, (source, saved, release, target) => {
      for ModelField { path, field, .. } in source.fields {
        if field.access is not :write_one_to_set or not has_path(saved, path) { continue }
        if not release.fields.any(other => other.field.locked_by == path) { continue }
        aliases = source.fields.filter(other => other.field.alias_of == path)
        if not aliases.all(alias => alias.field.access is :read_only | :write_one_to_set) {
          continue
        }

        var locked = copy target
        locked.set(id(locked, path), (1 << field.width) - 1)
        expect not can_change(locked, path, release.registers)
      }
    })
  }
}
