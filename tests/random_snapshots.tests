// Snapshots that are altered at random, compared with the plain model.
import guestregs { Bank, Incompatible, Layout, Register }
import random { Rng }
import ./model { Model }
import ./model_helpers { compare_guest_access }
import ./model_snapshot { plain_mismatches, plain_restore, plain_save }
import ./samples { alter_snapshot, few_words, sample_aliased_registers, sample_large_registers }
import ./samples { sample_optional_registers, sample_registers, words_of }

fn compare_snapshots(edit rng: Rng, registers: [Register], words: [u64]) {
  var bank = Bank.new(Layout.new(registers)), model = Model.new(registers)
  for _ in 0..max(20, words.size) { compare_guest_access(edit rng, edit bank, edit model, words) }
  expect bank.save() == plain_save(model)

  described = if rng.chance(0.5) { copy registers } else { rng.sample(registers, registers.size) }
  var target = Bank.new(Layout.new(described)), target_model = Model.new(described)
  for _ in 0..8 {
    var saved = bank.save()
    for _ in 0..rng.below(4) { alter_snapshot(edit rng, edit saved) }
    mismatches = plain_mismatches(saved, target_model)
    expect saved.mismatches(target.layout) == mismatches
    if mismatches.is_empty() {
      target.restore(saved)
      target_model = plain_restore(saved, described)
    } else {
      expect target.restore(saved) fails Incompatible(e) and e.mismatches == mismatches
    }

    compare_guest_access(edit rng, edit target, edit target_model, words)
    expect target.save() == plain_save(target_model)
  }
}

test "saving, checking and restoring agree with the plain model, on any snapshot" (seed: u64) {
  var rng = random.new(seed)
  registers = sample_registers(edit rng)
  compare_snapshots(edit rng, registers, few_words)
}

test "saving, checking and restoring agree with the plain model, on a large layout" (seed: u64) {
  var rng = random.new(seed)
  registers = sample_large_registers(edit rng)
  compare_snapshots(edit rng, registers, words_of(registers))
}

test "saving, checking and restoring agree with the plain model, with aliases" (seed: u64) {
  var rng = random.new(seed)
  registers = sample_aliased_registers(edit rng)
  compare_snapshots(edit rng, registers, words_of(registers))
}

test "saving, checking and restoring agree with the plain model, with optional fields" (seed: u64) {
  var rng = random.new(seed)
  registers = sample_optional_registers(edit rng)
  compare_snapshots(edit rng, registers, few_words)
}
