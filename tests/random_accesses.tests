// Random runs of accesses and host's calls, compared with the plain model.
import guestregs { Bank, Layout, Register }
import random { Rng }
import ./helpers { id }
import ./model { Model, number_of }
import ./model_helpers { compare_guest_access, compare_host_change }
import ./model_snapshot { plain_save }
import ./move_helpers { moved }
import ./samples { few_words, sample_aliased_registers, sample_large_registers }
import ./samples { sample_optional_registers, sample_registers, words_of }

// The other host describes the same fields, but the order of its registers may differ. The model
// carries on as it was, since the guest shouldn't notice the move.
fn migrated(bank: Bank, registers: [Register], edit rng: Rng) -> Bank {
  moved(bank, Bank.new(Layout.new(rng.sample(registers, registers.size))))
}

fn compare_steps(edit rng: Rng, registers: [Register], words: [u64]) {
  var bank = Bank.new(Layout.new(registers)), model = Model.new(registers)
  for _ in 0..100 {
    match rng.below(50) {
      0 => {
        bank.reset()
        model = Model.new(registers)
      }
      1 => bank = migrated(bank, registers, edit rng)
      2..=10 => compare_host_change(edit rng, edit bank, edit model)
      else => compare_guest_access(edit rng, edit bank, edit model, words)
    }

    for index, item in model.fields {
      expect bank.get(id(bank, item.path)) == number_of(model.value_of(index))
    }
  }
}

test "a bank agrees with the plain model, on any layout" (seed: u64) {
  var rng = random.new(seed)
  registers = sample_registers(edit rng)
  compare_steps(edit rng, registers, few_words)
}

test "a bank agrees with the plain model, on a layout with aliases" (seed: u64) {
  var rng = random.new(seed)
  registers = sample_aliased_registers(edit rng)
  compare_steps(edit rng, registers, words_of(registers))
}

test "a bank agrees with the plain model, on a layout with optional fields" (seed: u64) {
  var rng = random.new(seed)
  registers = sample_optional_registers(edit rng)
  compare_steps(edit rng, registers, few_words)
}

test "a large bank agrees with the plain model in every word, before and after it moves" (
  seed: u64,
) {
  var rng = random.new(seed)
  registers = sample_large_registers(edit rng)
  var bank = Bank.new(Layout.new(registers)), model = Model.new(registers)
  for _ in 0..3 {
    for word in words_of(registers) {
      compare_guest_access(edit rng, edit bank, edit model, [word])
      if rng.chance(0.2) { compare_host_change(edit rng, edit bank, edit model) }
    }

    // Each move puts the registers in another order.
    saved = bank.save().registers.sorted_by(register => register.name)
    expect saved == plain_save(model).registers.sorted_by(register => register.name)
    bank = migrated(bank, registers, edit rng)
  }
}
