// Times a busy host: 256 virtual CPUs share a layout of 400 registers, make 200 million accesses,
// and are moved to another host ten times.
//
// The host asks which fields triggered with `bank.events`. With the argument `ids`, it asks
// `outcome.triggered` about each of the register's fields that has a trigger.
import bytes
import guestregs { Access, Allowed, Bank, Field, FieldId, Layout, Outcome, Register, Snapshot }
import guestregs { Trigger }
import random { Rng }

const blocks: [u64; 4] = [0x1000, 0x4000_0000, 0xfee0_0000, 0x7f00_0000_0000]
const registers_per_block = 100
const busy_register_count = 36
const bank_count = 256
const move_count = 10
const accesses_per_move = 20_000_000

// The guests repeat a plan, which is too long for the processor to learn its branches.
const plan_size = 1 << 16

// There are enough of the first two kinds for a tenth of all fields to be limited.
const common_accesses = [Access.read_write, :read_write, :read_write, :read_only]

fn pick<T: Copy>(edit rng: Rng, choices: [T]) -> T {
  rng.choice(choices) else panic("there's nothing to pick")
}

fn any_bits(edit rng: Rng, width: Int) -> u64 { rng.next() >> (64 - width) }

fn any_limit(edit rng: Rng, width: Int, reset: u64) -> Allowed {
  values = List.filled_by(rng.between(1, 4), _ => any_bits(edit rng, width))
  match rng.below(3) {
    0 => :one_of(values + [reset])
    1 => :except(values.filter(value => value != reset))
    else => :between(reset / 2, max(reset, values[0]))
  }
}

fn any_field(edit rng: Rng, name: Str, bit: Int, width: Int) -> Field {
  access = if rng.chance(0.3) {
    pick(edit rng, common_accesses)
  } else {
    pick(edit rng, Access.all)
  }

  reset = if access is :reserved or rng.chance(0.5) { 0 } else { any_bits(edit rng, width) }
  is_limited = access is :read_write | :write_once and rng.chance(0.26)
  allowed = if is_limited { any_limit(edit rng, width, reset) } else { Allowed.any }
  trigger = if rng.chance(0.25) { rng.choice(Trigger.all) } else { none }
  Field { name, bit, width, access, reset, allowed, trigger }
}

fn any_fields(edit rng: Rng, size: Int) -> List<Field> {
  count = rng.between(3, 7)
  room = 8 * size / count
  List.filled_by(count, i => {
    name = "{pick(edit rng, ["enable", "mode", "pending", "base", "threshold"])}{i}"
    any_field(edit rng, name, i * room, rng.between(1, room))
  })
}

fn describe(edit rng: Rng) -> List<Register> {
  var registers = List<Register>(), keys = List<Text>()
  for block, start in blocks {
    var address = start
    for i in 0..registers_per_block {
      size = pick(edit rng, [4, 8])
      address = address.round_up(u64(size))
      name = "unit{block}_control{i}"
      fields = any_fields(edit rng, size)
      for field in fields {
        if field.width == 1 and field.access.is_readable { keys.push("{name}.{field.name}") }
      }

      registers.push(Register { name, address, size, fields })
      address += u64(size)
    }
  }

  for edit register in registers {
    for edit field in register.fields {
      if rng.chance(0.1) { field.locked_by = rng.choice(keys) }
    }
  }

  registers
}

fn allowed_value(edit rng: Rng, field: Field) -> u64 {
  if field.access is :reserved { return 0 }
  value = any_bits(edit rng, field.width)
  match field.allowed {
    :any => value
    :between(low, high) => low + value % (high - low + 1)
    :one_of(values) => pick(edit rng, values)
    :except(values) => if values.has(value) { field.reset } else { value }
  }
}

data GuestAccess { address: u64, value: u64, register: u16, size: u8, is_write: Bool }

fn any_access(edit rng: Rng, registers: [Register], busy: [Int]) -> GuestAccess {
  index = if rng.chance(0.9) { pick(edit rng, busy) } else { rng.below(registers.size) }
  register = registers[index]
  var value = u64(0)
  for field in register.fields { value |= allowed_value(edit rng, field) << field.bit }

  // A few accesses are wrong: they miss every register, or write whatever comes to hand.
  if rng.chance(0.035) { value = rng.next() }
  stray: u64 = if rng.chance(0.005) { 0x10_0000 } else { 0 }

  size = if rng.chance(0.75) { register.size } else { pick(edit rng, [1, 2, register.size / 2]) }
  offset = size * rng.below(register.size / size)
  GuestAccess {
    address: register.address + u64(offset) + stray,
    value: value >> (8 * offset),
    register: u16(index),
    size: u8(size),
    is_write: rng.chance(0.5),
  }
}

// The host gets a field, or sets it if there's a value.
data HostAccess { field: FieldId, value: u64? }

fn id_of(layout: Layout, register: Register, field: Field) -> FieldId {
  layout.field("{register.name}.{field.name}") else panic("it was described")
}

fn any_host_access(edit rng: Rng, layout: Layout, register: Register) -> HostAccess {
  field = pick(edit rng, register.fields)
  is_set = field.access.is_settable_by_host and rng.chance(0.5)
  value = if is_set { some(allowed_value(edit rng, field)) } else { none }
  HostAccess { field: id_of(layout, register, field), value }
}

// `host` has an access for every tenth in `guest`, and `watched` the triggers of each register.
data Plan { guest: List<GuestAccess>, host: List<HostAccess>, watched: List<List<FieldId>> }

fn Plan.new(edit rng: Rng, registers: [Register], layout: Layout) -> Plan {
  busy = List.filled_by(busy_register_count, _ => rng.below(registers.size))
  guest = List.filled_by(plan_size, _ => any_access(edit rng, registers, busy))
  host = List.filled_by(plan_size.ceil_div(10), i => {
    any_host_access(edit rng, layout, registers[guest[10 * i].register])
  })

  watched = registers.map(register => {
    triggers = register.fields.filter(field => field.trigger is not none)
    triggers.map(field => id_of(layout, register, field))
  })

  Plan { guest, host, watched }
}

data Totals { checksum: u64 = 0, events: Int = 0, rejected: Int = 0, encoded_bytes: Int = 0 }

fn Totals.add(edit self, value: u64) { @checksum = @checksum.rotate_left(1) ^ value }

fn Totals.list_events(edit self, bank: Bank, outcome: Outcome) {
  for event in bank.events(outcome) {
    @add(event.bits ^ u64(event.path.size))
    @events += 1
  }
}

fn Totals.test_events(edit self, fields: [FieldId], outcome: Outcome) {
  for field in fields { @events += Int(outcome.triggered(field)) }
}

fn run_burst(
  edit bank: Bank,
  plan: Plan,
  first: Int,
  count: Int,
  by_id: Bool,
  edit totals: Totals,
) {
  for i in first..first + count {
    access = plan.guest[i]
    outcome = (if access.is_write {
      bank.write(access.address, access.size, access.value)
    } else {
      bank.read(access.address, access.size)
    }) catch _ {
      totals.rejected += 1
      continue
    }

    totals.add(outcome.value)
    if outcome.has_events() {
      if by_id {
        totals.test_events(plan.watched[access.register], outcome)
      } else {
        totals.list_events(bank, outcome)
      }
    }

    if i % 10 == 0 {
      host = plan.host[i / 10]
      match host.value {
        some(value) => bank.set(host.field, value) catch e { panic("{e}") }
        none => totals.add(bank.get(host.field))
      }
    }
  }
}

fn run_guests(edit banks: [Bank], plan: Plan, by_id: Bool, edit rng: Rng, edit totals: Totals) {
  var left = accesses_per_move, next = 0
  while left > 0 {
    count = min(rng.between(24, 48), left)
    if next + count > plan_size { next = 0 }
    run_burst(edit banks[rng.below(bank_count)], plan, next, count, by_id, edit totals)
    next += count
    left -= count
  }
}

fn moved(bank: Bank, layout: Layout, edit totals: Totals) -> Bank {
  encoded = bytes.encode(bank.save())
  totals.encoded_bytes += encoded.size
  saved = bytes.try_decode<Snapshot>(encoded) else panic("it should read back")
  if not saved.mismatches(layout).is_empty() { panic("the hosts should be alike") }
  var restored = Bank.new(layout)
  restored.restore(saved)
  restored
}

fn main() {
  by_id = Env.args().any(arg => arg == "ids")
  var rng = random.new(1), totals = Totals {}
  registers = describe(edit rng)
  layout = Layout.new(registers)
  other_layout = Layout.new(registers)
  plan = Plan.new(edit rng, registers, layout)
  var banks = List.filled_by(bank_count, _ => Bank.new(layout))
  var other_banks = List.filled_by(bank_count, _ => Bank.new(other_layout))

  var accessing = 0s, moving = 0s
  for _ in 0..move_count {
    start = Clock.monotonic()
    run_guests(edit banks, plan, by_id, edit rng, edit totals)
    paused = Clock.monotonic()
    for i, bank in banks { other_banks[i] = moved(bank, other_layout, edit totals) }
    accessing += paused - start
    moving += Clock.monotonic() - paused
  }

  for bank in other_banks {
    for host in plan.host { totals.add(bank.get(host.field)) }
  }

  Console.print("{registers.sum(register => register.fields.size)} fields, {totals}")
  Log.line("accesses {accessing}, moves {moving}")
}
