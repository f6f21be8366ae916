// Checks each alias against the fields that it names, and links it to them.
part of layout

// What a word's aliases show, each at its own position.
internal fn Layout.alias_bits(self, index: Size, state: [u64]) -> u64 {
  require index < @words().size, state.size >= @words().size

  claim result == @alias_bits_in(index, state)

  var bits = u64(0)
  for done, link in @links[index] {
    invariant bits == shown_in(@links[index][..done], state)

    bits |= link.shown(state)
  }

  bits & @words()[index].aliased
}

// Passes a write to each of a word's links in turn.
internal fn Layout.write_links(self, index: Size, edit state: [u64], open: u64, data: u64) {
  require index < @words().size, state.size >= @words().size

  claim every word in 0..state.size {
    state[word] == after_links(@links_in(index), word, (old state)[word], open, data)
  }

  for done, link in @links[index] {
    invariant every word in 0..state.size {
      state[word] == after_links(@links[index][..done], word, (old state)[word], open, data)
    }

    state[link.target.word] = link.written(state[link.target.word], open, data)
  }
}

// Whether a write to a word's links offers a forbidden value, or would leave one if nothing were
// locked.
internal fn Layout.links_forbid(self, index: Size, state: [u64], touched: u64, data: u64) -> Bool {
  require index < @words().size, state.size >= @words().size

  claim result == @links_reject(index, state, touched, data)

  for done, link in @links[index] {
    invariant every earlier in @links[index][..done] {
      not @rejects(index, earlier, state, touched, data)
    }

    if link.field.span.mask & touched == 0 { continue }
    values = @tables.slot(link.target).limit else continue
    bits = state[link.target.word]
    offered = link.target.span.extract(link.written(bits, touched, data))
    if link.field.access is :read_write and not values.has(offered) { return true }
    after = links.preview(@links[index], link.target.word, bits, touched, data)
    if not values.has(link.target.span.extract(after)) { return true }
  }

  false
}

// If a field is an unlocking alias, returns its target. That's a write-one-to-set key, whose lock
// the guest couldn't undo without such an alias.
internal fn Layout.unlocking_target(self, slot: Slot) -> FieldId? {
  claim result == @unlocking_target_spec(slot)
  claim if result is some(key) { @has(key) }

  proof unfold @unlocking_target_spec(slot)
  proof unfold are_keys_of(@tables.key_paths, @tables.words)
  alias = try slot.alias
  if slot.access is not (:read_write | :write_one_to_clear) { return none }
  if not @tables.key_paths.has(alias.target) { return none }
  key = try @field(alias.target)
  if key.access is :write_one_to_set { key } else { none }
}

// Checks all that an alias, or a mask, can get wrong by itself.
fn alias_flaw(field: Field) -> Flaw? {
  is_alias = field.alias_of is not none
  is_read_only = field.access is :read_only
  if field.masked_by is not none and not (is_alias and is_read_only) { return :needless_mask }
  if not is_alias { return none }
  if not is_read_only and not field.access.is_rewritable() { return :alias_access }
  if field.reset != 0 or field.allowed is not :any or field.locked_by is not none {
    return :bad_alias
  }

  none
}

fn Tables.check_aliases(self) fails InvalidLayout {
  claim if succeeds and own_all_slots(@registers, @words) {
    every word in @words {
      every slot in word.slots { @has_valid_target_and_mask(slot) }
    }
  }

  for done, register in @registers {
    invariant every earlier in @registers[..done] {
      every at in earlier.first_slot..earlier.end_slot {
        @has_valid_target_and_mask(@words[earlier.word].slots[at])
      }
    }

    for next in register.first_slot..register.end_slot {
      invariant every at in register.first_slot..next {
        @has_valid_target_and_mask(@words[register.word].slots[at])
      }

      slot = @words[register.word].slots[next]
      if @target_or_mask_flaw(slot) is some(flaw) {
        fail InvalidLayout { name: path_of(register.name, slot.name), flaw }
      }
    }
  }
}

fn Tables.target_or_mask_flaw(self, slot: Slot) -> Flaw? {
  claim (result is none) == @has_valid_target_and_mask(slot)

  alias = try slot.alias
  target = @find_target_or_mask(alias.target, slot) else return :bad_target
  if alias.mask is some(path) and @find_target_or_mask(path, slot) is none { return :bad_mask }

  // Otherwise the alias would be a way around its target's access.
  is_fixed = target.access is :read_only | :constant | :write_once
  if is_fixed and slot.access is not :read_only { :fixed_target } else { none }
}

// Finds a field, if it can be this alias's target or mask.
fn Tables.find_target_or_mask(self, path: Str, alias: Slot) -> FieldId? {
  field = try @field(path)
  is_fit = field.access is not (:hidden | :reserved)
    and @slot(field).alias is none
    and field.span.largest() == alias.span.largest()
  if is_fit { field } else { none }
}

// A word with no alias has no links. In any other, the fields that could share a value with an
// alias have them too, so that a write can take them all in order.
fn Tables.compile_links(self, index: Size) -> List<Link> {
  claim result.all(link => @has(link.target) and @has(link.mask))
  claim if every slot in @words[index].slots { @has_valid_target_and_mask(slot) } {
    @are_links_of(index, result)
  }

  word = @words[index]
  var found = List<Link>()
  if word.aliased == 0 { return found }
  for at in 0..word.slots.size {
    invariant every link in found { @is_link(index, link) }
    invariant every earlier in 0..at {
      if @has_valid_target_and_mask(word.slots[earlier]) and needs_link(word.slots[earlier]) {
        any link in found { link.field.slot == earlier }
      }
    }

    if @link_of(index, at) is some(link) { found.push(link) }
  }

  found.sort_by_int(link => link.rank())
  found
}

fn Tables.link_of(self, index: Size, at: Size) -> Link? {
  claim if result is some(link) { @is_link(index, link) and link.field.slot == at }
  claim if @has_valid_target_and_mask(@words[index].slots[at])
      and needs_link(@words[index].slots[at]) {
    result is not none
  }

  field = @id_of(index, at)
  alias = @slot(field).alias else {
    return if field.access.is_rewritable() {
      Link { field, target: field, mask: field }
    } else {
      none
    }
  }

  target = try @field(alias.target)
  Link { field, target, mask: try @field(alias.mask else alias.target) }
}
