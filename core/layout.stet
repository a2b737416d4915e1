// Checks a chip's description, and gives each register a numbered slot.
part listings, value_lemmas, values

import ./bits { Bits }
import ./bursts { BurstSize, Span }
import ./description {
  Access, Chip, Field, LockedGroup, Register, Wide, Width, listed_as, listed_bits, low_bits,
}
import ./joins { BadJoin, check_join }

// What's wrong with a description.
pub type Mistake =
  | address_taken(Register)
  | cannot_select_bank(Register)
  | default_too_wide(Register)
  | field_too_wide(Field)
  | unlisted_register(Register)
  | fields_disagree(Field)
  | cannot_restore(Register)
  | bad_keys(Register)
  | in_two_groups(Register)
  | keys_clash(Register)

Mistake is Shown {
  fn text(self) -> Text {
    match self {
      :address_taken(register) => "{register} shares its address with another"
      :cannot_select_bank(register) => "there's no bank selector that can reach {register}"
      :default_too_wide(register) => "the default of {register} is wider than the chip's registers"
      :field_too_wide(field) => "{field} is outside the chip's register width"
      :unlisted_register(register) => "{register} isn't among the chip's registers"
      :fields_disagree(field) => "{field} overlaps a field with another access"
      :cannot_restore(register) =>
        "the settings in {register} can't be written without a side effect"
      :bad_keys(register) => "the keys for {register} are missing, too wide, or include the relock"
      :in_two_groups(register) => "{register} is in two locked groups"
      :keys_clash(register) => "what one group writes to {register} could unlock another"
    }
  }
}

pub data Slot {
  register: Register,
  // The value that it's part of, how many of that value's registers come before it, and where its
  // lowest bit is in the number. These are small, since the size of a slot sets the cache's speed.
  value: Value = Value {},
  offset: u8 = 0,
  shift: Shift = 0,
  bits: Bits,
  // Its position among the chip's locked groups.
  group: Size? = none,
  // Slots with the same run are at consecutive addresses, and one burst may write any span of them.
  run: Size = 0,
}

type Shift = u8 where it < 64

// Returns the quiet word for the settings that the register has at power-up.
pub fn Slot.default_word(self) -> u32 { @bits.quiet_word(@register.default) }

// Returns its part of a mask for its value's bits.
pub fn Slot.mask_from(self, mask: u64) -> u32 { @word_from(mask) & @bits.all() }

// Returns its value's number, shifted so that the register's own bits are the lowest.
pub fn Slot.word_from(self, number: u64) -> u32 { u32.wrap(number >> @shift) }

// Returns a word's bits, where they are in its value's number.
pub fn Slot.in_place(self, word: u32) -> u64 { u64(word & @bits.all()) <<% @shift }

// Returns its word for a change to the bits in `mask` of its value.
pub fn Slot.changing_word(self, mask: u64, number: u64, cached: u32, current: u32) -> u32 {
  claim @is_changed_by(result, cached, mask, number)

  (own_mask, value) = (@mask_from(mask), @word_from(number))
  word = @bits.changing_word(own_mask, value, cached, current)
  proof bits.resets_only_if_asked(@bits, own_mask, value, cached, current)
  word
}

pub fn Slot.is_written_by(self, mask: u64) -> Bool { @mask_from(mask) & @bits.writable() != 0 }

pub fn Slot.is_reset_by(self, mask: u64, number: u64) -> Bool {
  @word_from(number) & @mask_from(mask) & @bits.reset != 0
}

// Whether its quiet word can be written at any time and any number of times, to the same effect.
pub fn Slot.can_wait(self) -> Bool {
  not @register.is_ordered and not @value.has_live_bits and @bits.clear_on_write | @bits.queue == 0
}

// The slots that can wait come first, in order of group, bank and address. The ordered ones come
// last, as they were described. Those of a wide value are together, in order of address.
pub type Layout {
  pub readonly slots: List<Slot>,
  by_address: Map<Int, Size>,
  width: Width,
  pub readonly wide_values: List<Wide>,
  pub readonly chip: ProofOnly<Chip>,
}
  claim @chip.has_distinct_addresses()
  claim every group in @chip.locked_groups { not group.keys.has(group.relock) }
  // Each described register has one slot, with the bits and the group that the author gave it.
  claim is_indexed(@slots, @by_address)
  claim every register in @chip.registers {
    any slot in @slots { slot.register == register }
  }
  claim every slot in @slots { slot.is_as_described(@chip) }
  claim every at in 0..@slots.size { is_in_run(@slots, at) }
  // The slots make whole values, and the wide ones are those that the author joined.
  claim @width == @chip.width
  claim are_whole_values(@slots)
  claim are_joined_as(@slots, @wide_values, @width)

// A layout that's still being worked out.
type Draft { slots: List<Slot>, by_address: Map<Int, Size> }

pub fn Layout.new(
  chip: Chip,
  wide_values: [Wide] = [],
  max_burst: BurstSize = Int.max_value(),
) -> Layout fails Mistake | BadJoin {
  claim if succeeds { result.chip == chip and result.wide_values == wide_values }

  check_addresses(chip)
  blank = chip.registers.map(register => Slot { register, bits: Bits.new() })
  var draft = Draft { by_address: index_of(blank), slots: blank }
  draft.assign_fields(chip)
  draft.assign_other_bits(chip)
  draft.assign_groups(chip)
  draft.assign_values(wide_values, chip.width, max_burst)
  var slots = take draft.slots

  // A driver's release has no saved proofs, and needs these steps to follow each register.
  prove every at, register in chip.registers { slots[at].register == register }
  prove every register in chip.registers { has_slot(slots, register) }
  sort_by_rank(edit slots, described_at: draft.by_address)
  number_runs(edit slots)
  by_address = index_of(slots)
  check_values(slots, by_address, wide_values, chip.width)
  Layout { by_address, slots, width: chip.width, wide_values, chip: proof_only(chip) }
}

// Returns the register's slot, if the chip was described with exactly this register.
pub fn Layout.find(self, register: Register) -> Size? {
  claim if result is some(at) { at < @slots.size and @slots[at].register == register }
  claim (result is not none) == @chip.registers.has(register)
  claim never panics

  find_slot(@slots, @by_address, register)
}

// Returns the first slot of a wide value, if the cache was given exactly this one.
pub fn Layout.find_wide(self, wide: Wide) -> Size? {
  claim if result is some(at) { @is_first_of(at, wide) }

  at = try @find(wide.registers[0])
  if is_wide_at(@slots, at, wide, @width) { at } else { none }
}

fn is_wide_at(slots: [Slot], at: Size, wide: Wide, width: Width) -> Bool {
  size = wide.registers.size
  1 < size <= slots.size - at and every i in 0..size {
    slot = slots[at + i]
    slot.register == wide.registers[i]
      and slot.offset == i
      and slot.value.size == size
      and slot.shift == wide.shift_of(i, width)
  }
}

// Returns where the value is that this slot is part of.
pub fn Layout.span(self, at: Size) -> Span {
  require at < @slots.size

  start = at - @slots[at].offset
  Span { start, end: start + @slots[at].value.size }
}

pub fn Layout.parts(self, at: Size) -> [Slot] {
  span = @span(at)
  @slots[span.start..span.end]
}

// Returns the largest number that the slot's value holds.
pub fn Layout.all_bits(self, at: Size) -> u64 { @join(at, [u32.max_value(); 64]) }

// Whether the mask has only bits of the slot's value, and they all have the same access.
pub fn Layout.has_one_access(self, at: Size, mask: u64) -> Bool {
  mask & ~@all_bits(at) == 0 and Access.all.any(access => {
    @parts(at).all(part => part.mask_from(mask) & ~part.bits.having(access) == 0)
  })
}

// Returns the number that a wide value's words make.
pub fn Layout.join(self, at: Size, words: [u32]) -> u64 {
  require at < @slots.size and @slots[at].value.size <= words.size
  claim every i in @start_of(at)..@end_of(at) {
    @slots[i].mask_from(result) == words[i - @start_of(at)] & @slots[i].bits.all()
  }

  span = @span(at)
  var number: u64 = 0
  for done in span.start..span.end {
    invariant every i in span.start..span.end {
      @slots[i].mask_from(number)
        == if i < done { words[i - span.start] & @slots[i].bits.all() } else { 0 }
    }

    part = @slots[done].in_place(words[done - span.start])
    proof stays_in_place(self, done, words[done - span.start])
    prove every i in span.start..span.end {
      @slots[i].mask_from(number | part)
        == if i <= done { words[i - span.start] & @slots[i].bits.all() } else { 0 }
    } by {
      masks_add_up(@slots[i], number, part)
    }

    number |= part
  }

  number
}

// Whether the slot's value has to be read before the bits in the mask are changed.
pub fn Layout.must_read_to_change(self, at: Size, mask: u64) -> Bool {
  require at < @slots.size
  claim if result { @slots[at].value.has_live_bits }
  claim if result and not @slots[at].value.is_wide() {
    @slots[at].bits.must_read_to_change(@slots[at].mask_from(mask))
  }

  span = @span(at)
  any i in span.start..span.end {
    @slots[i].bits.must_read_to_change(@slots[i].mask_from(mask))
  }
}

// Turns the words that were read from the slot's value into those that change the bits in `mask`.
// `cached` has a word for every slot.
pub fn Layout.change_words(
  self,
  at: Size,
  mask: u64,
  number: u64,
  cached: [u32],
  edit words: [u32],
) {
  require at < @slots.size and cached.size == @slots.size and @slots[at].value.size <= words.size
  claim every i in @start_of(at)..@end_of(at) {
    @slots[i].is_changed_by(words[i - @start_of(at)], cached[i], mask, number)
  }

  span = @span(at)
  for done in span.start..span.end {
    current = words[done - span.start]
    words[done - span.start] = @slots[done].changing_word(mask, number, cached[done], current)
  }
}

fn Draft.slot_of(self, register: Register) -> Size fails Mistake {
  find_slot(@slots, @by_address, register) else fail :unlisted_register(register)
}

fn find_slot(slots: [Slot], by_address: Map<Int, Size>, register: Register) -> Size? {
  at = try by_address.get(full_address(register))
  if slots[at].register == register { at } else { none }
}

// Returns the bank and the address as one number, which sorts by bank first.
fn full_address(register: Register) -> Int {
  page = if register.bank is some(bank) { Int(bank) + 1 } else { 0 }
  page * (1 << 32) + register.address
}

// Checks that every register can be reached, and that no transfer could mean two of them.
fn check_addresses(chip: Chip) fails Mistake {
  claim if succeeds { chip.has_distinct_addresses() }

  // Groups may share a key register with each other, but not with the selector.
  var everything = List<Register>()
  for done, group in chip.locked_groups {
    invariant every earlier in chip.locked_groups[..done] { everything.has(earlier.key_register()) }

    everything.push_unique(group.key_register())
  }

  if chip.bank_selector is some(selector) {
    register = Register { address: selector.address, default: selector.default }
    if selector.default > low_bits(chip.width) { fail :default_too_wide(register) }
    everything.push(register)
  }

  everything.extend(chip.registers)
  check_reachable(chip, everything)
}

fn check_reachable(chip: Chip, everything: [Register]) fails Mistake {
  claim if succeeds {
    every j in 0..everything.size {
      every i in 0..j { not everything[i].overlaps(everything[j]) }
    }
  }

  var taken = Set<Int>()
  for at, register in everything {
    invariant every i in 0..at { taken.has(full_address(everything[i])) }
    invariant every j in 0..at {
      every i in 0..j { full_address(everything[i]) != full_address(everything[j]) }
    }

    if not taken.add(full_address(register)) { fail :address_taken(register) }
  }

  for register in everything {
    bank = register.bank else continue
    if chip.bank_selector is none or bank > low_bits(chip.width) {
      fail :cannot_select_bank(register)
    }

    if taken.has(full_address(Register { ..register, bank: none })) {
      fail :address_taken(register)
    }
  }
}

fn index_of(slots: [Slot]) -> Map<Int, Size> {
  claim if are_apart(slots) { is_indexed(slots, result) }

  var by_address = Map<Int, Size>()
  for at, slot in slots { by_address[full_address(slot.register)] = at }

  by_address
}

fn Draft.assign_fields(edit self, chip: Chip) fails Mistake {
  proved require are_apart(@slots), every slot in @slots { slot.has_fields([]) }
  claim differ_only_in_bits(@slots, old @slots)
  claim if succeeds {
    every slot in @slots { slot.has_fields(chip.fields) }
  }

  for done, field in chip.fields {
    invariant every slot in @slots { slot.has_fields(chip.fields[..done]) }

    at = @slot_of(field.register)
    if field.mask() & ~low_bits(chip.width) != 0 { fail :field_too_wide(field) }
    edit bits = @slots[at].bits
    bits.assign(field.mask(), field.actual_access())
    if field.mask() & ~bits.having(field.actual_access()) != 0 { fail :fields_disagree(field) }
  }
}

fn Draft.assign_other_bits(edit self, chip: Chip) fails Mistake {
  proved require every slot in @slots { slot.has_fields(chip.fields) }
  claim differ_only_in_bits(@slots, old @slots)
  claim if succeeds {
    every slot in @slots { slot.has_bits_of(chip) }
  }

  all = low_bits(chip.width)
  for at in 0..@slots.size {
    invariant differ_only_in_bits(@slots, old @slots)
    invariant every i in 0..at { @slots[i].has_bits_of(chip) }
    invariant every i in at..@slots.size { @slots[i].has_fields(chip.fields) }

    edit slot = @slots[at]
    if slot.register.default > all { fail :default_too_wide(slot.register) }
    slot.bits.assign(all, slot.register.access)

    // A restore would have to choose between losing the settings and losing an event.
    if slot.bits.setting != 0 and not slot.bits.can_change_alone(slot.bits.setting) {
      fail :cannot_restore(slot.register)
    }
  }
}

fn Draft.assign_groups(edit self, chip: Chip) fails Mistake {
  proved require are_apart(@slots), every slot in @slots { slot.group is none }
  claim differ_only_in_groups(@slots, old @slots)
  claim if succeeds {
    every slot in @slots { slot.has_group_in(chip.locked_groups) }
  }

  claim if succeeds {
    every group in chip.locked_groups { not group.keys.has(group.relock) }
  }

  for number, group in chip.locked_groups {
    invariant every slot in @slots { slot.has_group_in(chip.locked_groups[..number]) }

    check_keys(chip, group)
    spec earlier = @slots
    for done, register in group.registers {
      invariant every i, slot in @slots {
        if group.registers[..done].has(slot.register) {
          slot.group == number and earlier[i].group is none
        } else {
          slot.group == earlier[i].group
        }
      }

      at = @slot_of(register)
      if @slots[at].group is some(other) and other != number { fail :in_two_groups(register) }
      @slots[at].group = number
    }
  }
}

fn check_keys(chip: Chip, group: LockedGroup) fails Mistake {
  is_too_wide = (group.keys + [group.relock]).any(value => value > low_bits(chip.width))
  if is_too_wide or group.keys.is_empty() or group.keys.has(group.relock) {
    fail :bad_keys(group.key_register())
  }

  if could_open_by_accident(group, chip.locked_groups) { fail :keys_clash(group.key_register()) }
}

// Whether working the other locks on the group's key register could complete its keys. A failure
// can cut any keys short, but a relock always comes before the next ones. So the group is safe if
// no other lock writes the part of its keys that follows the last of their relocks.
fn could_open_by_accident(group: LockedGroup, groups: [LockedGroup]) -> Bool {
  others = groups.filter(other => {
    is_same_lock = other.keys == group.keys and other.relock == group.relock
    other.key_register() == group.key_register() and not is_same_lock
  })

  last_relock = group.keys.find_last_where(key => others.any(other => other.relock == key))
  ending = group.keys[(last_relock else -1) + 1..]
  others.any(other => any at in 0..other.keys.size - ending.size + 1 {
    other.keys[at..at + ending.size] == ending
  })
}

fn Draft.assign_values(edit self, wide_values: [Wide], width: Width, max_burst: BurstSize)
    fails Mistake | BadJoin {
  claim have_same_descriptions(@slots, old @slots)
  claim if succeeds {
    every slot in @slots { slot.is_alone_or_among(wide_values) }
  }

  for at in 0..@slots.size {
    invariant every i in 0..at { not @slots[i].value.is_wide() }

    @slots[at].value = Value.of_parts(@slots[at..at + 1])
  }

  for wide in wide_values {
    parts = wide.registers.map(register => @slots[@slot_of(register)])
    check_join(parts, width, max_burst)
    value = Value.of_parts(parts)
    for i, register in wide.registers {
      invariant every slot in @slots { slot.is_alone_or_among(wide_values) }

      at = @slot_of(register)
      @slots[at].value = value
      @slots[at].offset = u8(i)
      @slots[at].shift = u8(wide.shift_of(i, width))
    }
  }
}

fn sort_by_rank(edit slots: List<Slot>, described_at: Map<Int, Size>) {
  claim every slot in slots { (old slots).has(slot) }
  claim every slot in old slots { slots.has(slot) }
  claim every register: Register { has_slot(slots, register) == has_slot(old slots, register) }
  claim if are_apart(old slots) { are_apart(slots) }

  slots.sort_by(slot => slot.rank(described_at))
}

fn number_runs(edit slots: List<Slot>) {
  claim have_same_descriptions(slots, old slots)
  claim every at, slot in slots { slot.value == (old slots)[at].value }
  claim every at in 0..slots.size { is_in_run(slots, at) }
  claim every register: Register { has_slot(slots, register) == has_slot(old slots, register) }

  for at in 0..slots.size {
    is_joined = at > 0 and can_share_burst(slots[at - 1], slots[at])
    slots[at].run = if is_joined { slots[at - 1].run } else { at }
  }
}

fn Slot.rank(self, described_at: Map<Int, Size>) -> (Int, Int, Int) {
  if @can_wait() { return (0, @group else -1, full_address(@register)) }

  // A value takes the turn of whichever of its registers was described first.
  first = full_address(@register) - @offset
  var turn = Int.max_value()
  for address in first..first + @value.size { turn = min(turn, described_at[address]) }
  (if @register.is_ordered { 2 } else { 1 }, turn, @offset)
}

fn can_share_burst(earlier: Slot, later: Slot) -> Bool {
  earlier.can_wait()
    and later.can_wait()
    and earlier.group == later.group
    and later.register.follows(earlier.register)
}

// Only claims use the rest.

pub spec fn Slot.can_change_alone(self, mask: u64) -> Bool {
  @bits.can_change_alone(@mask_from(mask))
}

pub spec fn Slot.with_settings(self, word: u32, mask: u64, number: u64) -> u32 {
  @bits.with_settings(word, @mask_from(mask), @word_from(number))
}

// Whether it has settings beside live bits, so that it has to be read before they're sent.
pub spec fn Slot.is_read_to_restore(self) -> Bool { @value.has_settings and @value.has_live_bits }

// Whether the word makes this change to the register, which has the settings in `cached`.
pub spec fn Slot.is_changed_by(self, word: u32, cached: u32, mask: u64, number: u64) -> Bool {
  @bits.quiet_word(word) == @with_settings(@bits.quiet_word(cached), mask, number)
    and (word & @bits.reset != 0) == @is_reset_by(mask, number)
    and if @can_change_alone(mask) {
      @bits.disturbed_by_write(word) == @disturbed_by(mask, number)
    }
}

pub spec fn Slot.disturbed_by(self, mask: u64, number: u64) -> u32 {
  @bits.disturbed_by_write(@word_from(number)) & @mask_from(mask)
}

// Whether one burst may write these slots. They're whole values, and just one unless they can wait.
pub spec fn Layout.can_burst(self, start: Size, end: Size) -> Bool {
  start < end <= @slots.size
    and @start_of(start) == start
    and @end_of(end - 1) == end
    and every at in start..end {
      @slots[at].is_beside(@slots[start], at - start)
        and (@end_of(start) == end or @slots[at].can_wait())
    }
}

pub proof fn runs_can_burst(layout: Layout, start: Size, end: Size) {
  require start < end <= layout.slots.size
  require layout.start_of(start) == start and layout.end_of(end - 1) == end
  require layout.slots[start].run == layout.slots[layout.start_of(end - 1)].run
  claim layout.can_burst(start, end)
}

pub spec fn Slot.is_as_described(self, chip: Chip) -> Bool {
  chip.registers.has(@register) and @has_bits_of(chip) and @has_group_in(chip.locked_groups)
}

spec fn Slot.has_bits_of(self, chip: Chip) -> Bool {
  (every access: Access { @bits.having(access) == chip.bits_having(@register, access) })
    and (@bits.setting == 0 or @bits.can_change_alone(@bits.setting))
}

spec fn Slot.has_fields(self, fields: [Field]) -> Bool {
  @bits.all() == listed_bits(fields, @register)
    and every access: Access { @bits.having(access) == listed_as(fields, @register, access) }
}

spec fn Slot.has_group_in(self, groups: [LockedGroup]) -> Bool {
  (@group is not some(own) or own < groups.size)
    and every number, group in groups { group.registers.has(@register) == (@group == number) }
}

// Whether a burst that starts where this slot's run does may go on as far as this slot.
spec fn is_in_run(slots: [Slot], at: Int) -> Bool {
  require 0 <= at < slots.size

  start = slots[at].run
  start <= at
    and (every between in start..at { slots[between].run == start })
    and (start == at or slots[at].is_further_on(slots[start], at - start))
}

pub spec fn Slot.is_further_on(self, first: Slot, distance: Int) -> Bool {
  @can_wait() and first.can_wait() and @is_beside(first, distance)
}

pub spec fn are_apart(slots: [Slot]) -> Bool {
  every j in 0..slots.size {
    every i in 0..j { not slots[i].register.overlaps(slots[j].register) }
  }
}

spec fn has_slot(slots: [Slot], register: Register) -> Bool {
  opaque

  any slot in slots { slot.register == register }
}

spec fn is_indexed(slots: [Slot], by_address: Map<Int, Size>) -> Bool {
  are_apart(slots)
    and (every at, slot in slots { by_address.get(full_address(slot.register)) == at })
    and every _, at in by_address { at < slots.size }
}

spec fn differ_only_in_bits(a: [Slot], b: [Slot]) -> Bool {
  a.size == b.size and every at in 0..a.size {
    a[at].register == b[at].register and a[at].group == b[at].group
  }
}

spec fn differ_only_in_groups(a: [Slot], b: [Slot]) -> Bool {
  a.size == b.size and every at in 0..a.size {
    a[at].register == b[at].register and a[at].bits == b[at].bits
  }
}

spec fn have_same_descriptions(a: [Slot], b: [Slot]) -> Bool {
  differ_only_in_bits(a, b) and differ_only_in_groups(a, b)
}
