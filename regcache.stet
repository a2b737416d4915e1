// A register cache for chips on slow buses.
//
// Describe the chip, make a Cache of it, and provide the Bus around your calls. A change to a
// setting waits in the cache until a flush. Anything else that needs the chip flushes first, so the
// chip never acts or answers on settings that are out of date. Only the direct calls don't.

pub module

import ./bus { Bus }
import ./core/bits { only_settings_are_stored, other_bits_do_nothing }
import ./core/bursts { Span, are_in_order, is_among, is_covered, is_rising }
import ./core/description { low_bits }
import ./core/joins
import ./core/layout {
  Layout, Slot, burst_cuts_nothing, is_in_burst, stays_in_place, volatile_as_described,
}
import ./core/line { Cell, Line, with_effect }
import ./core/numbers { from_signed, ones, to_signed }
import ./core/wire { Wire, are_described, is_same_chip }

// So every transfer is in the model that the other claims speak of.
claim never uses Bus except [Line.read, Line.write]

pub type Access = description.Access
pub type Width = description.Width
pub type Register = description.Register
pub type Field = description.Field
pub type Order = description.Order
pub type Wide = description.Wide
pub type WideField = description.WideField
pub type WideWidth = numbers.WideWidth
pub type BankSelector = description.BankSelector
pub type LockedGroup = description.LockedGroup
pub type Chip = description.Chip
pub type Link = bursts.Link
pub type BurstSize = bursts.BurstSize
pub type Mistake = layout.Mistake
pub type BadJoin = joins.BadJoin
pub type OutOfRange = numbers.OutOfRange
pub type BusFailed = wire.BusFailed

// Why a call was refused. A call that's refused changes nothing, and doesn't use the bus.
pub type Refusal =
  | not_described(Register)
  | too_wide(u32)
  | read_only(Register)
  | not_clearable(Field)
  | would_lose_events(Field)
  | asleep
  | not_asleep

Refusal is Shown {
  fn text(self) -> Text {
    match self {
      :not_described(register) => "that doesn't match the chip's description of {register}"
      :too_wide(value) => "0x{value.hex(2)} doesn't fit in the register or field"
      :read_only(register) => "those bits of {register} can't be written"
      :not_clearable(field) => "{field} isn't an event that a write clears"
      :would_lose_events(field) => "using {field} alone would lose what's in another field"
      :asleep => "that needs the chip, which is asleep"
      :not_asleep => "the cache wasn't told that the chip went to sleep"
    }
  }
}

// The bus failed in `read_many`. These are the values of the listed registers, up to the first one
// that needs the bus and wasn't read by a finished transfer.
pub data ReadFailed { values: List<u32> }

ReadFailed is Shown {
  fn text(self) -> Text {
    "a transfer on the bus failed after {@values.size.with_noun("value", "values")}"
  }
}

// One thing for `read_entries` to read.
pub type Entry = register(Register) | wide(Wide)

// The same as ReadFailed, for `read_entries`.
pub data EntriesFailed { values: List<u64> }

EntriesFailed is Shown {
  fn text(self) -> Text {
    "a transfer on the bus failed after {@values.size.with_noun("entry", "entries")}"
  }
}

// Room for the words of one value, which has at most 64 registers.
type Words = [u32; 64]

// What a call leaves pending while it sends the rest: the value that a slot is part of, if that
// can't wait, or every ordered register.
type Spared = nothing | value(Size) | ordered

// The lists are indexed by slot. A Cache is unique, as a copy wouldn't know what the other sent.
pub unique type Cache {
  layout: Layout,
  link: Link,
  wire: Wire,
  // The quiet word that gives each register the settings that the driver wants. A run of these can
  // go straight to the bus.
  wanted: List<u32>,
  // The same for the settings that the chip holds, or none if that isn't known.
  held: List<u32?>,
  // Every slot in which those two may differ, once each and in no order.
  pending: List<Size>,
  is_pending: List<Bool>,
  // What would be wanted without the changes that are held back. `held` can't say, as a sleep or a
  // failure loses it.
  fallback: List<u32>,
  // Every slot in which that may differ from `wanted`, once each and in no order.
  changed: List<Size>,
  is_changed: List<Bool>,
  // Whether every setting is being written anew, after a `rewrite_all` or a reset that failed.
  is_repairing: Bool = false,
  pub readonly is_asleep: Bool = false,
}
  claim @wire.model().slots == @layout.slots and @wire.model().chip == @layout.chip
  claim @wire.model().wide_values == @layout.wide_values
  claim @is_pending.size == @layout.slots.size and every at in @pending { at < @is_pending.size }
  claim @wanted.size == @layout.slots.size and @held.size == @layout.slots.size
  claim every at, slot in @layout.slots {
    @wanted[at] == slot.bits.quiet_word(@wanted[at])
      and (slot.bits.setting != 0 or @held[at] == @wanted[at])
  }
  // Whatever has failed, the chip has what the cache takes it to have, and the rest is pending.
  claim every at, slot in @layout.slots {
    if @held[at] is some(word) { @wire.model().cells[at].has_settings(word, slot.bits) }
  }
  claim every at in 0..@held.size { @held[at] == @wanted[at] or @is_pending[at] }
  claim every at in 0..@held.size {
    if @is_pending[at] { is_among(at, @pending) }
  }
  claim @fallback.size == @wanted.size and @is_changed.size == @wanted.size
  claim every at in @changed { at < @is_changed.size }
  claim every at, slot in @layout.slots { @fallback[at] == slot.bits.quiet_word(@fallback[at]) }
  claim every at in 0..@wanted.size { @fallback[at] == @wanted[at] or @is_changed[at] }
  claim every at in 0..@wanted.size {
    if @is_changed[at] { is_among(at, @changed) }
  }
  // Nothing that a sleeping cache believes would be made false by a power cut.
  claim if @is_asleep {
    @wire.survives_power_cut()
      and every at, slot in @layout.slots { @held[at] is none or @held[at] == slot.default_word() }
  }
  // Whatever makes the chip lose its settings, those that come back are the ones from before.
  claim every pub method {
    if @is_asleep and not old @is_asleep { @wanted == old @wanted }
  }
  // Only `rewrite_all` and a reset begin a repair. The calls that can write one say so
  // for themselves.
  claim every pub method except [rewrite_all, write, write_direct, set, set_signed] {
    if @is_repairing { old @is_repairing }
  }
  // A dropped change is no longer wanted, so no call sends it and no later drop brings it back. The
  // calls that make a change say for themselves what else they send.
  claim every pub method except [
    write,
    write_direct,
    set,
    set_signed,
    write_wide,
    set_wide,
    set_wide_signed,
  ] { @sent_only_the_wanted_since(old self) }
  claim every pub method { @kept_only_the_wanted_since(old self) }

// Returns a cache for a chip that has just powered up or been reset. It doesn't use the bus.
pub fn Cache.new(chip: Chip, link: Link = Link {}) -> Cache fails Mistake {
  claim if succeeds {
    result.layout.chip == chip
      and result.is_in_step()
      and result.has_nothing_to_drop()
      and not result.is_asleep
      and not result.is_repairing
  }

  Cache.with_wide_values(chip, [], link) catch BadJoin(_) { panic("nothing was joined") }
}

// The same, for a chip with values that span several registers.
pub fn Cache.with_wide_values(chip: Chip, wide_values: [Wide], link: Link = Link {}) -> Cache
    fails Mistake | BadJoin {
  claim if succeeds {
    result.layout.chip == chip
      and result.layout.wide_values == wide_values
      and result.is_in_step()
      and result.has_nothing_to_drop()
      and not result.is_asleep
      and not result.is_repairing
  }

  checked = Layout(chip, wide_values, link.max_burst)
  wanted = checked.slots.map(slot => slot.default_word())
  Cache {
    held: wanted.map(word => some(word)),
    pending: [],
    is_pending: List.filled(wanted.size, false),
    fallback: wanted,
    changed: [],
    is_changed: List.filled(wanted.size, false),
    wanted,
    link,
    wire: Wire(chip, checked),
    layout: checked,
  }
}

// Returns a register's value, which comes from the cache only if every bit of it is a setting.
pub fn Cache.read(edit self, register: Register) -> u32 fails Refusal | BusFailed uses Bus {
  claim @had_only_the_effects_of_reading(old self, register, u32.max_value())
  claim if succeeds { @is_fresh_answer(old self, register, result) }
  claim if succeeds or old @is_asleep { @is_tidy_since(old self) }
  claim if fails Refusal(_) { identical(self, old self) }
  claim @wanted == old @wanted
  claim if succeeds and (old self).is_volatile(register) {
    last Bus.read(address, _) returned :done and address == register.address
  }

  claim if not (old self).is_volatile(register) { Bus.read never called and Bus.write never called }
  claim if old @is_asleep { Bus.read never called and Bus.write never called }

  at = @slot_of_whole(register)
  @read_slot(at)
}

// Returns a wide value's number, from the cache if every bit of it is a setting, and otherwise by
// one transfer.
pub fn Cache.read_wide(edit self, wide: Wide) -> u64 fails Refusal | BusFailed uses Bus {
  claim if succeeds { @is_fresh_number(old self, wide, result) }
  claim @had_no_effects_since(old self)
  claim if succeeds or old @is_asleep { @is_tidy_since(old self) }
  claim if fails Refusal(_) { identical(self, old self) }
  claim @wanted == old @wanted
  claim if not (old self).is_volatile(wide.registers[0]) {
    Bus.read never called and Bus.write never called
  }

  claim if old @is_asleep { Bus.read never called and Bus.write never called }

  @read_number(proof_only(wide), @slot_of_wide(wide))
}

// Reads registers in the order given. Those that need the bus are read in one burst wherever their
// addresses are consecutive, up to the link's limit. If the bus fails, the failure has the values
// so far, since reading them may have cleared events or taken items from a queue.
pub fn Cache.read_many(edit self, registers: [Register]) -> List<u32> fails Refusal | ReadFailed
    uses Bus {
  claim if succeeds {
    result.size == registers.size
      and (every i, register in registers { @is_fresh_answer(old self, register, result[i]) })
      and @lost_no_answer_since(old self, registers, result)
  }

  claim if fails ReadFailed(partial) {
    partial.values.size < registers.size
      and @is_volatile(registers[partial.values.size])
      and (every i, value in partial.values { @is_fresh_answer(old self, registers[i], value) })
      and @lost_no_answer_since(old self, registers, partial.values)
  }

  claim @read_no_more_than(old self, registers)
  claim if succeeds or old @is_asleep { @is_tidy_since(old self) }
  claim if fails Refusal(_) { identical(self, old self) }
  claim @wanted == old @wanted
  claim if old @is_asleep { Bus.read never called and Bus.write never called }

  slots = registers.map(register => @slot_of_whole(register))
  @read_slots(registers, slots)
}

// Reads wide values and ordinary registers as `read_many` does, and returns a number for each. A
// burst takes as many whole entries as fit.
pub fn Cache.read_entries(edit self, entries: [Entry]) -> List<u64> fails Refusal | EntriesFailed
    uses Bus {
  claim @read_no_more_than(old self, entries.flat_map(entry => entry.registers()))
  claim if succeeds or old @is_asleep { @is_tidy_since(old self) }
  claim if fails Refusal(_) { identical(self, old self) }
  claim @wanted == old @wanted
  claim if old @is_asleep { Bus.read never called and Bus.write never called }

  slots = @slots_of_entries(entries)
  words = @read_slots(
    slots.map(at => @layout.slots[at].register),
    slots,
  ) catch ReadFailed(partial) {
    fail EntriesFailed { values: @layout.numbers(slots, partial.values) }
  }

  @layout.numbers(slots, words)
}

// Writes a whole register. Its event and trigger bits do what the datasheet says. A value with a
// reset bit puts the cache to sleep, and changes none of its settings.
pub fn Cache.write(edit self, register: Register, value: u32) fails Refusal | BusFailed uses Bus {
  claim if succeeds or old @is_asleep { @is_tidy_since(old self) }
  spec whole = u32.max_value()
  claim if succeeds { @recorded_since(old self, register, whole, value) }
  claim @had_only_the_effects_of(old self, register, whole, value, is_done: succeeds)
  claim @heeded_any_reset_since(old self, register, value, is_done: succeeds)
  claim @sent_no_taking_back_since(old self, register)
  claim @reset_before_any_ordered_since(old self, register, value)
  claim if fails Refusal(_) { identical(self, old self) }
  claim if fails { @wanted == old @wanted }
  claim @sent_only_as_asked_since(old self, register, whole, value)
  claim if old @is_asleep { Bus.read never called and Bus.write never called }

  at = @slot_of_whole(register)
  all = @layout.slots[at].bits.all()
  if value > all { fail Refusal.too_wide(value) }
  proof other_bits_do_nothing(@layout.slots[at].bits, @wanted[at], value)
  prove @layout.slots[at].mask_from(all) == all and @layout.slots[at].word_from(value) == value
  prove every other, slot in @layout.slots { (slot.register == register) == (other == at) }
  @change(at, all, value)
}

// Writes all of a wide value, as `write` does a register.
pub fn Cache.write_wide(edit self, wide: Wide, number: u64) fails Refusal | OutOfRange | BusFailed
    uses Bus {
  claim if succeeds {
    @recorded_number_since(old self, wide, u64.max_value(), number)
  }

  claim @had_no_effects_since(old self) and @is_asleep == old @is_asleep
  claim @sent_no_taking_back_since(old self, wide.registers[0])
  claim if succeeds or old @is_asleep { @is_tidy_since(old self) }
  claim if fails Refusal(_) or fails OutOfRange(_) { identical(self, old self) }
  claim if fails { @wanted == old @wanted }
  claim @sent_only_the_number_since(old self, wide, u64.max_value(), number)
  claim if old @is_asleep { Bus.read never called and Bus.write never called }

  at = @slot_of_wide(wide)
  if number > @layout.all_bits(at) { fail OutOfRange { number } }
  @change_number(proof_only(wide), at, u64.max_value(), number)
}

// Returns one field, by reading its register. If that would clear another field, it's refused, so
// read the register and extract each of its fields.
pub fn Cache.get(edit self, field: Field) -> u32 fails Refusal | BusFailed uses Bus {
  claim @had_only_the_effects_of_reading(old self, field.register, field.mask())
  claim if succeeds {
    any word: u32 {
      @is_fresh_answer(old self, field.register, word) and result == field.extract(word)
    }
  }

  claim if succeeds or old @is_asleep { @is_tidy_since(old self) }
  claim if fails Refusal(_) { identical(self, old self) }
  claim @wanted == old @wanted
  claim if succeeds and (old self).is_volatile(field.register) {
    last Bus.read(address, _) returned :done and (old @layout).is_read_from(field.register, address)
  }

  claim if old @is_asleep { Bus.read never called and Bus.write never called }

  at = @slot_of_field(field)
  if not @layout.slots[at].bits.can_read_alone(field.mask()) {
    fail Refusal.would_lose_events(field)
  }

  spec disturbed = @layout.slots[at].bits.disturbed_by_read()
  prove disturbed & field.mask() == disturbed & u32.max_value()
  field.extract(@read_slot(at))
}

// Writes one field. The register's other settings are kept, and its other events stay pending.
pub fn Cache.set(edit self, field: Field, value: u32) fails Refusal | BusFailed uses Bus {
  claim field.actual_access() is :setting or @wanted == old @wanted
  claim if succeeds or old @is_asleep { @is_tidy_since(old self) }
  spec word = value <<% field.shift
  claim if succeeds {
    @recorded_since(old self, field.register, field.mask(), word)
  }

  claim @had_only_the_effects_of(old self, field.register, field.mask(), word, is_done: succeeds)
  claim @heeded_any_reset_since(old self, field.register, word & field.mask(), is_done: succeeds)
  claim @reset_before_any_ordered_since(old self, field.register, word & field.mask())
  claim @sent_no_taking_back_since(old self, field.register)
  claim if fails Refusal(_) { identical(self, old self) }
  claim if fails { @wanted == old @wanted }
  claim @sent_only_as_asked_since(old self, field.register, field.mask(), word)
  claim field.actual_access() is :setting or @sent_only_the_wanted_since(old self)
  claim if old @is_asleep { Bus.read never called and Bus.write never called }

  at = @slot_of_field(field)
  if value > low_bits(field.width) { fail Refusal.too_wide(value) }
  if not @layout.slots[at].bits.can_change_alone(field.mask()) {
    fail Refusal.would_lose_events(field)
  }

  prove every other, slot in @layout.slots { (slot.register == field.register) == (other == at) }
  proof only_settings_are_stored(
    @layout.slots[at].bits,
    field.actual_access(),
    @wanted[at],
    field.mask(),
    word,
  )
  slot = @layout.slots[at]
  (mask, number) = (slot.in_place(field.mask()), slot.in_place(value << field.shift))
  proof layout.field_stays_in_place(@layout, at, field, value, mask, number, @wanted)
  @change(at, mask, number)
  prove every i in 0..@wanted.size { i == at or @wanted[i] == (old @wanted)[i] }
  prove @wanted[at]
    == if word & field.mask() & slot.bits.reset == 0 {
      slot.bits.with_settings((old @wanted)[at], field.mask(), word)
    } else {
      (old @wanted)[at]
    }
}

// Returns a field as `get` does, in two's complement.
pub fn Cache.get_signed(edit self, field: Field) -> Int fails Refusal | BusFailed uses Bus {
  claim if fails Refusal(_) { identical(self, old self) }
  claim @wanted == old @wanted

  to_signed(@get(field), field.width)
}

// Writes a field as `set` does, in two's complement.
pub fn Cache.set_signed(edit self, field: Field, number: Int) fails Refusal | OutOfRange | BusFailed
    uses Bus {
  claim if fails Refusal(_) or fails OutOfRange(_) { identical(self, old self) }
  claim if fails { @wanted == old @wanted }
  claim if succeeds {
    from_signed(number, field.width) returns value
      and @recorded_since(old self, field.register, field.mask(), u32.wrap(value) <<% field.shift)
  }

  claim if from_signed(number, field.width) returns value {
    word = u32.wrap(value) <<% field.shift
    @heeded_any_reset_since(old self, field.register, word & field.mask(), is_done: succeeds)
      and @reset_before_any_ordered_since(old self, field.register, word & field.mask())
      and @sent_only_as_asked_since(old self, field.register, field.mask(), word)
  }

  @set(field, u32(from_signed(number, field.width)))
}

// Returns one field of a wide value, by reading all of it.
pub fn Cache.get_wide(edit self, field: WideField) -> u64 fails Refusal | BusFailed uses Bus {
  claim if succeeds {
    any number: u64 {
      @is_fresh_number(old self, field.value, number) and result == field.extract(number)
    }
  }

  claim @had_no_effects_since(old self)
  claim if succeeds or old @is_asleep { @is_tidy_since(old self) }
  claim if fails Refusal(_) { identical(self, old self) }
  claim @wanted == old @wanted
  claim if old @is_asleep { Bus.read never called and Bus.write never called }

  field.extract(@read_number(proof_only(field.value), @slot_of_wide_field(field)))
}

// Writes one field of a wide value, and keeps its other bits.
pub fn Cache.set_wide(edit self, field: WideField, number: u64)
    fails Refusal | OutOfRange | BusFailed uses Bus {
  claim if succeeds {
    @recorded_number_since(old self, field.value, field.mask(), number <<% field.shift)
  }

  claim @kept_the_settings_outside(old self, field.value, field.mask())
  claim @had_no_effects_since(old self) and @is_asleep == old @is_asleep
  claim @sent_no_taking_back_since(old self, field.value.registers[0])
  claim if succeeds or old @is_asleep { @is_tidy_since(old self) }
  claim if fails Refusal(_) or fails OutOfRange(_) { identical(self, old self) }
  claim if fails { @wanted == old @wanted }
  claim @sent_only_the_number_since(old self, field.value, field.mask(), number <<% field.shift)
  claim if old @is_asleep { Bus.read never called and Bus.write never called }

  at = @slot_of_wide_field(field)
  if number > ones(field.width) { fail OutOfRange { number } }
  @change_number(proof_only(field.value), at, field.mask(), number << field.shift)
}

// Returns a field as `get_wide` does, in two's complement.
pub fn Cache.get_wide_signed(edit self, field: WideField) -> Int fails Refusal | BusFailed
    uses Bus {
  claim if fails Refusal(_) { identical(self, old self) }
  claim @wanted == old @wanted

  to_signed(@get_wide(field), field.width)
}

// Writes a field as `set_wide` does, in two's complement.
pub fn Cache.set_wide_signed(edit self, field: WideField, number: Int)
    fails Refusal | OutOfRange | BusFailed uses Bus {
  claim @kept_the_settings_outside(old self, field.value, field.mask())
  claim if fails Refusal(_) or fails OutOfRange(_) { identical(self, old self) }
  claim if from_signed(number, field.width) returns value {
    @sent_only_the_number_since(old self, field.value, field.mask(), value <<% field.shift)
  }

  @set_wide(field, from_signed(number, field.width))
}

// Clears the events in one field, by whichever write does that.
pub fn Cache.clear(edit self, field: Field) fails Refusal | BusFailed uses Bus {
  claim @wanted == old @wanted
  claim if succeeds or old @is_asleep { @is_tidy_since(old self) }
  spec word = if field.actual_access() is :clear_on_one { field.mask() } else { 0 }
  claim @had_only_the_effects_of(old self, field.register, field.mask(), word, is_done: succeeds)
  claim @sent_no_taking_back_since(old self, field.register)
  claim if fails Refusal(_) { identical(self, old self) }
  claim if old @is_asleep { Bus.read never called and Bus.write never called }

  match field.actual_access() {
    :clear_on_one => @set(field, low_bits(field.width))
    :clear_on_zero | :clear_on_write => @set(field, 0)
    else => fail Refusal.not_clearable(field)
  }
}

// Returns what the chip holds, even in a register of settings. It sends nothing that's pending, and
// the cache doesn't remember the answer.
pub fn Cache.read_direct(edit self, register: Register) -> u32 fails Refusal | BusFailed uses Bus {
  claim @had_only_the_effects_of_reading(old self, register, u32.max_value())
  claim if succeeds {
    @is_answer_of_chip(old self, register, result) and @is_locked_up()
  }

  claim every at in 0..@held.size { @cells()[at].writes == (old self).cells()[at].writes }
  claim @wanted == old @wanted and @fallback == old @fallback and @held == old @held
  claim @is_asleep == old @is_asleep and @is_repairing == old @is_repairing
  claim if fails Refusal(_) { identical(self, old self) }
  claim if old @is_asleep {
    fails Refusal and Bus.read never called and Bus.write never called
  }

  at = @slot_of_whole(register)
  @check_awake()
  @wire.doubt(register.bank)

  // This comes first, since a relock that failed after the read would lose its events.
  @wire.lock_all()
  words = @fetch(at)
  words[0]
}

// Writes a whole register as `write` does, but at once, even if that changes nothing. It replaces
// what's pending for this register, and sends nothing that's pending for any other.
pub fn Cache.write_direct(edit self, register: Register, value: u32) fails Refusal | BusFailed
    uses Bus {
  spec whole = u32.max_value()
  claim @wrote_only_the_word_since(old self, register, value, is_done: succeeds)
  claim if succeeds {
    @recorded_since(old self, register, whole, value) and @is_locked_up()
  }

  claim if succeeds and not @is_asleep { @has_settled(register) }
  claim if fails or @is_asleep { @wanted == old @wanted and @fallback == old @fallback }
  claim @left_the_rest_pending_since(old self, register, value)
  claim @had_only_the_effects_of(old self, register, whole, value, is_done: succeeds)
  claim @heeded_any_reset_since(old self, register, value, is_done: succeeds)
  claim if fails Refusal(_) { identical(self, old self) }
  claim if old @is_asleep {
    fails Refusal and Bus.read never called and Bus.write never called
  }

  at = @slot_of_whole(register)
  slot = @layout.slots[at]
  all = slot.bits.all()
  if value > all { fail Refusal.too_wide(value) }
  if not slot.is_written_by(all) { fail Refusal.read_only(register) }
  @check_awake()
  proof other_bits_do_nothing(slot.bits, @wanted[at], value)
  proof bits.whole_word_replaces_settings(slot.bits, @wanted[at], value)
  prove slot.mask_from(all) == all and slot.word_from(value) == value
  prove every other, its in @layout.slots { (its.register == register) == (other == at) }
  prove @layout.find(register) == at
  prove slot.with_settings(@wanted[at], all, value) == slot.bits.quiet_word(value)
  @wire.doubt_for_write(slot)
  @send_and_record(at, all, value)
}

// Sends the pending changes. If it fails, those that may not have arrived stay pending.
pub fn Cache.flush(edit self) fails Refusal | BusFailed uses Bus {
  claim if fails Refusal(_) { identical(self, old self) }
  claim if succeeds { @is_in_step() and @is_locked_up() and not @is_repairing }
  claim if succeeds { @has_nothing_to_drop() }
  claim @only_sent_settings_since(old self)
  claim @wanted == old @wanted
  claim if old @is_asleep { Bus.read never called and Bus.write never called }
  claim (fails Refusal) == old @is_asleep

  @check_awake()
  @send_pending(@link)
  @wire.lock_all()
}

// Drops the changes that are held back, so that each setting is as it was before the first of them.
// Those that a finished transfer has sent stay. It doesn't use the bus, and works while asleep.
pub fn Cache.drop_changes(edit self) uses nothing {
  claim @wanted == old @fallback and @has_nothing_to_drop()
  claim identical(@wire, old @wire) and @held == old @held
  claim @is_asleep == old @is_asleep and @is_repairing == old @is_repairing
  claim never panics

  for i in 0..@changed.size {
    invariant every at in 0..@wanted.size {
      @wanted[at] == @fallback[at] or is_among(at, @changed[i..])
    }

    at = @changed[i]

    // The chip may not have the old settings, after a sleep or a failure.
    @mark_pending(at)
    @wanted[at] = @fallback[at]
  }

  @keep_changes()
}

// Records that the chip has lost its settings, or is about to. It doesn't use the bus. Until the
// chip wakes, whatever would need it is refused, including a write that would go at once.
pub fn Cache.sleep(edit self) {
  claim @is_asleep_at_defaults() and @is_locked_up() and not @is_repairing
  claim @only_sent_settings_since(old self)
  claim @is_asleep and @wanted == old @wanted and @fallback == old @fallback
  claim every at in 0..@held.size { @cells()[at].writes == (old self).cells()[at].writes }
  claim every at in 0..@held.size { @cells()[at].sent == (old self).cells()[at].sent }

  @is_asleep = true
  @is_repairing = false
  @wire.assume_power_up()
  @pending.clear()
  for at, slot in @layout.slots {
    invariant @held.size == @wanted.size and @is_pending.size == @wanted.size
    invariant every i in 0..at {
      @held[i] == @layout.slots[i].default_word() and @is_pending[i] == (@held[i] != @wanted[i])
    }

    invariant every i in 0..at {
      if @is_pending[i] { is_among(i, @pending) }
    }

    @held[at] = slot.default_word()
    @is_pending[at] = @held[at] != @wanted[at]
    if @is_pending[at] { @pending.push(at) }
  }
}

// Writes the registers whose settings differ from their defaults, once the chip is back. Ordered
// registers go last, as they were described. If it fails, the cache is still asleep, so call it
// again. The chip may lose its power in between.
pub fn Cache.wake(edit self) fails Refusal | BusFailed uses Bus {
  claim if fails Refusal(_) { identical(self, old self) }
  claim if succeeds { @is_in_step() and @is_locked_up() and not @is_repairing }
  claim if succeeds { @has_nothing_to_drop() }
  claim @is_asleep == (old @is_asleep and fails)
  claim @only_sent_settings_since(old self)
  claim (fails Refusal) != old @is_asleep
  claim if (old self).is_asleep_at_defaults() { @wrote_no_default_since(old self) }
  claim @wanted == old @wanted

  if not @is_asleep { fail Refusal.not_asleep }

  // With free transfers no gap is worth bridging, so no default is written.
  @restore(Link { ..@link, transfer_cost: 0 })
}

// Writes every setting, selects the bank anew and locks every group, for a chip whose state isn't
// known, as after a brownout or a restart of the driver. It wakes a cache that's asleep.
pub fn Cache.rewrite_all(edit self) fails BusFailed uses Bus {
  claim if succeeds { @is_in_step() and @is_locked_up() and not @is_repairing }
  claim if succeeds { @has_nothing_to_drop() }
  claim @is_asleep == (old @is_asleep and fails)
  claim @only_sent_settings_since(old self)

  @assume_nothing()
  @restore(@link)
}

// Sends the pending changes, and leaves the cache awake. If that fails, it sleeps on if it slept.
fn Cache.restore(edit self, link: Link) fails BusFailed {
  claim if succeeds { @is_in_step() and @is_locked_up() and not @is_repairing }
  claim if succeeds { @has_nothing_to_drop() }
  claim @is_asleep == (old @is_asleep and fails)
  claim @only_sent_settings_since(old self)
  claim @sent_only_the_wanted_since(old self)
  claim if link.transfer_cost == 0 { @spared_the_settled_since(old self) }

  was_asleep = replace(edit @is_asleep, false)
  {
    @send_pending(link)
    @wire.lock_all()
  } catch failure {
    if was_asleep { @resume_sleep() }
    fail failure
  }
}

// A sleeping chip may lose its power at any time, so what was restored may or may not stay.
fn Cache.resume_sleep(edit self) {
  proved require not @is_asleep and @wire.survives_power_cut()
  claim @is_asleep

  for at in 0..@held.size {
    invariant every i in 0..at {
      @held[i] is none or @held[i] == @layout.slots[i].default_word()
    }

    if @held[at] != @layout.slots[at].default_word() { @mark_unknown(at, at + 1) }
  }

  @is_asleep = true
}

fn Cache.assume_nothing(edit self) {
  claim @only_sent_settings_since(old self) and @wire.model().knows_nothing()
  claim every at in 0..@held.size { @cells()[at].writes == (old self).cells()[at].writes }
  claim every at in 0..@held.size { @cells()[at].sent == (old self).cells()[at].sent }

  @is_repairing = true
  @mark_unknown(0, @held.size)
  @wire.assume_nothing()
}

fn Cache.check_awake(self) fails Refusal {
  claim fails == @is_asleep

  if @is_asleep { fail :asleep }
}

fn Cache.slot_of(self, register: Register) -> Size fails Refusal {
  @layout.find(register) else fail :not_described(register)
}

// Two calls that each used a part of a wide value could mix two of its numbers.
inline fn Cache.slot_of_whole(self, register: Register) -> Size fails Refusal {
  at = @slot_of(register)
  if @layout.slots[at].value.is_wide() { fail :not_described(register) }
  at
}

fn Cache.slot_of_wide(self, wide: Wide) -> Size fails Refusal {
  claim if succeeds { @layout.is_first_of(result, wide) }

  @layout.find_wide(wide) else fail :not_described(wide.registers[0])
}

// Returns the slot of each of their registers.
fn Cache.slots_of_entries(self, entries: [Entry]) -> List<Size> fails Refusal {
  claim if succeeds { @layout.lists_whole_values(result) }
  claim if succeeds {
    @layout.are_slots_of(result, entries.flat_map(entry => entry.registers()))
  }

  var slots = List<Size>()
  for done, entry in entries {
    invariant @layout.are_slots_of(slots, entries[..done].flat_map(entry => entry.registers()))

    first = match entry {
      :register(register) => @slot_of_whole(register)
      :wide(wide) => @slot_of_wide(wide)
    }

    spec earlier = slots
    for at in first..@layout.span(first).end {
      invariant slots.size == earlier.size + at - first and slots[..earlier.size] == earlier
      invariant every i in earlier.size..slots.size { slots[i] == first + i - earlier.size }

      slots.push(at)
    }
  }

  slots
}

// A field that disagrees with the description may be an event that was left out of it.
fn Cache.slot_of_field(self, field: Field) -> Size fails Refusal {
  at = @slot_of(field.register)
  if field.mask() & ~@layout.slots[at].bits.having(field.actual_access()) != 0 {
    fail :not_described(field.register)
  }

  at
}

fn Cache.slot_of_wide_field(self, field: WideField) -> Size fails Refusal {
  claim if succeeds { @layout.is_first_of(result, field.value) }

  at = @slot_of_wide(field.value)
  if not @layout.has_one_access(at, field.mask()) { fail :not_described(field.value.registers[0]) }
  at
}

fn Cache.read_slot(edit self, at: Size) -> u32 fails Refusal | BusFailed {
  require at < @layout.slots.size
  claim @had_only_the_effects_of_reading(
    old self,
    (old @layout).slots[at].register,
    u32.max_value(),
  )
  claim if succeeds {
    @is_fresh_answer(old self, (old @layout).slots[at].register, result)
  }

  claim if succeeds or old @is_asleep { @is_tidy_since(old self) }
  claim if fails Refusal(_) { identical(self, old self) }
  claim @wanted == old @wanted
  claim @sent_only_the_wanted_since(old self)
  spec slot = (old @layout).slots[at]
  claim if not slot.value.is_volatile { Bus.read never called and Bus.write never called }
  claim if succeeds and slot.value.is_volatile {
    last Bus.read(address, _) returned :done and address == slot.register.address - slot.offset
  }

  claim if old @is_asleep { Bus.read never called and Bus.write never called }

  prove @layout.find(slot.register) == at
  proof volatile_as_described(@layout, at)
  if not @layout.slots[at].value.is_volatile { return @wanted[at] }
  @flush()
  words = @fetch(at)
  words[at - @layout.span(at).start]
}

// Returns the number of the wide value, which starts at this slot.
fn Cache.read_number(edit self, wide: ProofOnly<Wide>, at: Size) -> u64 fails Refusal | BusFailed {
  require at < @layout.slots.size
  proved require @layout.is_first_of(at, wide)
  claim if succeeds { @is_fresh_number(old self, wide, result) }
  claim @had_no_effects_since(old self)
  claim if succeeds or old @is_asleep { @is_tidy_since(old self) }
  claim if fails Refusal(_) { identical(self, old self) }
  claim @wanted == old @wanted
  claim @sent_only_the_wanted_since(old self)
  claim if not (old self).is_volatile(wide.registers[0]) {
    Bus.read never called and Bus.write never called
  }

  claim if old @is_asleep { Bus.read never called and Bus.write never called }

  proof volatile_as_described(@layout, at)
  if not @layout.slots[at].value.is_volatile { return @layout.join(at, @wanted[at..]) }
  @flush()
  words = @fetch(at)
  @layout.join(at, words)
}

// `slots` are those of the registers, which list each wide value whole and in order.
fn Cache.read_slots(edit self, registers: [Register], slots: [Size]) -> List<u32>
    fails Refusal | ReadFailed {
  proved require @layout.are_slots_of(slots, registers) and @layout.lists_whole_values(slots)
  claim @is_asleep == old @is_asleep and if @is_repairing { old @is_repairing }
  claim if succeeds {
    result.size == registers.size
      and (every i, register in registers { @is_fresh_answer(old self, register, result[i]) })
      and @lost_no_answer_since(old self, registers, result)
  }

  claim if fails ReadFailed(partial) {
    partial.values.size < registers.size
      and @is_volatile(registers[partial.values.size])
      and (every i, value in partial.values { @is_fresh_answer(old self, registers[i], value) })
      and @lost_no_answer_since(old self, registers, partial.values)
  }

  claim @read_no_more_than(old self, registers)
  claim if succeeds or old @is_asleep { @is_tidy_since(old self) }
  claim if fails Refusal(_) { identical(self, old self) }
  claim @wanted == old @wanted
  claim @sent_only_the_wanted_since(old self)
  claim @kept_only_the_wanted_since(old self)
  claim if old @is_asleep { Bus.read never called and Bus.write never called }

  var values = slots.map(at => @wanted[at]), start = 0
  prove every i, register in registers { @layout.find(register) == slots[i] }
  is_volatile = slots.map(at => @layout.slots[at].value.is_volatile)
  prove every i, register in registers { @is_volatile(register) == is_volatile[i] } by {
    volatile_as_described(@layout, slots[i])
  }

  if is_volatile.find(true) is some(first) {
    @flush() catch BusFailed(_) { fail ReadFailed { values: values[..first] } }
  }

  spec flushed = @wire.model()
  while start < slots.size {
    invariant 0 <= start <= slots.size and values.size == slots.size
    invariant is_same_chip(@wire.model(), flushed) and @wire.model().locks == flushed.locks
    invariant is_volatile.has(true) or identical(@wire, old @wire)
    invariant @layout.can_start_read(slots, start)
    invariant @read_no_more_than(old self, registers[..start])
    invariant @lost_no_answer_since(old self, registers, values[..start])
    invariant every at in 0..@wanted.size {
      @cells()[at].word == flushed.cells[at].word
        and @cells()[at].sent == flushed.cells[at].sent
        and @cells()[at].answers.size >= (old self).cells()[at].answers.size
    }

    invariant every i in 0..slots.size { is_volatile[i] or values[i] == @wanted[slots[i]] }
    invariant every i in 0..start {
      if is_volatile[i] {
        @cells()[slots[i]].answered_since((old self).cells()[slots[i]], values[i])
      }
    }

    end = if is_volatile[start] { @end_of_read(slots, start) } else { start + 1 }
    spec so_far = values[..start]
    if is_volatile[start] {
      prove every i in start..end {
        is_volatile[i]
          and registers[i].bank == registers[start].bank
          and registers[i].address == registers[start].address + i - start
      }

      prove are_described(@layout.slots, registers[start], end - start) by {
        prove every address in registers[start].address..registers[start].address + end - start {
          wire.has_register(@layout.slots, registers[start].bank, address)
        } by {
          prove @layout.slots[slots[start + address - registers[start].address]].register.address
            == address
        }
      }

      proof burst_cuts_nothing(@layout, slots[start], slots[end - 1], end - start)
      prove every i in start..end {
        is_in_burst(@layout.slots[slots[i]].register, registers[start], end - start)
      }

      prove every slot in @layout.slots {
        if is_in_burst(slot.register, registers[start], end - start) {
          registers[start..end].has(slot.register)
        }
      } by {
        spec i = start + slot.register.address - registers[start].address
        prove @layout.slots[slots[i]].register.overlaps(slot.register)
        prove registers[i] == slot.register
      }

      prove every slot in @layout.slots {
        is_read = is_in_burst(slot.register, registers[start], end - start)
        times_listed(slot.register, registers[..start]) + Int(is_read)
          <= times_listed(slot.register, registers[..end])
          <= times_listed(slot.register, registers)
      } by {
        listings_add_up(slot.register, registers, start, end)
      }

      spec earlier = @cells()
      @wire.read(registers[start], edit values[start..end]) catch BusFailed(_) {
        fail ReadFailed { values: values[..start] }
      }

      prove values[..start] == so_far
      prove every slot in @layout.slots {
        i = start + slot.register.address - registers[start].address
        is_read = is_in_burst(slot.register, registers[start], end - start)
        values_for(slot.register, registers, values[..end])
          == values_for(slot.register, registers, so_far) + if is_read { [values[i]] } else { [] }
      } by {
        spec i = start + slot.register.address - registers[start].address
        spec is_read = is_in_burst(slot.register, registers[start], end - start)
        prove if is_read { @layout.slots[slots[i]].register.overlaps(slot.register) }
        prove if is_read { registers[i] == slot.register }
        values_add_up(slot.register, registers, values, start, end, if is_read { i } else { -1 })
      }

      prove @lost_no_answer_since(old self, registers, values[..end])
      prove every at in 0..@wanted.size { earlier[at].answers.is_prefix_of(@cells()[at].answers) }
      prove every i in start..end {
        @cells()[slots[i]].answers == earlier[slots[i]].answers + [values[i]]
      }

      prove every i in start..end {
        @cells()[slots[i]].answers[earlier[slots[i]].answers.size] == values[i]
      }
    }

    prove if not is_volatile[start] {
      every slot in @layout.slots {
        not slot.value.is_volatile
          or values_for(slot.register, registers, values[..end])
            == values_for(slot.register, registers, so_far)
      }
    } by {
      prove values[..end][..start] == so_far
    }

    proof layout.next_can_start_read(@layout, slots, end)
    start = end
  }

  values
}

// Returns where the burst ends that starts at this place in a list of slots to read.
fn Cache.end_of_read(self, slots: [Size], start: Size) -> Size {
  require start < slots.size
  proved require @layout.lists_whole_values(slots) and @layout.can_start_read(slots, start)
  proved require @layout.slots[slots[start]].value.is_volatile
  claim @layout.can_read(slots, start, result)

  proof layout.value_can_be_read(@layout, slots, start)
  var end = start + @layout.slots[slots[start]].value.size
  while end < slots.size {
    next = @layout.slots[slots[end]]
    fits = end - start + next.value.size <= @link.max_burst
    if not (fits
        and next.value.is_volatile
        and next.register.follows(@layout.slots[slots[end - 1]].register)) {
      break
    }

    end += next.value.size
  }

  end
}

// Reads all of the value that the slot is part of.
//
// Each helper that leads to the bus has the same two `before` rules. The proof that a sleeping chip
// is left alone can't see through a helper without them.
fn Cache.fetch(edit self, at: Size) -> Words fails BusFailed {
  require at < @layout.slots.size
  proved require not @is_asleep
  spec own = (old @layout).slots[at]
  claim if fails { @wire.survives_power_cut() }
  claim if succeeds { @wire.can_see(own.register) }
  claim if succeeds {
    last Bus.read(address, _) returned :done and address == own.register.address - own.offset
  }

  claim before Bus.read(_, _) { not old @is_asleep }
  claim before Bus.write(_, _) { not old @is_asleep }
  spec earlier = (old self).cells()[at]
  spec asked = with_effect(earlier.effects, own.bits.disturbed_by_read())
  claim @cells()[at].effects == asked or (fails and @cells()[at].effects == earlier.effects)
  claim every i in 0..@held.size {
    (cell, was) = (@cells()[i], (old self).cells()[i])
    if @layout.has_part(at, i) {
      cell.word == was.word
        and cell.writes == was.writes
        and cell.sent == was.sent
        and (i == at or cell.effects == was.effects)
        and cell.answers
          == if succeeds { was.answers + [result[i - @layout.start_of(at)]] } else { was.answers }
    } else {
      cell == was
    }
  }

  claim @wire.model().locks == (old @wire).model().locks

  span = @layout.span(at)
  proof wire.burst_is_these_slots(@layout, span.start, span.end)
  prove every i in span.start..span.end {
    i == at or @layout.slots[i].bits.disturbed_by_read() == 0
  } by {
    bits.nothing_is_disturbed(@layout.slots[i].bits, 0, 0)
  }

  var words: Words = [0; 64]
  @wire.read(@layout.slots[span.start].register, edit words[..span.size()])
  words
}

// The same as `change`, in the terms of the wide value that starts at this slot.
fn Cache.change_number(edit self, wide: ProofOnly<Wide>, at: Size, mask: u64, number: u64)
    fails Refusal | BusFailed {
  require at < @layout.slots.size
  proved require @layout.is_first_of(at, wide)
  claim if succeeds { @recorded_number_since(old self, wide, mask, number) }
  claim @kept_the_settings_outside(old self, wide, mask)
  claim @had_no_effects_since(old self) and @is_asleep == old @is_asleep
  claim if @is_repairing { old @is_repairing }
  claim @sent_no_taking_back_since(old self, wide.registers[0])
  claim if succeeds or old @is_asleep { @is_tidy_since(old self) }
  claim if fails Refusal(_) { identical(self, old self) }
  claim if fails { @wanted == old @wanted }
  claim @sent_only_the_number_since(old self, wide, mask, number)
  claim @kept_only_the_wanted_since(old self)
  claim if old @is_asleep { Bus.read never called and Bus.write never called }

  spec own = @layout.slots[at]
  proof bits.nothing_is_disturbed(own.bits, own.mask_from(mask), own.word_from(number))
  prove @layout.find(own.register) == at
  prove own.disturbed_by(mask, number) == 0 and not own.is_reset_by(mask, number)
  prove every i in at..@layout.end_of(at) {
    @layout.slots[i].with_settings(@wanted[i], mask, number) == @layout.slots[i].bits.with_settings(
      @wanted[i],
      wide.word_at(i - at, @layout.chip.width, mask),
      wide.word_at(i - at, @layout.chip.width, number),
    )
  } by {
    layout.parts_are_as_described(@layout, i, wide, @wanted[i], mask, number)
  }

  @change(at, mask, number)
  proof recording_keeps_the_rest(self, old self, wide, mask, number)
}

// Writes `number` to the bits in `mask` of the value that the slot is part of. If that fails, the
// wanted settings are as they were. Only an ordinary register has side effects, so this slot alone
// says what those are.
fn Cache.change(edit self, at: Size, mask: u64, number: u64) fails Refusal | BusFailed {
  require at < @layout.slots.size
  spec own = (old @layout).slots[at]
  proved require @layout.slots[at].can_change_alone(mask)
  claim if succeeds or old @is_asleep { @is_tidy_since(old self) }
  claim if fails { @wanted == old @wanted }
  claim @sent_only_the_change_since(old self, at, mask, number)
  claim @kept_only_the_wanted_since(old self)
  claim if old @is_asleep { Bus.read never called and Bus.write never called }
  claim if fails Refusal(_) { identical(self, old self) }
  claim if succeeds { @recorded_change_since(old self, at, mask, number) }
  claim @had_only_the_effects_of(
    old self,
    own.register,
    own.mask_from(mask),
    own.word_from(number),
    is_done: succeeds,
  )
  claim @heeded_any_reset_since(
    old self,
    own.register,
    own.word_from(number) & own.mask_from(mask),
    is_done: succeeds,
  )
  claim @sent_no_taking_back_since(old self, own.register)
  claim if own.is_reset_by(mask, number) { @spared_the_ordered_since(old self, at) }
  claim own.is_reset_by(mask, number)
    or (@is_asleep == old @is_asleep and (old @is_repairing or not @is_repairing))
  claim own.disturbed_by(mask, number) != 0 or @had_no_effects_since(old self)

  slot = @layout.slots[at]

  // Asking the slot first saves an ordinary register the time of a loop.
  if not slot.is_written_by(mask) and not @layout.parts(at).any(part => part.is_written_by(mask)) {
    fail Refusal.read_only(slot.register)
  }

  word = slot.changing_word(mask, number, cached: @wanted[at], current: 0)
  prove every other, its in @layout.slots { (its.register == slot.register) == (other == at) }
  prove @layout.find(slot.register) == at
  if slot.can_wait() and slot.bits.is_quiet(word) {
    prove slot.bits.disturbed_by_write(word) == 0
    prove slot.disturbed_by(mask, number) == 0 and not slot.is_reset_by(mask, number)
    @record(at, mask, number)
    return
  }

  @change_now(at, mask, number)
}

// Sends the pending changes, and then this one.
fn Cache.change_now(edit self, at: Size, mask: u64, number: u64) fails Refusal | BusFailed {
  require at < @layout.slots.size
  proved require @layout.slots[at].can_change_alone(mask)
  claim if old @is_asleep { Bus.read never called and Bus.write never called }

  @check_awake()

  slot = @layout.slots[at]
  spared: Spared = if slot.is_reset_by(mask, number) {
    // Putting these right could switch an output on, only for the reset to switch it off again.
    :ordered
  } else if slot.register.is_ordered and not @is_repairing {
    // Outside a repair, an ordered register is only pending to have a failed write taken back. This
    // write replaces that, so that the chip doesn't see the old settings in between.
    :value(at)
  } else {
    :nothing
  }

  @send_pending(@link, spared)
  @send_and_record(at, mask, number)
}

// Sends this change alone. Once all of that has succeeded, it's wanted and can't be dropped.
fn Cache.send_and_record(edit self, at: Size, mask: u64, number: u64) fails BusFailed {
  require at < @layout.slots.size
  spec own = (old @layout).slots[at]
  proved require @layout.slots[at].can_change_alone(mask)
  proved require not @is_asleep
  spec is_stored = not own.is_reset_by(mask, number)
  claim every i in 0..@wanted.size {
    is_kept = succeeds and is_stored and @layout.has_part(at, i)
    @fallback[i] == if is_kept { @wanted[i] } else { (old @fallback)[i] }
  }

  claim @sent_only_the_change_since(old self, at, mask, number)
  claim if succeeds {
    @is_locked_up() and (is_stored or (@is_asleep_at_defaults() and not @is_repairing))
  }

  claim if is_stored {
    every i in 0..@wanted.size {
      if @layout.has_part(at, i) {
        fails or @held[i] == @wanted[i]
      } else {
        @held[i] == (old @held)[i]
      }
    }
  }

  claim if is_stored { @is_repairing == old @is_repairing }
  claim every i in 0..@wanted.size {
    @layout.has_part(at, i) or @cells()[i].writes == (old self).cells()[i].writes
  }

  claim before Bus.read(_, _) { not old @is_asleep }
  claim before Bus.write(_, _) { not old @is_asleep }
  claim if succeeds {
    @recorded_change_since(old self, at, mask, number)
  } else {
    @wanted == old @wanted
  }

  claim @had_only_the_effects_of(
    old self,
    own.register,
    own.mask_from(mask),
    own.word_from(number),
    is_done: succeeds,
  )
  claim @heeded_any_reset_since(
    old self,
    own.register,
    own.word_from(number) & own.mask_from(mask),
    is_done: succeeds,
  )
  claim own.is_reset_by(mask, number) or not @is_asleep
  claim @sent_the_change_once_since(old self, at, mask, number, is_done: succeeds)
  claim if own.is_reset_by(mask, number) { @spared_the_ordered_since(old self, at) }
  claim every i in @layout.start_of(at)..@layout.end_of(at) {
    @cells()[i].writes <= (old self).cells()[i].writes + 1
  }

  slot = @layout.slots[at]
  prove every other, its in @layout.slots { (its.register == slot.register) == (other == at) }
  prove @layout.find(slot.register) == at
  prove if slot.is_reset_by(mask, number) {
    not slot.value.is_wide() and slot.disturbed_by(mask, number) != 0
  } by {
    bits.nothing_is_disturbed(slot.bits, 0, 0)
  }

  span = @layout.span(at)
  is_retry = any i in span.start..span.end { @held[i] != @wanted[i] }
  @send_change(at, mask, number)

  // The chip may be gone as soon as a reset arrives, so nothing is sent after one. The rest of its
  // word is lost with it, and doesn't become a setting.
  if slot.is_reset_by(mask, number) {
    @sleep()
    return
  }

  @wire.lock_all() catch failure {
    // Only a call that succeeds replaces a taking back, even if it sent the old settings.
    if is_retry { @mark_unknown(span.start, span.end) }
    fail failure
  }

  @record(at, mask, number)
  for part in span.start..span.end { @fallback[part] = @wanted[part] }
}

// Makes the settings in `mask` the wanted ones.
fn Cache.record(edit self, at: Size, mask: u64, number: u64) {
  require at < @layout.slots.size
  claim @wanted.size == (old @wanted).size and every i, slot in @layout.slots {
    @wanted[i]
      == if @layout.has_part(at, i) {
        slot.with_settings((old @wanted)[i], mask, number)
      } else {
        (old @wanted)[i]
      }
  }

  // The usual case is faster without a loop, which has to wait for the slot to learn its bounds.
  if not @layout.slots[at].value.is_wide() { return @record_part(at, mask, number) }
  span = @layout.span(at)
  for part in span.start..span.end {
    invariant every i, slot in @layout.slots {
      @wanted[i]
        == if span.start <= i < part {
          slot.with_settings((old @wanted)[i], mask, number)
        } else {
          (old @wanted)[i]
        }
    }

    @record_part(part, mask, number)
  }
}

fn Cache.record_part(edit self, at: Size, mask: u64, number: u64) {
  require at < @layout.slots.size
  claim @wanted == (old @wanted).with_item_at(
    at,
    @layout.slots[at].with_settings((old @wanted)[at], mask, number),
  )

  slot = @layout.slots[at]
  word = slot.bits.quiet_word(slot.changing_word(mask, number, cached: @wanted[at], current: 0))
  @mark_pending(at)
  @mark_changed(at)
  @wanted[at] = word
}

// Makes the wanted settings the ones that a drop goes back to.
fn Cache.keep_changes(edit self) {
  claim @has_nothing_to_drop()

  for at in @changed {
    @fallback[at] = @wanted[at]
    @is_changed[at] = false
  }

  @changed.clear()
}

fn Cache.send_pending(edit self, link: Link, except: Spared = :nothing) fails BusFailed {
  proved require not @is_asleep
  proved require if except is :value(at) { at < @held.size and not @layout.slots[at].can_wait() }
  claim if fails { @wire.survives_power_cut() }
  claim before Bus.read(_, _) { not old @is_asleep }
  claim before Bus.write(_, _) { not old @is_asleep }
  claim @only_sent_settings_since(old self)
  claim @sent_only_the_wanted_since(old self)
  claim if succeeds { @is_settled(except) and @has_nothing_to_drop() }
  claim if except is :ordered and succeeds {
    old @is_repairing or not @is_repairing
  } else {
    @is_repairing == (old @is_repairing and fails)
  }

  claim @spared_since(old self, except)
  claim if link.transfer_cost == 0 { @spared_the_settled_since(old self) }

  @drop_settled()
  if @pending.is_empty() {
    @is_repairing = false
    @keep_changes()
    return
  }

  @pending.sort()
  prove every at in @pending { @layout.slots[at].value.has_settings }
  planned = @plan_pending(link)
  prove every at in @pending { (old @held)[at] != @wanted[at] }
  prove every at in 0..@held.size {
    if @is_value_pending(at) { (old self).is_value_unsettled(at) }
  } by {
    prove every part in @pending {
      if @layout.has_part(part, at) { (old self).is_value_unsettled(at) }
    } by {
      prove (old @held)[part] != (old @wanted)[part] and (old @layout).has_part(part, at)
    }
  }

  prove every burst in planned {
    @layout.can_burst(burst.start, burst.end) and @layout.slots[burst.start].value.has_settings
  }

  prove if link.transfer_cost == 0 {
    every burst in planned {
      every at in burst.start..burst.end { (old self).is_value_unsettled(at) }
    }
  }

  for done, burst in planned {
    invariant @spared_since(old self, except)
    invariant @sent_only_the_wanted_since(old self)
    invariant if link.transfer_cost == 0 { @spared_the_settled_since(old self) }
    invariant every at in 0..@held.size {
      @held[at] == @wanted[at] or @is_spared(at, except) or is_covered(at, planned[done..])
    }

    prove if link.transfer_cost == 0 {
      every at in burst.start..burst.end { (old self).is_value_unsettled(at) }
    }

    is_left = match except {
      :nothing => false
      :value(at) => burst.has(at)
      :ordered => @layout.slots[burst.start].register.is_ordered
    }

    prove every at in burst.start..burst.end { @is_spared(at, except) == is_left } by {
      layout.is_sent_alone(@layout, burst, if except is :value(its) { some(its) } else { none })
    }

    if is_left { continue }
    spec before = @cells()
    @send_burst(burst)
    prove every at in 0..@held.size { burst.has(at) or @cells()[at].writes == before[at].writes }
  }

  @keep_changes()
  @drop_settled()

  // A repair goes on while it still owes the ordered registers.
  if except is not :ordered or @pending.is_empty() { @is_repairing = false }
}

// Returns the bursts for the pending slots, in the order in which to send them.
fn Cache.plan_pending(self, link: Link) -> List<Span> {
  proved require is_rising(@pending)
  claim every at in @pending { is_covered(at, result) }
  claim every burst in result { @suits(burst, link) }

  var planned = List<Span>(), values = List<Span>(), from = 0
  while from < @pending.size {
    end = @gather_run(from, edit values)
    spec earlier = planned
    bursts.plan(values, link, edit planned)
    prove every burst in planned { earlier.has(burst) or @suits(burst, link) } by {
      planned_burst_suits(self, values, burst, link)
    }

    from = end
  }

  if planned.size > 1 { planned.sort_by(burst => @turn_of(burst)) }
  planned
}

// Lists the values of the pending slots from `from` until they leave its run, and returns where
// that is. A value is listed whole, however little of it has changed.
fn Cache.gather_run(self, from: Size, edit values: List<Span>) -> Size {
  require from < @pending.size
  proved require is_rising(@pending)
  claim from < result <= @pending.size
  claim are_in_order(values) and @are_pending_in_one_run(values)
  claim every i in from..result { is_covered(@pending[i], values) }

  values.clear()
  run = @layout.slots[@layout.span(@pending[from]).start].run
  for end in from..@pending.size {
    invariant every value in values {
      @is_pending_value(value) and @layout.slots[value.start].run == run
    }

    invariant if end == from {
      values.is_empty()
    } else {
      values.size > 0 and @layout.is_span_of(values[values.size - 1], @pending[end - 1])
    }

    value = @layout.span(@pending[end])
    if @layout.slots[value.start].run != run { return end }
    prove if end > from {
      values[values.size - 1] == value or values[values.size - 1].end <= value.start
    } by {
      layout.values_are_in_order(@layout, @pending[end - 1], @pending[end])
    }

    if values.last() != value { values.push(value) }
  }

  @pending.size
}

// Starting with the bank that's already selected saves selecting it again. Otherwise bursts keep
// the order of their slots.
fn Cache.turn_of(self, burst: Span) -> Int {
  first = @layout.slots[burst.start]
  if first.can_wait() and first.group is none and @wire.can_see(first.register) { 0 } else { 1 }
}

fn Cache.send_burst(edit self, burst: Span) fails BusFailed {
  proved require @layout.can_burst(burst.start, burst.end)
  proved require @layout.slots[burst.start].value.has_settings
  proved require not @is_asleep
  claim if fails { @wire.survives_power_cut() }
  claim before Bus.read(_, _) { not old @is_asleep }
  claim before Bus.write(_, _) { not old @is_asleep }
  claim @only_sent_settings_since(old self)
  claim @sent_only_the_wanted_since(old self)
  claim every at in 0..@held.size {
    if burst.start <= at < burst.end {
      fails or @held[at] == @wanted[at]
    } else {
      @held[at] == (old @held)[at] and @cells()[at] == (old self).cells()[at]
    }
  }

  claim every at in burst.start..burst.end { @is_kept_unless_written_since(old self, at) }
  claim @is_repairing == old @is_repairing

  first = @layout.slots[burst.start]
  if not first.can_wait() {
    // A change of no bits sends the wanted settings, and keeps any live bits.
    proof layout.can_send_settings(@layout, burst.start)
    prove every at in burst.start..burst.end {
      @layout.slots[at].with_settings(@wanted[at], 0, 0) == @wanted[at]
    }

    @send_change(burst.start, mask: 0, number: 0)
    return
  }

  @wire.prepare_write(first)
  proof wire.burst_is_these_slots(@layout, burst.start, burst.end)

  // This comes first, since a burst that fails may have changed any of them.
  @mark_unknown(burst.start, burst.end)
  @wire.write(first.register, @wanted[burst.start..burst.end])
  spec unknown = @held
  for at in burst.start..burst.end {
    invariant @held.size == unknown.size
    invariant every i in 0..@held.size {
      @held[i] == if burst.start <= i < at { some(@wanted[i]) } else { unknown[i] }
    }

    @held[at] = @wanted[at]

    // This change stays, even if a later burst fails.
    @fallback[at] = @wanted[at]
  }
}

// Writes the bits in `mask` by a transfer of their value's own, and keeps its other bits.
fn Cache.send_change(edit self, at: Size, mask: u64, number: u64) fails BusFailed {
  require at < @layout.slots.size
  spec own = (old @layout).slots[at]
  proved require @layout.slots[at].can_change_alone(mask)
  proved require not @is_asleep
  claim if fails { @wire.survives_power_cut() }
  claim before Bus.read(_, _) { not old @is_asleep }
  claim before Bus.write(_, _) { not old @is_asleep }
  spec earlier = (old self).cells()[at]
  spec asked = with_effect(earlier.effects, own.disturbed_by(mask, number))
  claim @cells()[at].effects == asked or (fails and @cells()[at].effects == earlier.effects)
  spec is_reset = own.is_reset_by(mask, number)
  claim if fails and is_reset {
    @cells()[at].effects == earlier.effects or @wire.model().knows_nothing()
  }

  claim @is_repairing == old @is_repairing or (fails and is_reset)
  claim @sent_the_change_once_since(old self, at, mask, number, is_done: succeeds)
  claim @cells()[at].writes == earlier.writes
    or (@cells()[at].writes == earlier.writes + 1 and @cells()[at].effects == asked)
  claim every i in 0..@held.size {
    @layout.has_part(at, i) or @cells()[i].writes == (old self).cells()[i].writes
  }

  claim @sent_only_the_change_since(old self, at, mask, number)
  claim every i in 0..@held.size {
    i == at or @cells()[i].effects == (old self).cells()[i].effects
  }

  claim every i in @layout.start_of(at)..@layout.end_of(at) {
    (cell, was) = (@cells()[i], (old self).cells()[i])
    was.answers.size <= cell.answers.size
      and (own.value.has_live_bits or cell.answers == was.answers)
      and @is_kept_unless_written_since(old self, i)
      and cell.writes <= was.writes + 1
  }

  claim if succeeds {
    every i in @layout.start_of(at)..@layout.end_of(at) {
      @held[i] == @layout.slots[i].with_settings(@wanted[i], mask, number)
    }
  }

  claim every i in 0..@held.size {
    @layout.has_part(at, i)
      or (@held[i] == (old @held)[i] and @cells()[i] == (old self).cells()[i])
      or (fails and is_reset and @cells()[at].writes > earlier.writes)
  }

  span = @layout.span(at)
  proof layout.value_can_burst(@layout, at)
  @wire.prepare_write(@layout.slots[span.start])
  must_read = @layout.must_read_to_change(at, mask)
  prove not must_read or own.bits.disturbed_by_read() == 0 by {
    bits.nothing_is_disturbed(own.bits, 0, 0)
  }

  var words: Words = if must_read { @fetch(at) } else { [0; 64] }
  prove every i in 0..@held.size { @cells()[i].effects == (old self).cells()[i].effects }
  @layout.change_words(at, mask, number, cached: @wanted, edit words)
  sent = words[..span.size()]
  prove every i in span.start..span.end {
    @layout.slots[i].bits.disturbed_by_write(sent[i - span.start])
      == if i == at { own.disturbed_by(mask, number) } else { 0 }
  } by {
    bits.nothing_is_disturbed(@layout.slots[i].bits, 0, sent[i - span.start])
  }

  @send_words(span, sent) catch failure {
    prove @cells()[at].effects == asked and @cells()[at].writes > earlier.writes
    prove every i in 0..@held.size {
      i == at or @cells()[i].effects == (old self).cells()[i].effects
    }

    prove every i in 0..@held.size {
      @layout.has_part(at, i) or @cells()[i].writes == (old self).cells()[i].writes
    }

    if @layout.slots[at].is_reset_by(mask, number) { @assume_nothing() }
    fail failure
  }
}

// Makes the transfer that gives these slots their words, so call `prepare_write` first.
fn Cache.send_words(edit self, span: Span, words: [u32]) fails BusFailed {
  proved require @layout.can_burst(span.start, span.end) and words.size == span.end - span.start
  proved require not @is_asleep and @wire.can_see(@layout.slots[span.start].register)
  proved require @wire.model().is_unlocked(@layout.slots[span.start].group)
  claim if fails { @wire.survives_power_cut() }
  claim before Bus.write(_, _) { not old @is_asleep }
  claim @is_repairing == old @is_repairing and @wanted == old @wanted
  claim every at in 0..@held.size {
    span.has(at) or (@cells()[at] == (old self).cells()[at] and @held[at] == (old @held)[at])
  }

  claim every at in span.start..span.end {
    (cell, was) = (@cells()[at], (old self).cells()[at])
    (bits, word) = (@layout.slots[at].bits, words[at - span.start])
    cell.answers == was.answers
      and cell.writes == was.writes + 1
      and cell.sent == was.sent + [bits.quiet_word(word)]
      and cell.effects == with_effect(was.effects, bits.disturbed_by_write(word))
      and (fails or @held[at] == bits.quiet_word(word))
  }

  @mark_unknown(span.start, span.end)
  proof wire.burst_is_these_slots(@layout, span.start, span.end)
  @wire.write(@layout.slots[span.start].register, words)
  spec unknown = @held
  for at in span.start..span.end {
    invariant every i, slot in @layout.slots {
      @held[i]
        == if span.start <= i < at {
          some(slot.bits.quiet_word(words[i - span.start]))
        } else {
          unknown[i]
        }
    }

    @held[at] = @layout.slots[at].bits.quiet_word(words[at - span.start])
  }
}

fn Cache.mark_pending(edit self, at: Size) {
  claim @is_pending == (old @is_pending).with_item_at(at, true)

  if @is_pending[at] { return }
  @is_pending[at] = true
  @pending.push(at)
}

fn Cache.mark_changed(edit self, at: Size) {
  claim @is_changed == (old @is_changed).with_item_at(at, true)

  if @is_changed[at] { return }
  @is_changed[at] = true
  @changed.push(at)
}

// A register without settings has nothing to put right, and writing it again could have an effect.
fn Cache.mark_unknown(edit self, start: Size, end: Size) {
  require start <= end <= @held.size
  claim every at, slot in @layout.slots {
    @held[at] == if start <= at < end and slot.bits.setting != 0 { none } else { (old @held)[at] }
  }

  for at in start..end {
    if @layout.slots[at].bits.setting == 0 { continue }
    @mark_pending(at)
    @held[at] = none
  }
}

// Takes the slots off the pending list in which the chip already holds what's wanted.
fn Cache.drop_settled(edit self) {
  claim every at in @pending { @held[at] != @wanted[at] }

  for done, at in @pending {
    invariant every i in 0..@held.size {
      @is_pending[i]
        == if is_among(i, @pending[..done]) { @held[i] != @wanted[i] } else { (old @is_pending)[i] }
    }

    @is_pending[at] = @held[at] != @wanted[at]
  }

  @pending.retain(at => @is_pending[at])
}

// Only claims use the rest. They speak of the chip through the model in core/line.stet.

// Whether the author described the register, or another in its wide value, with a bit that's
// anything but a setting.
pub spec fn Cache.is_volatile(self, register: Register) -> Bool { @layout.is_volatile(register) }

// Whether the bus has returned this value for the register since then, with its bank selected. If
// the register isn't volatile, it has to be the wanted settings.
pub spec fn Cache.is_fresh_answer(self, earlier: Cache, register: Register, value: u32) -> Bool {
  earlier.wanted.size == @wanted.size
    and @layout.find(register) is some(at)
    and if @is_volatile(register) {
      @cells()[at].answered_since(earlier.cells()[at], value)
    } else {
      value == @wanted[at]
    }
}

// The same, but only the bus will do.
pub spec fn Cache.is_answer_of_chip(self, earlier: Cache, register: Register, value: u32) -> Bool {
  earlier.wanted.size == @wanted.size
    and @layout.find(register) is some(at)
    and @cells()[at].answered_since(earlier.cells()[at], value)
}

// Whether each of the wide value's registers has its part of the number: as the last thing that the
// bus has returned for it since then, or as its wanted settings if the value isn't volatile.
pub spec fn Cache.is_fresh_number(self, earlier: Cache, wide: Wide, number: u64) -> Bool {
  earlier.wanted.size == @wanted.size
    and @layout.find(wide.registers[0]) is some(first)
    and @layout.is_first_of(first, wide)
    and every at in first..first + wide.registers.size {
      answers = @cells()[at].answers
      all = @layout.slots[at].bits.all()
      part = wide.word_at(at - first, @layout.chip.width, number) & all
      if @is_volatile(wide.registers[0]) {
        answers.size > earlier.cells()[at].answers.size and part == answers[answers.size - 1] & all
      } else {
        part == @wanted[at] & all
      }
    }
}

pub spec fn Entry.registers(self) -> [Register] {
  match self {
    :register(register) => [register]
    :wide(wide) => wide.registers
  }
}

spec fn Cache.cells(self) -> [Cell] { @wire.model().cells }

spec fn Cache.is_settled(self, except: Spared) -> Bool {
  every at in 0..@held.size { @held[at] == @wanted[at] or @is_spared(at, except) }
}

spec fn Cache.is_spared(self, at: Int, spared: Spared) -> Bool {
  require 0 <= at < @held.size

  match spared {
    :nothing => false
    :value(its) => @layout.has_part(its, at)
    :ordered => @layout.slots[at].register.is_ordered
  }
}

spec fn Cache.is_value_unsettled(self, at: Int) -> Bool {
  opaque

  any part in 0..@held.size { @layout.has_part(part, at) and @held[part] != @wanted[part] }
}

spec fn Cache.is_value_pending(self, at: Int) -> Bool {
  any part in @pending { @layout.has_part(part, at) }
}

// It keeps to the link's limit, starts and ends with pending values, and bridges nothing if
// transfers are free.
spec fn Cache.suits(self, burst: Span, link: Link) -> Bool {
  @layout.can_burst(burst.start, burst.end)
    and burst.end - burst.start <= link.max_burst
    and @is_value_pending(burst.start)
    and @is_value_pending(burst.end - 1)
    and (link.transfer_cost > 0 or every at in burst.start..burst.end { @is_value_pending(at) })
}

spec fn Cache.is_pending_value(self, value: Span) -> Bool {
  any at in @pending { @layout.is_span_of(value, at) }
}

spec fn Cache.are_pending_in_one_run(self, values: [Span]) -> Bool {
  every value in values {
    @is_pending_value(value)
      and @layout.slots[value.start].run == @layout.slots[values[0].start].run
  }
}

proof fn planned_burst_suits(cache: Cache, values: [Span], burst: Span, link: Link) {
  require cache.are_pending_in_one_run(values)
  claim if burst.suits(values, link) { cache.suits(burst, link) }

  spec checked = cache.layout
  prove every value in values {
    value.start < value.end <= checked.slots.size
      and checked.start_of(value.start) == value.start
      and checked.start_of(value.end - 1) == value.start
      and checked.end_of(value.end - 1) == value.end
      and every at in value.start..value.end { cache.is_value_pending(at) }
  }

  if burst.suits(values, link) { layout.runs_can_burst(checked, burst.start, burst.end) }
}

spec fn Cache.spared_since(self, earlier: Cache, spared: Spared) -> Bool {
  @held.size == earlier.held.size and every at in 0..@held.size {
    not @is_spared(at, spared) or @cells()[at].writes == earlier.cells()[at].writes
  }
}

// Whether the chip is sure to have every setting that the driver wants.
pub spec fn Cache.is_in_step(self) -> Bool {
  every at, slot in @layout.slots { @cells()[at].has_settings(@wanted[at], slot.bits) }
}

pub spec fn Cache.has_nothing_to_drop(self) -> Bool { @fallback == @wanted }

// Whether a drop would give each register what it would have earlier, or else leave it as it is.
pub spec fn Cache.kept_only_the_wanted_since(self, earlier: Cache) -> Bool {
  earlier.fallback.size == @fallback.size and every at in 0..@fallback.size {
    @fallback[at] == earlier.fallback[at] or @fallback[at] == @wanted[at]
  }
}

// Whether every write since then has had the settings that were wanted then.
pub spec fn Cache.sent_only_the_wanted_since(self, earlier: Cache) -> Bool {
  earlier.wanted.size == @wanted.size and every at, was in earlier.wanted {
    @cells()[at].was_only_sent_since(earlier.cells()[at], was, was)
  }
}

// The same, but the register's settings in the mask may also have come from `value`.
pub spec fn Cache.sent_only_as_asked_since(
  self,
  earlier: Cache,
  register: Register,
  mask: u32,
  value: u32,
) -> Bool {
  earlier.wanted.size == @wanted.size and every at, slot in @layout.slots {
    was = earlier.wanted[at]
    asked = if slot.register == register { slot.bits.with_settings(was, mask, value) } else { was }
    @cells()[at].was_only_sent_since(earlier.cells()[at], was, asked)
  }
}

// The same, for a change to the number of the value that the slot is part of.
spec fn Cache.sent_only_the_change_since(
  self,
  earlier: Cache,
  at: Size,
  mask: u64,
  number: u64,
) -> Bool {
  earlier.wanted.size == @wanted.size and every i, slot in @layout.slots {
    was = earlier.wanted[i]
    asked = if @layout.has_part(at, i) { slot.with_settings(was, mask, number) } else { was }
    @cells()[i].was_only_sent_since(earlier.cells()[i], was, asked)
  }
}

// The same, for a change to a wide value.
pub spec fn Cache.sent_only_the_number_since(
  self,
  earlier: Cache,
  wide: Wide,
  mask: u64,
  number: u64,
) -> Bool {
  earlier.wanted.size == @wanted.size and every at, slot in @layout.slots {
    was = earlier.wanted[at]
    asked = slot.bits.with_settings(
      was,
      @layout.bits_among(at, wide, mask),
      @layout.bits_among(at, wide, number),
    )
    @cells()[at].was_only_sent_since(earlier.cells()[at], was, asked)
  }
}

// Whether the slot has had one write since then, with the settings of this change, or if the call
// isn't done, perhaps none.
spec fn Cache.sent_the_change_once_since(
  self,
  earlier: Cache,
  at: Size,
  mask: u64,
  number: u64,
  is_done: Bool,
) -> Bool {
  require at < @wanted.size and at < earlier.wanted.size

  (cell, was) = (@cells()[at], earlier.cells()[at])
  word = @layout.slots[at].with_settings(earlier.wanted[at], mask, number)
  cell.was_written_once_since(was, word) or (not is_done and cell.writes == was.writes)
}

// Whether the register has had one write since then, with the settings in `value`, or if the call
// isn't done, perhaps none. No other register has had any.
pub spec fn Cache.wrote_only_the_word_since(
  self,
  earlier: Cache,
  register: Register,
  value: u32,
  is_done: Bool,
) -> Bool {
  earlier.wanted.size == @wanted.size and every at, slot in @layout.slots {
    (cell, was) = (@cells()[at], earlier.cells()[at])
    is_own = slot.register == register
    (is_own and cell.was_written_once_since(was, slot.bits.quiet_word(value)))
      or (not (is_own and is_done) and cell.writes == was.writes)
  }
}

// Whether the register has its wanted settings, so that nothing is owed to it or can be dropped.
pub spec fn Cache.has_settled(self, register: Register) -> Bool {
  @layout.find(register) is some(at) and @held[at] == @wanted[at] and @fallback[at] == @wanted[at]
}

// Whether every other register has the same change held back as earlier, and is owed the same
// unless the word has a reset bit.
pub spec fn Cache.left_the_rest_pending_since(
  self,
  earlier: Cache,
  register: Register,
  word: u32,
) -> Bool {
  is_reset = @layout.find(register) is some(own) and word & @layout.slots[own].bits.reset != 0
  earlier.wanted.size == @wanted.size
    and (is_reset or @is_repairing == earlier.is_repairing)
    and every at, slot in @layout.slots {
      slot.register == register
        or (@wanted[at] == earlier.wanted[at]
          and @fallback[at] == earlier.fallback[at]
          and (is_reset or @held[at] == earlier.held[at]))
    }
}

// Whether every group that was sent a key has since had its relock, or lost its power.
pub spec fn Cache.is_locked_up(self) -> Bool { @wire.model().is_all_shut() }

// Whether the same settings are wanted as earlier, no transfer has had a side effect, and no
// register was read unless its settings couldn't be sent without that.
pub spec fn Cache.only_sent_settings_since(self, earlier: Cache) -> Bool {
  @wanted == earlier.wanted
    and @kept_only_the_wanted_since(earlier)
    and every at in 0..@wanted.size {
      @cells()[at].effects == earlier.cells()[at].effects
        and @cells()[at].answers.size >= earlier.cells()[at].answers.size
        and (@layout.slots[at].is_read_to_restore()
          or @cells()[at].answers == earlier.cells()[at].answers)
    }
}

spec fn Cache.spared_the_settled_since(self, earlier: Cache) -> Bool {
  @held.size == earlier.held.size and every at in 0..@held.size {
    earlier.is_value_unsettled(at) or @cells()[at].writes == earlier.cells()[at].writes
  }
}

// Whether the cache believes what it did of this slot, or else has sent the register something.
spec fn Cache.is_kept_unless_written_since(self, earlier: Cache, at: Int) -> Bool {
  require 0 <= at < @held.size and at < earlier.held.size

  @held[at] == earlier.held[at] or @cells()[at].writes > earlier.cells()[at].writes
}

// Whether the register's settings in the mask now come from `value`, and all others are as earlier.
// A value that resets the chip gives no settings.
pub spec fn Cache.recorded_since(
  self,
  earlier: Cache,
  register: Register,
  mask: u32,
  value: u32,
) -> Bool {
  earlier.wanted.size == @wanted.size and every at, slot in @layout.slots {
    was = earlier.wanted[at]
    is_stored = slot.register == register and value & mask & slot.bits.reset == 0
    @wanted[at] == if is_stored { slot.bits.with_settings(was, mask, value) } else { was }
  }
}

// The same, for a change to the number of the value that the slot is part of.
spec fn Cache.recorded_change_since(
  self,
  earlier: Cache,
  at: Size,
  mask: u64,
  number: u64,
) -> Bool {
  require at < @layout.slots.size

  earlier.wanted.size == @wanted.size and every i, slot in @layout.slots {
    was = earlier.wanted[i]
    is_stored = @layout.has_part(at, i) and not @layout.slots[at].is_reset_by(mask, number)
    @wanted[i] == if is_stored { slot.with_settings(was, mask, number) } else { was }
  }
}

// Whether the wide value's settings in the mask now come from the number, and all others are as
// earlier.
pub spec fn Cache.recorded_number_since(
  self,
  earlier: Cache,
  wide: Wide,
  mask: u64,
  number: u64,
) -> Bool {
  earlier.wanted.size == @wanted.size
    and @layout.find(wide.registers[0]) is some(first)
    and @layout.is_first_of(first, wide)
    and every at, slot in @layout.slots {
      was = earlier.wanted[at]
      @wanted[at]
        == if first <= at < first + wide.registers.size {
          width = @layout.chip.width
          slot.bits.with_settings(
            was,
            wide.word_at(at - first, width, mask),
            wide.word_at(at - first, width, number),
          )
        } else {
          was
        }
    }
}

// Whether each bit of the wanted settings that has changed since then is one of the wide value's,
// and is in the mask.
pub spec fn Cache.kept_the_settings_outside(self, earlier: Cache, wide: Wide, mask: u64) -> Bool {
  earlier.wanted.size == @wanted.size and every at in 0..@wanted.size {
    @wanted[at] == earlier.wanted[at]
      or (@wanted[at] ^ earlier.wanted[at]) & ~@layout.bits_among(at, wide, mask) == 0
  }
}

proof fn recording_keeps_the_rest(now: Cache, earlier: Cache, wide: Wide, mask: u64, number: u64) {
  require now.recorded_number_since(earlier, wide, mask, number)
  claim now.kept_the_settings_outside(earlier, wide, mask)

  if now.layout.find(wide.registers[0]) is some(first) {
    spec width = now.layout.chip.width
    prove every at, slot in now.layout.slots {
      now.wanted[at] == earlier.wanted[at]
        or (now.wanted[at] ^ earlier.wanted[at]) & ~now.layout.bits_among(at, wide, mask) == 0
    } by {
      if first <= at < first + wide.registers.size {
        prove now.layout.bits_among(at, wide, mask) == wide.word_at(at - first, width, mask)
      }
    }
  }
}

pub spec fn Cache.had_no_effects_since(self, earlier: Cache) -> Bool {
  earlier.wanted.size == @wanted.size
    and every at in 0..@wanted.size { @cells()[at].effects == earlier.cells()[at].effects }
}

// Whether the only side effects since then are those that `value` has on the register's bits in the
// mask. They happened once, or if the call isn't done, perhaps not at all.
pub spec fn Cache.had_only_the_effects_of(
  self,
  earlier: Cache,
  register: Register,
  mask: u32,
  value: u32,
  is_done: Bool,
) -> Bool {
  earlier.wanted.size == @wanted.size and every at, slot in @layout.slots {
    (now, was) = (@cells()[at].effects, earlier.cells()[at].effects)
    asked = if slot.register == register { slot.bits.disturbed_by_write(value) & mask } else { 0 }
    now == with_effect(was, asked) or (not is_done and now == was)
  }
}

// Whether a write of this word that's done put the cache to sleep just if it has a reset bit. If it
// isn't done, and the reset may have arrived, the chip is no longer taken to hold anything. No
// other write begins a repair.
pub spec fn Cache.heeded_any_reset_since(
  self,
  earlier: Cache,
  register: Register,
  word: u32,
  is_done: Bool,
) -> Bool {
  if earlier.wanted.size != @wanted.size { return false }
  began_repair = @is_repairing and not earlier.is_repairing
  at = @layout.find(register) else return not is_done and not began_repair
  is_reset = word & @layout.slots[at].bits.reset != 0
  if began_repair and (is_done or not is_reset) { return false }
  if is_done { return @is_asleep == (earlier.is_asleep or is_reset) }
  was_sent = @cells()[at].effects != earlier.cells()[at].effects
  not (is_reset and was_sent) or @wire.model().knows_nothing()
}

// Whether an ordered register, and any other in its wide value, has had no write since then but the
// call's own, unless in a repair.
pub spec fn Cache.sent_no_taking_back_since(self, earlier: Cache, register: Register) -> Bool {
  earlier.wanted.size == @wanted.size and every at, slot in @layout.slots {
    if slot.register == register and register.is_ordered and not earlier.is_repairing {
      every part in @layout.start_of(at)..@layout.end_of(at) {
        @cells()[part].writes <= earlier.cells()[part].writes + 1
      }
    }
  }
}

// Whether, if this word has a reset bit, no ordered register has been written since then but by the
// word itself.
pub spec fn Cache.reset_before_any_ordered_since(
  self,
  earlier: Cache,
  register: Register,
  word: u32,
) -> Bool {
  at = @layout.find(register) else return true
  word & @layout.slots[at].bits.reset == 0 or @spared_the_ordered_since(earlier, at)
}

// Whether no ordered register has had a write since then, but for one with a side effect in `own`.
spec fn Cache.spared_the_ordered_since(self, earlier: Cache, own: Size) -> Bool {
  earlier.wanted.size == @wanted.size and every at, slot in @layout.slots {
    (cell, was) = (@cells()[at], earlier.cells()[at])
    not slot.register.is_ordered
      or cell.writes == was.writes
      or (at == own and cell.writes == was.writes + 1 and cell.effects.size > was.effects.size)
  }
}

// Whether the only side effects since then are those of at most one read of the bits in the mask.
pub spec fn Cache.had_only_the_effects_of_reading(
  self,
  earlier: Cache,
  register: Register,
  mask: u32,
) -> Bool {
  earlier.wanted.size == @wanted.size and every at, slot in @layout.slots {
    (now, was) = (@cells()[at].effects, earlier.cells()[at].effects)
    now == was
      or (slot.register == register
        and now == with_effect(was, slot.bits.disturbed_by_read() & mask))
  }
}

// Whether each register's only side effects since then are those of a read, at most once for each
// time that it's listed.
pub spec fn Cache.read_no_more_than(self, earlier: Cache, registers: [Register]) -> Bool {
  earlier.wanted.size == @wanted.size and every at, slot in @layout.slots {
    (now, was) = (@cells()[at].effects, earlier.cells()[at].effects)
    now.size <= was.size + times_listed(slot.register, registers)
      and every i in was.size..now.size { now[i] == slot.bits.disturbed_by_read() }
  }
}

pub spec fn times_listed(register: Register, registers: [Register]) -> Int {
  registers.count(other => other == register)
}

proof fn listings_add_up(register: Register, registers: [Register], start: Int, end: Int) {
  require 0 <= start <= end <= registers.size
  claim times_listed(register, registers[..start]) + Int(registers[start..end].has(register))
    <= times_listed(register, registers[..end])
    <= times_listed(register, registers)
}

// Whether the values, which answer the first of the registers, have all that the bus has returned
// since then, in order. That leaves out the registers that a flush may read for itself.
pub spec fn Cache.lost_no_answer_since(
  self,
  earlier: Cache,
  registers: [Register],
  values: [u32],
) -> Bool {
  earlier.wanted.size == @wanted.size and every at, slot in @layout.slots {
    if slot.value.is_volatile and not slot.is_read_to_restore() {
      @cells()[at].answers
        == earlier.cells()[at].answers + values_for(slot.register, registers, values)
    }
  }
}

// Returns the values at the places where the register is listed.
pub spec fn values_for(register: Register, registers: [Register], values: [u32]) -> [u32] {
  claim result.is_empty() or any i in 0..values.size { registers.get(i) == register }

  last = values.last() else return []
  earlier = values_for(register, registers, values[..values.size - 1])
  if registers.get(values.size - 1) == register { earlier + [last] } else { earlier }
}

// From `start` to `end`, the register is listed only at `place`, or nowhere if that's outside them.
proof fn values_add_up(
  register: Register,
  registers: [Register],
  values: [u32],
  start: Int,
  end: Int,
  place: Int,
) {
  require 0 <= start <= end <= values.size <= registers.size
  require every i in start..end { (registers[i] == register) == (i == place) }
  claim values_for(register, registers, values[..end])
    == values_for(register, registers, values[..start])
      + if start <= place < end { [values[place]] } else { [] }

  if start < end {
    values_add_up(register, registers, values, start, end - 1, place)
  }
}

// Whether the chip and what a drop goes back to have been left alone since then, or else the chip
// was awake, is locked up, has finished any repair, and either has every setting or has been reset,
// and there's nothing to drop.
pub spec fn Cache.is_tidy_since(self, earlier: Cache) -> Bool {
  (@wire.model() == earlier.wire.model()
      and @held == earlier.held
      and @fallback == earlier.fallback
      and @is_asleep == earlier.is_asleep)
    or (not earlier.is_asleep
      and @is_locked_up()
      and not @is_repairing
      and @has_nothing_to_drop()
      and (@is_in_step() or @is_asleep_at_defaults()))
}

// This holds from a sleep or a reset until a restore begins.
pub spec fn Cache.is_asleep_at_defaults(self) -> Bool {
  @is_asleep and every at, slot in @layout.slots { @held[at] == slot.default_word() }
}

// Whether no value whose wanted settings are all its defaults has been written since then.
pub spec fn Cache.wrote_no_default_since(self, earlier: Cache) -> Bool {
  earlier.wanted.size == @wanted.size and every at in 0..@wanted.size {
    @cells()[at].writes == earlier.cells()[at].writes or any part, slot in @layout.slots {
      @layout.has_part(part, at) and @wanted[part] != slot.default_word()
    }
  }
}
