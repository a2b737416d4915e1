// A register cache for chips on slow buses.
//
// Describe the chip, make a Cache of it, and provide the Bus around your calls. A change to a
// setting waits in the cache until a flush. Anything else that needs the chip flushes first, so the
// chip never acts or answers on settings that are out of date. Only the direct calls don't.
//
// This file has the public calls and what they claim. Each part in cache/ does one job for them,
// and cache/rules.stet defines the terms of their claims.

pub module

part cache/books, cache/changes, cache/flushing, cache/former_names, cache/list_read_lemmas
part cache/list_reads, cache/lookups, cache/planning, cache/reads, cache/rules, cache/sending

import ./bus { Bus }
import ./core/bits { only_settings_are_stored }
import ./core/bursts { Span, are_in_order, is_covered, is_rising }
import ./core/description { low_bits }
import ./core/joins
import ./core/layout {
  Layout, Slot, burst_cuts_nothing, is_in_burst, stays_in_place, volatile_as_described,
}
import ./core/line { Cell, Line, Model, with_effect }
import ./core/numbers { from_signed, ones, to_signed }
import ./core/slot_set { SlotSet, is_among }
import ./core/wire { Wire, are_described, is_after_read, is_same_chip }

// So every transfer is in the model that the other claims speak of.
claim never uses Bus except [Line.read, Line.write]

pub type Access = description.Access
pub type Width = description.Width
pub type Register = description.Register
pub type Field = description.Field
pub type Order = description.Order
pub type Wide = description.Wide
pub type WideField = description.WideField
pub type WideWidth = numbers.WideWidth
pub type BankSelector = description.BankSelector
pub type LockedGroup = description.LockedGroup
pub type Chip = description.Chip
pub type Link = bursts.Link
pub type BurstSize = bursts.BurstSize
pub type Mistake = layout.Mistake
pub type BadJoin = joins.BadJoin
pub type OutOfRange = numbers.OutOfRange
pub type BusFailed = wire.BusFailed

// Why a call was refused. A call that's refused changes nothing, and doesn't use the bus.
pub type Refusal =
  | not_described(Register)
  | too_wide(u32)
  | read_only(Register)
  | not_clearable(Field)
  | would_lose_events(Field)
  | asleep
  | not_asleep

Refusal is Shown {
  fn text(self) -> Text {
    match self {
      :not_described(register) => "that doesn't match the chip's description of {register}"
      :too_wide(value) => "0x{value.hex(2)} doesn't fit in the register or field"
      :read_only(register) => "those bits of {register} can't be written"
      :not_clearable(field) => "{field} isn't an event that a write clears"
      :would_lose_events(field) => "using {field} alone would lose what's in another field"
      :asleep => "that needs the chip, which is asleep"
      :not_asleep => "the cache wasn't told that the chip went to sleep"
    }
  }
}

// The bus failed in `read_many`. These are the values of the listed registers, up to the first one
// that needs the bus and wasn't read by a finished transfer.
pub data ReadFailed { values: List<u32> }

ReadFailed is Shown {
  fn text(self) -> Text {
    "a transfer on the bus failed after {@values.size.with_noun("value", "values")}"
  }
}

// One thing for `read_entries` to read.
pub type Entry = register(Register) | wide(Wide)

// The same as ReadFailed, for `read_entries`.
pub data EntriesFailed { values: List<u64> }

EntriesFailed is Shown {
  fn text(self) -> Text {
    "a transfer on the bus failed after {@values.size.with_noun("entry", "entries")}"
  }
}

// A Cache is unique, as a copy wouldn't know what the other sent. The lists are indexed by slot,
// and cache/books.stet says how they fit together.
pub unique type Cache {
  layout: Layout,
  link: Link,
  wire: Wire,
  // The quiet word that gives each register the settings that the driver wants. A run of these can
  // go straight to the bus.
  wanted: List<u32>,
  // The same for the settings that the chip holds, or none if that isn't known.
  on_chip: List<u32?>,
  // Every slot in which those two may differ.
  pending: SlotSet,
  // What would be wanted without the changes that are held back. `on_chip` can't say, as a sleep or
  // a failure loses it.
  fallback: List<u32>,
  // Every slot in which that may differ from `wanted`.
  held_back: SlotSet,
  // Whether every setting is being written anew, after a `rewrite_all` or a reset that failed.
  is_repairing: Bool = false,
  pub readonly is_asleep: Bool = false,
}
  claim @wire.model().slots == @layout.slots and @wire.model().chip == @layout.chip
  claim @wire.model().wide_values == @layout.wide_values
  claim @wanted.size == @layout.slots.size and @on_chip.size == @layout.slots.size
  claim @pending.is_member.size == @layout.slots.size
  claim every at, slot in @layout.slots {
    @wanted[at] == slot.bits.quiet_word(@wanted[at])
      and (slot.bits.setting != 0 or @on_chip[at] == @wanted[at])
  }
  // Whatever has failed, the chip has what the cache takes it to have, and the rest is pending.
  claim every at, slot in @layout.slots {
    if @on_chip[at] is some(word) { @wire.model().cells[at].has_settings(word, slot.bits) }
  }
  claim every at in 0..@on_chip.size { @on_chip[at] == @wanted[at] or @pending.is_member[at] }
  claim @fallback.size == @wanted.size and @held_back.is_member.size == @wanted.size
  claim every at, slot in @layout.slots { @fallback[at] == slot.bits.quiet_word(@fallback[at]) }
  claim every at in 0..@wanted.size { @fallback[at] == @wanted[at] or @held_back.is_member[at] }
  // Nothing that a sleeping cache believes would be made false by a power cut.
  claim if @is_asleep {
    @wire.survives_power_cut() and every at, slot in @layout.slots {
      @on_chip[at] is none or @on_chip[at] == slot.default_word()
    }
  }
  // Whatever makes the chip lose its settings, those that come back are the ones from before.
  claim every pub method {
    if @is_asleep and not old @is_asleep { @wanted == old @wanted }
  }
  // Only `rewrite_all` and a reset begin a repair. The calls that can write one say so
  // for themselves.
  claim every pub method except [rewrite_all, write, write_direct, set, set_signed] {
    if @is_repairing { old @is_repairing }
  }
  // A dropped change is no longer wanted, so no call sends it and no later drop brings it back. The
  // calls that make a change say for themselves what else they send.
  claim every pub method except [
    write,
    write_direct,
    set,
    set_signed,
    write_wide,
    set_wide,
    set_wide_signed,
  ] { @sent_only_the_wanted_since(old self) }
  claim every pub method { @kept_only_the_wanted_since(old self) }

// Returns a cache for a chip that has just powered up or been reset. It doesn't use the bus.
pub fn Cache.new(chip: Chip, link: Link = Link {}) -> Cache fails Mistake {
  claim if succeeds {
    result.layout.chip == chip
      and result.is_in_step()
      and result.has_nothing_to_drop()
      and not result.is_asleep
      and not result.is_repairing
  }

  Cache.with_wide_values(chip, [], link) catch BadJoin(_) { panic("nothing was joined") }
}

// The same, for a chip with values that span several registers.
pub fn Cache.with_wide_values(chip: Chip, wide_values: [Wide], link: Link = Link {}) -> Cache
    fails Mistake | BadJoin {
  claim if succeeds {
    result.layout.chip == chip
      and result.layout.wide_values == wide_values
      and result.is_in_step()
      and result.has_nothing_to_drop()
      and not result.is_asleep
      and not result.is_repairing
  }

  checked = Layout(chip, wide_values, link.max_burst)
  wanted = checked.slots.map(slot => slot.default_word())
  Cache {
    on_chip: wanted.map(word => some(word)),
    pending: SlotSet(wanted.size),
    fallback: wanted,
    held_back: SlotSet(wanted.size),
    wanted,
    link,
    wire: Wire(chip, checked),
    layout: checked,
  }
}

// Returns a register's value, which comes from the cache only if every bit of it is a setting.
pub fn Cache.read(edit self, register: Register) -> u32 fails Refusal | BusFailed uses Bus {
  claim @had_only_the_effects_of_reading(old self, register, u32.max_value())
  claim if succeeds { @is_fresh_answer(old self, register, result) }
  claim if succeeds or old @is_asleep { @flushed_if_bus_used_since(old self) }
  claim if fails Refusal(_) { identical(self, old self) }
  claim @wanted == old @wanted
  claim if succeeds and (old self).is_volatile(register) {
    last Bus.read(address, _) returned :done and address == register.address
  }

  claim if not (old self).is_volatile(register) { Bus.read never called and Bus.write never called }
  claim if old @is_asleep { Bus.read never called and Bus.write never called }

  at = @slot_of_whole(register)
  @read_slot(at)
}

// Returns a wide value's number, from the cache if every bit of it is a setting, and otherwise by
// one transfer.
pub fn Cache.read_wide(edit self, wide: Wide) -> u64 fails Refusal | BusFailed uses Bus {
  claim if succeeds { @is_fresh_number(old self, wide, result) }
  claim @had_no_effects_since(old self)
  claim if succeeds or old @is_asleep { @flushed_if_bus_used_since(old self) }
  claim if fails Refusal(_) { identical(self, old self) }
  claim @wanted == old @wanted
  claim if not (old self).is_volatile(wide.registers[0]) {
    Bus.read never called and Bus.write never called
  }

  claim if old @is_asleep { Bus.read never called and Bus.write never called }

  @read_number(proof_only(wide), @slot_of_wide(wide))
}

// Reads registers in the order given. Those that need the bus are read in one burst wherever their
// addresses are consecutive, up to the link's limit. If the bus fails, the failure has the values
// so far, since reading them may have cleared events or taken items from a queue.
pub fn Cache.read_many(edit self, registers: [Register]) -> List<u32> fails Refusal | ReadFailed
    uses Bus {
  claim if succeeds {
    result.size == registers.size and @handed_over_since(old self, registers, result)
  }

  claim if fails ReadFailed(partial) {
    partial.values.size < registers.size
      and @is_volatile(registers[partial.values.size])
      and @handed_over_since(old self, registers, partial.values)
  }

  claim @read_no_more_than(old self, registers)
  claim if succeeds or old @is_asleep { @flushed_if_bus_used_since(old self) }
  claim if fails Refusal(_) { identical(self, old self) }
  claim @wanted == old @wanted
  claim if old @is_asleep { Bus.read never called and Bus.write never called }

  slots = registers.map(register => @slot_of_whole(register))
  @read_slots(registers, slots)
}

// Reads wide values and ordinary registers as `read_many` does, and returns a number for each. A
// burst takes as many whole entries as fit.
pub fn Cache.read_entries(edit self, entries: [Entry]) -> List<u64> fails Refusal | EntriesFailed
    uses Bus {
  claim @read_no_more_than(old self, entries.flat_map(entry => entry.registers()))
  claim if succeeds or old @is_asleep { @flushed_if_bus_used_since(old self) }
  claim if fails Refusal(_) { identical(self, old self) }
  claim @wanted == old @wanted
  claim if old @is_asleep { Bus.read never called and Bus.write never called }

  slots = @slots_of_entries(entries)
  words = @read_slots(
    slots.map(at => @layout.slots[at].register),
    slots,
  ) catch ReadFailed(partial) {
    fail EntriesFailed { values: @layout.numbers(slots, partial.values) }
  }

  @layout.numbers(slots, words)
}

// Writes a whole register. Its event and trigger bits do what the datasheet says. A value with a
// reset bit puts the cache to sleep, and changes none of its settings.
pub fn Cache.write(edit self, register: Register, value: u32) fails Refusal | BusFailed uses Bus {
  claim if succeeds or old @is_asleep { @flushed_if_bus_used_since(old self) }
  spec whole = u32.max_value()
  spec change = Change.to_register(register, whole, value)
  claim if succeeds { @stored_change_since(old self, change) }
  claim @had_only_the_effects_of(old self, register, whole, value, is_done: succeeds)
  claim @heeded_any_reset_since(old self, register, value, is_done: succeeds)
  claim @sent_no_taking_back_since(old self, register)
  claim @reset_before_any_ordered_since(old self, register, value)
  claim if fails Refusal(_) { identical(self, old self) }
  claim if fails { @wanted == old @wanted }
  claim @sent_only_the_wanted_or_asked_since(old self, change)
  claim if old @is_asleep { Bus.read never called and Bus.write never called }

  at = @slot_to_write(register, value)
  @change(at, u64.max_value(), value)
}

// Writes all of a wide value, as `write` does a register.
pub fn Cache.write_wide(edit self, wide: Wide, number: u64) fails Refusal | OutOfRange | BusFailed
    uses Bus {
  spec change = Change.to_wide(wide, u64.max_value(), number)
  claim if succeeds { @stored_change_since(old self, change) }
  claim @had_no_effects_since(old self) and @is_asleep == old @is_asleep
  claim @sent_no_taking_back_since(old self, wide.registers[0])
  claim if succeeds or old @is_asleep { @flushed_if_bus_used_since(old self) }
  claim if fails Refusal(_) or fails OutOfRange(_) { identical(self, old self) }
  claim if fails { @wanted == old @wanted }
  claim @sent_only_the_wanted_or_asked_since(old self, change)
  claim if old @is_asleep { Bus.read never called and Bus.write never called }

  at = @slot_of_wide(wide)
  if number > @layout.all_bits(at) { fail OutOfRange { number } }
  @change_number(proof_only(wide), at, u64.max_value(), number)
}

// Returns one field, by reading its register. If that would clear another field, it's refused, so
// read the register and extract each of its fields.
pub fn Cache.get(edit self, field: Field) -> u32 fails Refusal | BusFailed uses Bus {
  claim @had_only_the_effects_of_reading(old self, field.register, field.mask())
  claim if succeeds {
    any word: u32 {
      @is_fresh_answer(old self, field.register, word) and result == field.extract(word)
    }
  }

  claim if succeeds or old @is_asleep { @flushed_if_bus_used_since(old self) }
  claim if fails Refusal(_) { identical(self, old self) }
  claim @wanted == old @wanted
  claim if succeeds and (old self).is_volatile(field.register) {
    last Bus.read(address, _) returned :done and (old @layout).is_read_from(field.register, address)
  }

  claim if old @is_asleep { Bus.read never called and Bus.write never called }

  at = @slot_of_field(field)
  if not @layout.slots[at].bits.can_read_alone(field.mask()) {
    fail Refusal.would_lose_events(field)
  }

  spec disturbed = @layout.slots[at].bits.disturbed_by_read()
  prove disturbed & field.mask() == disturbed & u32.max_value()
  field.extract(@read_slot(at))
}

// Writes one field. The register's other settings are kept, and its other events stay pending.
pub fn Cache.set(edit self, field: Field, value: u32) fails Refusal | BusFailed uses Bus {
  claim field.actual_access() is :setting or @wanted == old @wanted
  claim if succeeds or old @is_asleep { @flushed_if_bus_used_since(old self) }
  spec word = value <<% field.shift
  spec change = Change.to_register(field.register, field.mask(), word)
  claim if succeeds { @stored_change_since(old self, change) }
  claim @had_only_the_effects_of(old self, field.register, field.mask(), word, is_done: succeeds)
  claim @heeded_any_reset_since(old self, field.register, word & field.mask(), is_done: succeeds)
  claim @reset_before_any_ordered_since(old self, field.register, word & field.mask())
  claim @sent_no_taking_back_since(old self, field.register)
  claim if fails Refusal(_) { identical(self, old self) }
  claim if fails { @wanted == old @wanted }
  claim @sent_only_the_wanted_or_asked_since(old self, change)
  claim field.actual_access() is :setting or @sent_only_the_wanted_since(old self)
  claim if old @is_asleep { Bus.read never called and Bus.write never called }

  at = @slot_of_field(field)
  if value > low_bits(field.width) { fail Refusal.too_wide(value) }
  if not @layout.slots[at].bits.can_change_alone(field.mask()) {
    fail Refusal.would_lose_events(field)
  }

  proof layout.has_one_slot(@layout, at)
  proof only_settings_are_stored(
    @layout.slots[at].bits,
    field.actual_access(),
    @wanted[at],
    field.mask(),
    word,
  )
  slot = @layout.slots[at]
  (mask, number) = (slot.in_place(field.mask()), slot.in_place(value << field.shift))
  proof layout.field_stays_in_place(@layout, at, field, value, mask, number, @wanted)
  @check_writable(at, mask)
  @change(at, mask, number)
  prove every i in 0..@wanted.size { i == at or @wanted[i] == (old @wanted)[i] }
  prove @wanted[at]
    == if word & field.mask() & slot.bits.reset == 0 {
      slot.bits.with_settings((old @wanted)[at], field.mask(), word)
    } else {
      (old @wanted)[at]
    }
}

// Returns a field as `get` does, in two's complement.
pub fn Cache.get_signed(edit self, field: Field) -> Int fails Refusal | BusFailed uses Bus {
  claim if fails Refusal(_) { identical(self, old self) }
  claim @wanted == old @wanted

  to_signed(@get(field), field.width)
}

// Writes a field as `set` does, in two's complement.
pub fn Cache.set_signed(edit self, field: Field, number: Int) fails Refusal | OutOfRange | BusFailed
    uses Bus {
  claim if fails Refusal(_) or fails OutOfRange(_) { identical(self, old self) }
  claim if fails { @wanted == old @wanted }
  claim if succeeds {
    from_signed(number, field.width) returns value
      and @stored_change_since(
        old self,
        :to_register(field.register, field.mask(), u32.wrap(value) <<% field.shift),
      )
  }

  claim if from_signed(number, field.width) returns value {
    word = u32.wrap(value) <<% field.shift
    @heeded_any_reset_since(old self, field.register, word & field.mask(), is_done: succeeds)
      and @reset_before_any_ordered_since(old self, field.register, word & field.mask())
      and @sent_only_the_wanted_or_asked_since(
        old self,
        :to_register(field.register, field.mask(), word),
      )
  }

  @set(field, u32(from_signed(number, field.width)))
}

// Returns one field of a wide value, by reading all of it.
pub fn Cache.get_wide(edit self, field: WideField) -> u64 fails Refusal | BusFailed uses Bus {
  claim if succeeds {
    any number: u64 {
      @is_fresh_number(old self, field.value, number) and result == field.extract(number)
    }
  }

  claim @had_no_effects_since(old self)
  claim if succeeds or old @is_asleep { @flushed_if_bus_used_since(old self) }
  claim if fails Refusal(_) { identical(self, old self) }
  claim @wanted == old @wanted
  claim if old @is_asleep { Bus.read never called and Bus.write never called }

  field.extract(@read_number(proof_only(field.value), @slot_of_wide_field(field)))
}

// Writes one field of a wide value, and keeps its other bits.
pub fn Cache.set_wide(edit self, field: WideField, number: u64)
    fails Refusal | OutOfRange | BusFailed uses Bus {
  spec change = Change.to_wide(field.value, field.mask(), number <<% field.shift)
  claim if succeeds { @stored_change_since(old self, change) }
  claim @kept_the_settings_outside(old self, field.value, field.mask())
  claim @had_no_effects_since(old self) and @is_asleep == old @is_asleep
  claim @sent_no_taking_back_since(old self, field.value.registers[0])
  claim if succeeds or old @is_asleep { @flushed_if_bus_used_since(old self) }
  claim if fails Refusal(_) or fails OutOfRange(_) { identical(self, old self) }
  claim if fails { @wanted == old @wanted }
  claim @sent_only_the_wanted_or_asked_since(old self, change)
  claim if old @is_asleep { Bus.read never called and Bus.write never called }

  at = @slot_of_wide_field(field)
  if number > ones(field.width) { fail OutOfRange { number } }
  @change_number(proof_only(field.value), at, field.mask(), number << field.shift)
}

// Returns a field as `get_wide` does, in two's complement.
pub fn Cache.get_wide_signed(edit self, field: WideField) -> Int fails Refusal | BusFailed
    uses Bus {
  claim if fails Refusal(_) { identical(self, old self) }
  claim @wanted == old @wanted

  to_signed(@get_wide(field), field.width)
}

// Writes a field as `set_wide` does, in two's complement.
pub fn Cache.set_wide_signed(edit self, field: WideField, number: Int)
    fails Refusal | OutOfRange | BusFailed uses Bus {
  claim @kept_the_settings_outside(old self, field.value, field.mask())
  claim if fails Refusal(_) or fails OutOfRange(_) { identical(self, old self) }
  claim if from_signed(number, field.width) returns value {
    @sent_only_the_wanted_or_asked_since(
      old self,
      :to_wide(field.value, field.mask(), value <<% field.shift),
    )
  }

  @set_wide(field, from_signed(number, field.width))
}

// Clears the events in one field, by whichever write does that.
pub fn Cache.clear(edit self, field: Field) fails Refusal | BusFailed uses Bus {
  claim @wanted == old @wanted
  claim if succeeds or old @is_asleep { @flushed_if_bus_used_since(old self) }
  spec word = if field.actual_access() is :clear_on_one { field.mask() } else { 0 }
  claim @had_only_the_effects_of(old self, field.register, field.mask(), word, is_done: succeeds)
  claim @sent_no_taking_back_since(old self, field.register)
  claim if fails Refusal(_) { identical(self, old self) }
  claim if old @is_asleep { Bus.read never called and Bus.write never called }

  match field.actual_access() {
    :clear_on_one => @set(field, low_bits(field.width))
    :clear_on_zero | :clear_on_write => @set(field, 0)
    else => fail Refusal.not_clearable(field)
  }
}

// Returns what the chip holds, even in a register of settings. It sends nothing that's pending, and
// the cache doesn't remember the answer.
pub fn Cache.read_direct(edit self, register: Register) -> u32 fails Refusal | BusFailed uses Bus {
  claim @had_only_the_effects_of_reading(old self, register, u32.max_value())
  claim if succeeds {
    @is_answer_of_chip(old self, register, result) and @is_locked_up()
  }

  claim every at in 0..@on_chip.size { @cells()[at].writes == (old self).cells()[at].writes }
  claim @wanted == old @wanted and @fallback == old @fallback and @on_chip == old @on_chip
  claim @is_asleep == old @is_asleep and @is_repairing == old @is_repairing
  claim if fails Refusal(_) { identical(self, old self) }
  claim if old @is_asleep {
    fails Refusal and Bus.read never called and Bus.write never called
  }

  at = @slot_of_whole(register)
  @check_awake()

  // A brownout may have changed the bank.
  if register.bank is not none { @wire.forget_bank() }

  // This comes first, since a relock that failed after the read would lose its events.
  @wire.lock_all()
  words = @fetch(at)
  words[0]
}

// Writes a whole register as `write` does, but at once, even if that changes nothing. It replaces
// what's pending for this register, and sends nothing that's pending for any other.
pub fn Cache.write_direct(edit self, register: Register, value: u32) fails Refusal | BusFailed
    uses Bus {
  spec whole = u32.max_value()
  claim @wrote_only_the_word_since(old self, register, value, is_done: succeeds)
  claim if succeeds {
    @stored_change_since(old self, :to_register(register, whole, value)) and @is_locked_up()
  }

  claim if succeeds and not @is_asleep { @has_settled(register) }
  claim if fails or @is_asleep { @wanted == old @wanted and @fallback == old @fallback }
  claim @left_the_rest_pending_since(old self, register, value)
  claim @had_only_the_effects_of(old self, register, whole, value, is_done: succeeds)
  claim @heeded_any_reset_since(old self, register, value, is_done: succeeds)
  claim if fails Refusal(_) { identical(self, old self) }
  claim if old @is_asleep {
    fails Refusal and Bus.read never called and Bus.write never called
  }

  at = @slot_to_write(register, value)
  @check_awake()

  // A brownout may have changed the bank.
  if @wire.needs_bank_to_write(@layout.slots[at]) { @wire.forget_bank() }
  @send_and_record(at, u64.max_value(), value)
}

// Sends the pending changes. If it fails, those that may not have arrived stay pending.
pub fn Cache.flush(edit self) fails Refusal | BusFailed uses Bus {
  claim if fails Refusal(_) { identical(self, old self) }
  claim if succeeds { @is_in_step() and @has_no_loose_ends() }
  claim @disturbed_nothing_since(old self)
  claim if old @is_asleep { Bus.read never called and Bus.write never called }
  claim (fails Refusal) == old @is_asleep

  @check_awake()
  @send_pending(@link)
  @wire.lock_all()
}

// Drops the changes that are held back, so that each setting is as it was before the first of them.
// Those that a finished transfer has sent stay. It doesn't use the bus, and works while asleep.
pub fn Cache.drop_changes(edit self) uses nothing {
  claim @wanted == old @fallback and @has_nothing_to_drop()
  claim identical(@wire, old @wire) and @on_chip == old @on_chip
  claim @is_asleep == old @is_asleep and @is_repairing == old @is_repairing
  claim never panics

  while @held_back.pop() is some(at) {
    decreases @held_back.members.size

    // The chip may not have the old settings, after a sleep or a failure.
    @pending.add(at)
    @wanted[at] = @fallback[at]
  }
}

// Records that the chip has lost its settings, or is about to. It doesn't use the bus. Until the
// chip wakes, whatever would need it is refused, including a write that would go at once.
pub fn Cache.sleep(edit self) {
  claim @is_asleep_at_defaults() and @is_locked_up() and not @is_repairing
  claim @disturbed_nothing_since(old self)
  claim @fallback == old @fallback
  claim every at in 0..@on_chip.size { @cells()[at].writes == (old self).cells()[at].writes }
  claim every at in 0..@on_chip.size { @cells()[at].sent == (old self).cells()[at].sent }

  @is_asleep = true
  @is_repairing = false
  @wire.assume_power_up()
  @pending.clear()
  for at, slot in @layout.slots {
    invariant @on_chip.size == @wanted.size and @pending.is_member.size == @wanted.size
    invariant every i in 0..at {
      @on_chip[i] == @layout.slots[i].default_word()
        and (@on_chip[i] == @wanted[i] or @pending.is_member[i])
    }

    word = slot.default_word()
    @on_chip[at] = word
    if word != @wanted[at] { @pending.add(at) }
  }
}

// Writes the registers whose settings differ from their defaults, once the chip is back. Ordered
// registers go last, as they were described. If it fails, the cache is still asleep, so call it
// again. The chip may lose its power in between.
pub fn Cache.wake(edit self) fails Refusal | BusFailed uses Bus {
  claim if fails Refusal(_) { identical(self, old self) }
  claim if succeeds { @is_in_step() and @has_no_loose_ends() }
  claim @is_asleep == (old @is_asleep and fails)
  claim @disturbed_nothing_since(old self)
  claim (fails Refusal) != old @is_asleep
  claim if (old self).is_asleep_at_defaults() { @wrote_no_default_since(old self) }

  if not @is_asleep { fail Refusal.not_asleep }

  // With free transfers no gap is worth bridging, so no default is written.
  @restore(Link { ..@link, transfer_cost: 0 })
}

// Writes every setting, selects the bank anew and locks every group, for a chip whose state isn't
// known, as after a brownout or a restart of the driver. It wakes a cache that's asleep.
pub fn Cache.rewrite_all(edit self) fails BusFailed uses Bus {
  claim if succeeds { @is_in_step() and @has_no_loose_ends() }
  claim @is_asleep == (old @is_asleep and fails)
  claim @disturbed_nothing_since(old self)

  @assume_nothing()
  @restore(@link)
}
