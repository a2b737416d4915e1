// Makes the transfers, selects their banks and works the locks.
import ../bus { Bus }
import ./description { BankSelector, Chip, LockedGroup, Register }
import ./layout { Layout, Slot, are_apart, cuts_nothing, has_every_part, is_in_burst }
import ./line { Line, Model, with_effect }

// A transfer didn't finish, so any part of it may have arrived.
pub data BusFailed {}

BusFailed is Shown {
  fn text(self) -> Text { "a transfer on the bus failed" }
}

pub type Wire {
  line: Line,
  selector: BankSelector?,
  // The bank that's selected, or none if that isn't known.
  bank: u16?,
  groups: List<LockedGroup>,
  // The group that's known to be unlocked.
  unlocked: Size? = none,
  // Every group that may be unlocked, or may have had some of its keys.
  to_relock: List<Size> = [],
}
  claim @selector == @line.model.chip.bank_selector and @groups == @line.model.chip.locked_groups
  claim is_unambiguous(@line.model.chip, @line.model.slots)
  claim has_every_part(@line.model.slots, @line.model.wide_values)
  // What the wire believes follows from its transfers.
  claim if @bank is some(number) { @line.model.bank == u32(number) }
  claim @line.model.is_unlocked(@unlocked)
  claim every number, lock in @line.model.locks {
    lock.is_shut or any owed in @to_relock { owed == number }
  }

// Returns the wire to a chip that has just powered up.
pub fn Wire.new(chip: Chip, checked: Layout) -> Wire {
  proved require chip == checked.chip
  claim result.model() == line.blank_model(checked).powered_up()

  proof layout.parts_have_slots(checked)
  Wire {
    line: Line(checked),
    selector: chip.bank_selector,
    bank: chip.bank_selector?.default,
    groups: chip.locked_groups,
  }
}

pub fn Wire.assume_power_up(edit self) {
  claim @model() == (old self).model().powered_up() and @survives_power_cut()

  @line.assume_power_up()
  @bank = @selector?.default
  @unlocked = none
  @to_relock.clear()
}

pub fn Wire.assume_nothing(edit self) {
  claim @model() == (old self).model().forgotten() and @survives_power_cut()

  @line.assume_nothing()
  @bank = none
  @unlocked = none
  @to_relock = List.filled_by(@groups.size, number => number)
}

// Has the bank selected anew when one is next needed.
pub fn Wire.forget_bank(edit self) {
  claim @model() == (old self).model()

  @bank = none
}

// Whether the slot's register, or its group's key register, is in a bank.
pub fn Wire.needs_bank_to_write(self, slot: Slot) -> Bool {
  slot.register.bank is not none
    or (slot.group is some(number) and @groups[number].key_bank is not none)
}

// Whether the register can be reached without changing banks.
pub fn Wire.can_see(self, register: Register) -> Bool {
  register.bank is none or register.bank == @bank
}

pub fn Wire.read(edit self, first: Register, edit values: [u32]) fails BusFailed {
  proved require are_described(@model().slots, first, values.size)
  proved require cuts_nothing(@model().wide_values, first, values.size)
  claim before Bus.read(address, _) { address == first.address }
  claim before Bus.write(_, words) { words.size == 1 }
  claim if succeeds {
    last Bus.read(address, _) returned :done and address == first.address
  }

  claim is_after_read(@model(), (old self).model(), first, values, is_done: succeeds)
  claim if succeeds { @can_see(first) } else { @survives_power_cut() }

  @select(first.bank)
  proof misses_the_controls(@model(), first, values.size)
  is_done = @line.read(first.address, edit values)
  @check(is_done)
}

// Makes a single transfer, so call `prepare_write` first.
pub fn Wire.write(edit self, first: Register, values: [u32]) fails BusFailed {
  proved require are_described(@model().slots, first, values.size) and @can_see(first)
  proved require cuts_nothing(@model().wide_values, first, values.size)
  proved require every slot in @model().slots {
    if is_in_burst(slot.register, first, values.size) { @model().is_unlocked(slot.group) }
  }

  claim before Bus.write(_, words) { words == values }
  spec was = (old self).model()
  claim is_same_chip(@model(), was)
  claim every at, slot in was.slots {
    (cell, earlier) = (@model().cells[at], was.cells[at])
    if is_in_burst(slot.register, first, values.size) {
      word = values[slot.register.address - first.address]
      cell.answers == earlier.answers
        and cell.writes == earlier.writes + 1
        and cell.sent == earlier.sent + [slot.bits.quiet_word(word)]
        and cell.effects == with_effect(earlier.effects, slot.bits.disturbed_by_write(word))
        and (fails or cell.word == word)
    } else {
      cell == earlier
    }
  }

  claim if fails { @survives_power_cut() }

  proof misses_the_controls(@model(), first, values.size)
  is_done = @line.write(first.address, values)
  @check(is_done)
}

// Unlocks the slot's group and selects its bank. If that fails, no register has changed.
pub fn Wire.prepare_write(edit self, slot: Slot) fails BusFailed {
  claim before Bus.write(_, words) { words.size == 1 }
  claim has_same_registers(@model(), (old self).model())
  claim if succeeds { @model().is_unlocked(slot.group) and @can_see(slot.register) }
  claim if fails { @survives_power_cut() }

  @unlock_only(slot.group)
  @select(slot.register.bank)
}

// Unlocks this group, if there is one, and locks any other.
fn Wire.unlock_only(edit self, group: Size?) fails BusFailed {
  claim before Bus.write(_, words) { words.size == 1 }
  claim has_same_registers(@model(), (old self).model())
  claim if succeeds { @model().is_unlocked(group) } else { @survives_power_cut() }

  if group is not none and group == @unlocked { return }
  @lock_all()
  number = group else return
  @to_relock.push(number)
  @line.begin_unlock(number)
  for i in 0..@groups[number].keys.size {
    invariant has_same_registers(@model(), (old self).model()) and @unlocked is none
    invariant @model().locks[number].recent == @groups[number].keys[..i]
    invariant not @model().locks[number].is_shut

    @write_key_register(number, @groups[number].keys[i])
  }

  @unlocked = number
}

pub fn Wire.lock_all(edit self) fails BusFailed {
  claim before Bus.write(_, words) { words.size == 1 }
  claim has_same_registers(@model(), (old self).model()) and @unlocked is none
  claim if succeeds { @model().is_all_shut() } else { @survives_power_cut() }

  @unlocked = none
  while @to_relock.last() is some(number) {
    invariant has_same_registers(@model(), (old self).model()) and @unlocked is none

    @write_key_register(number, @groups[number].relock)
    _ = @to_relock.pop()
  }
}

fn Wire.write_key_register(edit self, number: Size, word: u32) fails BusFailed {
  require number < @groups.size
  proved require @unlocked is none
  proved require word == @groups[number].relock
    or (@groups[number].keys.has(word) and not @model().locks[number].is_shut)
  claim has_same_registers(@model(), (old self).model())
  claim @unlocked is none and @to_relock == old @to_relock
  claim if succeeds {
    (lock, earlier) = (@model().locks[number], (old self).model().locks[number])
    lock.recent == earlier.recent + [word]
      and lock.is_shut == (earlier.is_shut or word == @groups[number].relock)
  } else {
    @survives_power_cut()
  }

  @select(@groups[number].key_bank)
  proof reaches_no_value(@model(), @groups[number].key_address)
  is_done = @line.write(@groups[number].key_address, [word])
  @check(is_done)
}

fn Wire.select(edit self, bank: u16?) fails BusFailed {
  claim has_same_registers(@model(), (old self).model())
    and @model().locks == (old self).model().locks
  claim @to_relock == old @to_relock
  claim if succeeds {
    @unlocked == old @unlocked and (bank is none or @bank == bank)
  } else {
    @survives_power_cut()
  }

  number = bank else return
  if @bank == number { return }
  selector = @selector else panic("a chip with banks was checked to have a selector")
  @bank = none
  proof reaches_no_value(@model(), selector.address)
  is_done = @line.write(selector.address, [u32(number)])
  @check(is_done)
  @bank = number
}

fn Wire.check(edit self, is_done: Bool) fails BusFailed {
  if is_done { return }
  @bank = none
  @unlocked = none
  fail BusFailed {}
}

// Only claims use the rest.

pub spec fn Wire.model(self) -> Model { @line.model }

// Whether what the wire believes would still be true if the chip lost its power.
pub spec fn Wire.survives_power_cut(self) -> Bool {
  @unlocked is none and (@bank is none or @bank == @selector?.default)
}

pub spec fn is_same_chip(a: Model, b: Model) -> Bool {
  a.chip == b.chip and a.wide_values == b.wide_values and a.slots == b.slots
}

pub spec fn has_same_registers(a: Model, b: Model) -> Bool {
  is_same_chip(a, b) and a.cells == b.cells
}

// Whether all that has happened is one read, which gave these values if it's done.
pub spec fn is_after_read(
  now: Model,
  was: Model,
  first: Register,
  values: [u32],
  is_done: Bool,
) -> Bool {
  now.is_whole()
    and was.is_whole()
    and is_same_chip(now, was)
    and now.locks == was.locks
    and every at, slot in was.slots {
      (cell, earlier) = (now.cells[at], was.cells[at])
      if is_in_burst(slot.register, first, values.size) {
        effects = with_effect(earlier.effects, slot.bits.disturbed_by_read())
        cell.word == earlier.word
          and cell.writes == earlier.writes
          and cell.sent == earlier.sent
          and if is_done {
            cell.effects == effects
              and cell.answers == earlier.answers + [values[slot.register.address - first.address]]
          } else {
            cell.answers == earlier.answers
              and (cell.effects == effects or cell.effects == earlier.effects)
          }
      } else {
        cell == earlier
      }
    }
}

pub spec fn are_described(slots: [Slot], first: Register, size: Int) -> Bool {
  every address in first.address..first.address + size { has_register(slots, first.bank, address) }
}

pub spec fn has_register(slots: [Slot], bank: u16?, address: Int) -> Bool {
  any slot in slots {
    slot.register.bank == bank and slot.register.address == address
  }
}

spec fn is_unambiguous(chip: Chip, slots: [Slot]) -> Bool {
  chip.has_distinct_addresses()
    and are_apart(slots)
    and (every group in chip.locked_groups { not group.keys.has(group.relock) })
    and every slot in slots { chip.registers.has(slot.register) }
}

// A burst of described registers reaches no selector, no key register and no other register.
proof fn misses_the_controls(model: Model, first: Register, size: Int) {
  require is_unambiguous(model.chip, model.slots), are_described(model.slots, first, size)
  require model.can_see(first)
  claim every i in 0..size { model.is_described(first.address + i) }
  claim if model.chip.bank_selector is some(selector) {
    not (0 <= selector.address - first.address < size)
  }

  claim every group in model.chip.locked_groups {
    not model.may_reach(group.key_register(), first.address, size)
  }

  claim every slot in model.slots {
    model.may_reach(slot.register, first.address, size) == is_in_burst(slot.register, first, size)
  }

  prove every i in 0..size { model.is_described(first.address + i) } by {
    prove has_register(model.slots, first.bank, first.address + i)
  }

  prove every group in model.chip.locked_groups {
    if model.may_reach(group.key_register(), first.address, size) {
      has_register(model.slots, first.bank, group.key_address)
    }
  }
}

proof fn reaches_no_value(model: Model, address: u32) {
  require has_every_part(model.slots, model.wide_values)
  require every slot in model.slots { not model.may_reach(slot.register, address, 1) }
  claim model.cuts_no_value(address, 1)
}

pub proof fn burst_is_these_slots(checked: Layout, start: Size, end: Size) {
  require checked.can_burst(start, end)

  spec first = checked.slots[start].register
  claim are_described(checked.slots, first, end - start)
  claim cuts_nothing(checked.wide_values, first, end - start)
  claim every at, slot in checked.slots {
    is_in_burst(slot.register, first, end - start) == (start <= at < end)
  }

  layout.burst_cuts_nothing(checked, start, end - 1, end - start)
  prove every address in first.address..first.address + end - start {
    has_register(checked.slots, first.bank, address)
  } by {
    prove checked.slots[start + address - first.address].register.address == address
  }

  prove every at, slot in checked.slots {
    if is_in_burst(slot.register, first, end - start) { start <= at < end }
  } by {
    prove checked.slots[start + slot.register.address - first.address].register.overlaps(
      slot.register
    )
  }
}
