// The terms in which the calls state their rules, and in which a driver's claims can rely on them.
// They speak of the chip through the model in core/line.stet, and never run. One that takes
// `earlier` compares the cache with how it was then, which is usually before the call.
part of regcache

spec fn Cache.cells(self) -> [Cell] { @wire.model().cells }

// What a read answers.

// Whether the author described the register, or another in its wide value, with a bit that's
// anything but a setting.
pub spec fn Cache.is_volatile(self, register: Register) -> Bool { @layout.is_volatile(register) }

// Whether the bus has returned this value for the register since then, with its bank selected. If
// the register isn't volatile, it has to be the wanted settings.
pub spec fn Cache.is_fresh_answer(self, earlier: Cache, register: Register, value: u32) -> Bool {
  earlier.wanted.size == @wanted.size
    and @layout.find(register) is some(at)
    and if @is_volatile(register) {
      @cells()[at].answered_since(earlier.cells()[at], value)
    } else {
      value == @wanted[at]
    }
}

// The same, but only the bus will do.
pub spec fn Cache.is_answer_of_chip(self, earlier: Cache, register: Register, value: u32) -> Bool {
  earlier.wanted.size == @wanted.size
    and @layout.find(register) is some(at)
    and @cells()[at].answered_since(earlier.cells()[at], value)
}

// Whether each of the wide value's registers has its part of the number: as the last thing that the
// bus has returned for it since then, or as its wanted settings if the value isn't volatile.
pub spec fn Cache.is_fresh_number(self, earlier: Cache, wide: Wide, number: u64) -> Bool {
  earlier.wanted.size == @wanted.size
    and @layout.find(wide.registers[0]) is some(first)
    and @layout.is_first_of(first, wide)
    and every at in first..first + wide.registers.size {
      answers = @cells()[at].answers
      all = @layout.slots[at].bits.all()
      part = wide.word_at(at - first, @layout.chip.width, number) & all
      if @is_volatile(wide.registers[0]) {
        answers.size > earlier.cells()[at].answers.size and part == answers[answers.size - 1] & all
      } else {
        part == @wanted[at] & all
      }
    }
}

// Whether the values are fresh answers for the first of the registers, and leave none out.
pub spec fn Cache.handed_over_since(
  self,
  earlier: Cache,
  registers: [Register],
  values: [u32],
) -> Bool {
  values.size <= registers.size
    and (every i, value in values { @is_fresh_answer(earlier, registers[i], value) })
    and @lost_no_answer_since(earlier, registers, values)
}

// Whether the values, which answer the first of the registers, have all that the bus has returned
// since then, in order. That leaves out the registers that a flush may read for itself.
pub spec fn Cache.lost_no_answer_since(
  self,
  earlier: Cache,
  registers: [Register],
  values: [u32],
) -> Bool {
  earlier.wanted.size == @wanted.size and every at, slot in @layout.slots {
    if slot.value.is_volatile and not slot.is_read_to_restore() {
      @cells()[at].answers
        == earlier.cells()[at].answers + values_for(slot.register, registers, values)
    }
  }
}

// Returns the values at the places where the register is listed.
pub spec fn values_for(register: Register, registers: [Register], values: [u32]) -> [u32] {
  claim result.is_empty() or any i in 0..values.size { registers.get(i) == register }

  last = values.last() else return []
  earlier = values_for(register, registers, values[..values.size - 1])
  if registers.get(values.size - 1) == register { earlier + [last] } else { earlier }
}

pub spec fn Entry.registers(self) -> [Register] {
  match self {
    :register(register) => [register]
    :wide(wide) => wide.registers
  }
}

// Which settings a call stores, and which it sends.

// What a call was asked to change. After the place come a mask, and new bits for those in the mask.
pub spec type Change =
  | nothing
  | to_register(Register, u32, u32)
  | to_wide(Wide, u64, u64)
  | to_slot(Size, u64, u64)  // The value that the slot is part of, as the private helpers name it.

// Returns the settings that the change asks for in a slot that had these.
pub spec fn Cache.settings_after(self, change: Change, at: Int, was: u32) -> u32 {
  require 0 <= at < @layout.slots.size

  slot = @layout.slots[at]
  match change {
    :nothing => was
    :to_register(register, mask, value) => if slot.register == register {
      slot.bits.with_settings(was, mask, value)
    } else {
      was
    }
    :to_wide(wide, mask, number) => slot.bits.with_settings(
      was,
      @layout.bits_among(at, wide, mask),
      @layout.bits_among(at, wide, number),
    )
    :to_slot(own, mask, number) => if @layout.has_part(own, at) {
      slot.with_settings(was, mask, number)
    } else {
      was
    }
  }
}

// Whether the change writes a reset bit to the value that this slot is part of.
pub spec fn Cache.resets_through(self, change: Change, at: Int) -> Bool {
  require 0 <= at < @layout.slots.size

  slot = @layout.slots[at]
  match change {
    :nothing | :to_wide(_, _, _) => false
    :to_register(register, mask, value) =>
      slot.register == register and value & mask & slot.bits.reset != 0
    :to_slot(own, mask, number) =>
      @layout.has_part(own, at) and @layout.slots[own].is_reset_by(mask, number)
  }
}

// Whether the wanted settings are the earlier ones with this change, and no other. A change that
// resets the chip gives no settings.
pub spec fn Cache.stored_change_since(self, earlier: Cache, change: Change) -> Bool {
  earlier.wanted.size == @wanted.size
    and (change is not :to_wide(wide, _, _)
      or (@layout.find(wide.registers[0]) is some(first) and @layout.is_first_of(first, wide)))
    and every at, was in earlier.wanted {
      @wanted[at]
        == if @resets_through(change, at) { was } else { @settings_after(change, at, was) }
    }
}

// Whether each bit of the wanted settings that has changed since then is one of the wide value's,
// and is in the mask.
pub spec fn Cache.kept_the_settings_outside(self, earlier: Cache, wide: Wide, mask: u64) -> Bool {
  earlier.wanted.size == @wanted.size and every at in 0..@wanted.size {
    @wanted[at] == earlier.wanted[at]
      or (@wanted[at] ^ earlier.wanted[at]) & ~@layout.bits_among(at, wide, mask) == 0
  }
}

// Whether every write since then has had the settings that were wanted then, with or without this
// change.
pub spec fn Cache.sent_only_the_wanted_or_asked_since(
  self,
  earlier: Cache,
  change: Change,
) -> Bool {
  earlier.wanted.size == @wanted.size and every at, was in earlier.wanted {
    @cells()[at].was_only_sent_since(earlier.cells()[at], was, @settings_after(change, at, was))
  }
}

// The same, for a call that makes no change.
pub spec fn Cache.sent_only_the_wanted_since(self, earlier: Cache) -> Bool {
  @sent_only_the_wanted_or_asked_since(earlier, :nothing)
}

// Whether a drop would give each register what it would have earlier, or else leave it as it is.
pub spec fn Cache.kept_only_the_wanted_since(self, earlier: Cache) -> Bool {
  earlier.fallback.size == @fallback.size and every at in 0..@fallback.size {
    @fallback[at] == earlier.fallback[at] or @fallback[at] == @wanted[at]
  }
}

// Which side effects a call has.

pub spec fn Cache.had_no_effects_since(self, earlier: Cache) -> Bool {
  earlier.wanted.size == @wanted.size
    and every at in 0..@wanted.size { @cells()[at].effects == earlier.cells()[at].effects }
}

// Whether the only side effects since then are those that `value` has on the register's bits in the
// mask. They happened once, or if the call isn't done, perhaps not at all.
pub spec fn Cache.had_only_the_effects_of(
  self,
  earlier: Cache,
  register: Register,
  mask: u32,
  value: u32,
  is_done: Bool,
) -> Bool {
  earlier.wanted.size == @wanted.size and every at, slot in @layout.slots {
    (now, was) = (@cells()[at].effects, earlier.cells()[at].effects)
    asked = if slot.register == register { slot.bits.disturbed_by_write(value) & mask } else { 0 }
    now == with_effect(was, asked) or (not is_done and now == was)
  }
}

// Whether the only side effects since then are those of at most one read of the bits in the mask.
pub spec fn Cache.had_only_the_effects_of_reading(
  self,
  earlier: Cache,
  register: Register,
  mask: u32,
) -> Bool {
  earlier.wanted.size == @wanted.size and every at, slot in @layout.slots {
    (now, was) = (@cells()[at].effects, earlier.cells()[at].effects)
    now == was
      or (slot.register == register
        and now == with_effect(was, slot.bits.disturbed_by_read() & mask))
  }
}

// Whether each register's only side effects since then are those of a read, at most once for each
// time that it's listed.
pub spec fn Cache.read_no_more_than(self, earlier: Cache, registers: [Register]) -> Bool {
  earlier.wanted.size == @wanted.size and every at, slot in @layout.slots {
    (now, was) = (@cells()[at].effects, earlier.cells()[at].effects)
    now.size <= was.size + times_listed(slot.register, registers)
      and every i in was.size..now.size { now[i] == slot.bits.disturbed_by_read() }
  }
}

pub spec fn times_listed(register: Register, registers: [Register]) -> Int {
  registers.count(other => other == register)
}

// Whether the same settings are wanted as earlier, no transfer has had a side effect, and no
// register was read unless its settings couldn't be sent without that.
pub spec fn Cache.disturbed_nothing_since(self, earlier: Cache) -> Bool {
  @wanted == earlier.wanted
    and @kept_only_the_wanted_since(earlier)
    and every at in 0..@wanted.size {
      @cells()[at].effects == earlier.cells()[at].effects
        and @cells()[at].answers.size >= earlier.cells()[at].answers.size
        and (@layout.slots[at].is_read_to_restore()
          or @cells()[at].answers == earlier.cells()[at].answers)
    }
}

// How a call leaves the chip.

// Whether the chip is sure to have every setting that the driver wants.
pub spec fn Cache.is_in_step(self) -> Bool {
  every at, slot in @layout.slots { @cells()[at].has_settings(@wanted[at], slot.bits) }
}

// Whether every group that was sent a key has since had its relock, or lost its power.
pub spec fn Cache.is_locked_up(self) -> Bool { @wire.model().is_all_shut() }

pub spec fn Cache.has_nothing_to_drop(self) -> Bool { @fallback == @wanted }

// Whether no group is open, no repair is under way and no change is held back.
pub spec fn Cache.has_no_loose_ends(self) -> Bool {
  @is_locked_up() and not @is_repairing and @has_nothing_to_drop()
}

// Whether the chip and what a drop goes back to have been left alone since then, or else the chip
// was awake and has had a whole flush: it has every setting or has been reset, with no loose ends.
pub spec fn Cache.flushed_if_bus_used_since(self, earlier: Cache) -> Bool {
  (@wire.model() == earlier.wire.model()
      and @on_chip == earlier.on_chip
      and @fallback == earlier.fallback
      and @is_asleep == earlier.is_asleep)
    or (not earlier.is_asleep
      and @has_no_loose_ends()
      and (@is_in_step() or @is_asleep_at_defaults()))
}

// Sleep, resets and ordered registers.

// This holds from a sleep or a reset until a restore begins.
pub spec fn Cache.is_asleep_at_defaults(self) -> Bool {
  @is_asleep and every at, slot in @layout.slots { @on_chip[at] == slot.default_word() }
}

// Whether no value whose wanted settings are all its defaults has been written since then.
pub spec fn Cache.wrote_no_default_since(self, earlier: Cache) -> Bool {
  earlier.wanted.size == @wanted.size and every at in 0..@wanted.size {
    @cells()[at].writes == earlier.cells()[at].writes or any part, slot in @layout.slots {
      @layout.has_part(part, at) and @wanted[part] != slot.default_word()
    }
  }
}

// Whether a write of this word that's done put the cache to sleep just if it has a reset bit. If it
// isn't done, and the reset may have arrived, the chip is no longer taken to hold anything. No
// other write begins a repair.
pub spec fn Cache.heeded_any_reset_since(
  self,
  earlier: Cache,
  register: Register,
  word: u32,
  is_done: Bool,
) -> Bool {
  if earlier.wanted.size != @wanted.size { return false }
  began_repair = @is_repairing and not earlier.is_repairing
  at = @layout.find(register) else return not is_done and not began_repair
  is_reset = word & @layout.slots[at].bits.reset != 0
  if began_repair and (is_done or not is_reset) { return false }
  if is_done { return @is_asleep == (earlier.is_asleep or is_reset) }
  was_sent = @cells()[at].effects != earlier.cells()[at].effects
  not (is_reset and was_sent) or @wire.model().knows_nothing()
}

// Whether, if this word has a reset bit, no ordered register has been written since then but by the
// word itself.
pub spec fn Cache.reset_before_any_ordered_since(
  self,
  earlier: Cache,
  register: Register,
  word: u32,
) -> Bool {
  at = @layout.find(register) else return true
  word & @layout.slots[at].bits.reset == 0 or @spared_the_ordered_since(earlier, at)
}

// Whether no ordered register has had a write since then, but for one with a side effect in `own`.
spec fn Cache.spared_the_ordered_since(self, earlier: Cache, own: Size) -> Bool {
  earlier.wanted.size == @wanted.size and every at, slot in @layout.slots {
    (cell, was) = (@cells()[at], earlier.cells()[at])
    not slot.register.is_ordered
      or cell.writes == was.writes
      or (at == own and cell.writes == was.writes + 1 and cell.effects.size > was.effects.size)
  }
}

// Whether an ordered register, and any other in its wide value, has had no write since then but the
// call's own, unless in a repair.
pub spec fn Cache.sent_no_taking_back_since(self, earlier: Cache, register: Register) -> Bool {
  earlier.wanted.size == @wanted.size and every at, slot in @layout.slots {
    if slot.register == register and register.is_ordered and not earlier.is_repairing {
      every part in @layout.start_of(at)..@layout.end_of(at) {
        @cells()[part].writes <= earlier.cells()[part].writes + 1
      }
    }
  }
}

// Direct calls.

// Whether the register has had one write since then, with the settings in `value`, or if the call
// isn't done, perhaps none. No other register has had any.
pub spec fn Cache.wrote_only_the_word_since(
  self,
  earlier: Cache,
  register: Register,
  value: u32,
  is_done: Bool,
) -> Bool {
  earlier.wanted.size == @wanted.size and every at, slot in @layout.slots {
    (cell, was) = (@cells()[at], earlier.cells()[at])
    is_own = slot.register == register
    (is_own and cell.was_written_once_since(was, slot.bits.quiet_word(value)))
      or (not (is_own and is_done) and cell.writes == was.writes)
  }
}

// Whether the register has its wanted settings, so that nothing is owed to it or can be dropped.
pub spec fn Cache.has_settled(self, register: Register) -> Bool {
  @layout.find(register) is some(at)
    and @on_chip[at] == @wanted[at]
    and @fallback[at] == @wanted[at]
}

// Whether every other register has the same change held back as earlier, and is owed the same
// unless the word has a reset bit.
pub spec fn Cache.left_the_rest_pending_since(
  self,
  earlier: Cache,
  register: Register,
  word: u32,
) -> Bool {
  is_reset = @layout.find(register) is some(own) and word & @layout.slots[own].bits.reset != 0
  earlier.wanted.size == @wanted.size
    and (is_reset or @is_repairing == earlier.is_repairing)
    and every at, slot in @layout.slots {
      slot.register == register
        or (@wanted[at] == earlier.wanted[at]
          and @fallback[at] == earlier.fallback[at]
          and (is_reset or @on_chip[at] == earlier.on_chip[at]))
    }
}
