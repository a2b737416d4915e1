// Makes one change, by holding it back or by sending it at once.
part of regcache

// The same as `change`, in the terms of the wide value that starts at this slot.
fn Cache.change_number(edit self, wide: ProofOnly<Wide>, at: Size, mask: u64, number: u64)
    fails Refusal | BusFailed {
  require at < @layout.slots.size
  proved require @layout.is_first_of(at, wide)
  claim if succeeds { @stored_change_since(old self, :to_wide(wide, mask, number)) }
  claim @kept_the_settings_outside(old self, wide, mask)
  claim @had_no_effects_since(old self) and @is_asleep == old @is_asleep
  claim if @is_repairing { old @is_repairing }
  claim @sent_no_taking_back_since(old self, wide.registers[0])
  claim if succeeds or old @is_asleep { @flushed_if_bus_used_since(old self) }
  claim if fails Refusal(_) { identical(self, old self) }
  claim if fails { @wanted == old @wanted }
  claim @sent_only_the_wanted_or_asked_since(old self, :to_wide(wide, mask, number))
  claim @kept_only_the_wanted_since(old self)
  claim if old @is_asleep { Bus.read never called and Bus.write never called }

  proof wide_change_is_its_slots(self, wide, at, mask, number)
  @check_writable(at, mask)
  @change(at, mask, number)
  proof storing_keeps_the_rest(self, old self, wide, mask, number)
}

// Writes `number` to the bits in `mask` of the value that the slot is part of. If that fails, the
// wanted settings are as they were. Only an ordinary register has side effects, so this slot alone
// says what those are.
fn Cache.change(edit self, at: Size, mask: u64, number: u64) fails Refusal | BusFailed {
  require at < @layout.slots.size
  spec own = (old @layout).slots[at]
  proved require @layout.slots[at].can_change_alone(mask)
  claim if succeeds or old @is_asleep { @flushed_if_bus_used_since(old self) }
  claim if fails { @wanted == old @wanted }
  claim @sent_only_the_wanted_or_asked_since(old self, :to_slot(at, mask, number))
  claim @kept_only_the_wanted_since(old self)
  claim if old @is_asleep { Bus.read never called and Bus.write never called }
  claim if fails Refusal(_) { identical(self, old self) }
  claim if succeeds { @stored_change_since(old self, :to_slot(at, mask, number)) }
  claim @had_only_the_effects_of(
    old self,
    own.register,
    own.mask_from(mask),
    own.word_from(number),
    is_done: succeeds,
  )
  claim @heeded_any_reset_since(
    old self,
    own.register,
    own.word_from(number) & own.mask_from(mask),
    is_done: succeeds,
  )
  claim @sent_no_taking_back_since(old self, own.register)
  claim if own.is_reset_by(mask, number) { @spared_the_ordered_since(old self, at) }
  claim own.is_reset_by(mask, number)
    or (@is_asleep == old @is_asleep and (old @is_repairing or not @is_repairing))
  claim own.disturbed_by(mask, number) != 0 or @had_no_effects_since(old self)

  slot = @layout.slots[at]
  word = slot.changing_word(mask, number, cached: @wanted[at], current: 0)
  proof layout.has_one_slot(@layout, at)
  if slot.can_wait() and slot.bits.is_quiet(word) {
    prove slot.bits.disturbed_by_write(word) == 0
    prove slot.disturbed_by(mask, number) == 0 and not slot.is_reset_by(mask, number)
    @record(at, mask, number)
    return
  }

  @change_now(at, mask, number)
}

// Sends the pending changes, and then this one.
fn Cache.change_now(edit self, at: Size, mask: u64, number: u64) fails Refusal | BusFailed {
  require at < @layout.slots.size
  proved require @layout.slots[at].can_change_alone(mask)
  claim if old @is_asleep { Bus.read never called and Bus.write never called }

  @check_awake()

  slot = @layout.slots[at]
  spared: Spared = if slot.is_reset_by(mask, number) {
    // Putting these right could switch an output on, only for the reset to switch it off again.
    :ordered
  } else if slot.register.is_ordered and not @is_repairing {
    // Outside a repair, an ordered register is only pending to have a failed write taken back. This
    // write replaces that, so that the chip doesn't see the old settings in between.
    :value(at)
  } else {
    :nothing
  }

  @send_pending(@link, spared)
  @send_and_record(at, mask, number)
}

// Sends this change alone. Once all of that has succeeded, it's wanted and can't be dropped.
fn Cache.send_and_record(edit self, at: Size, mask: u64, number: u64) fails BusFailed {
  require at < @layout.slots.size
  spec own = (old @layout).slots[at]
  proved require @layout.slots[at].can_change_alone(mask)
  proved require not @is_asleep
  spec is_stored = not own.is_reset_by(mask, number)
  claim every i in 0..@wanted.size {
    is_kept = succeeds and is_stored and @layout.has_part(at, i)
    @fallback[i] == if is_kept { @wanted[i] } else { (old @fallback)[i] }
  }

  claim @sent_only_the_wanted_or_asked_since(old self, :to_slot(at, mask, number))
  claim if succeeds {
    @is_locked_up() and (is_stored or (@is_asleep_at_defaults() and not @is_repairing))
  }

  claim if is_stored {
    every i in 0..@wanted.size {
      if @layout.has_part(at, i) {
        fails or @on_chip[i] == @wanted[i]
      } else {
        @on_chip[i] == (old @on_chip)[i]
      }
    }
  }

  claim if is_stored { @is_repairing == old @is_repairing }
  claim every i in 0..@wanted.size {
    @layout.has_part(at, i) or @cells()[i].writes == (old self).cells()[i].writes
  }

  claim before Bus.read(_, _) { not old @is_asleep }
  claim before Bus.write(_, _) { not old @is_asleep }
  claim if succeeds {
    @stored_change_since(old self, :to_slot(at, mask, number))
  } else {
    @wanted == old @wanted
  }

  claim @had_only_the_effects_of(
    old self,
    own.register,
    own.mask_from(mask),
    own.word_from(number),
    is_done: succeeds,
  )
  claim @heeded_any_reset_since(
    old self,
    own.register,
    own.word_from(number) & own.mask_from(mask),
    is_done: succeeds,
  )
  claim own.is_reset_by(mask, number) or not @is_asleep
  claim @sent_the_change_once_since(old self, at, mask, number, is_done: succeeds)
  claim if own.is_reset_by(mask, number) { @spared_the_ordered_since(old self, at) }
  claim every i in @layout.start_of(at)..@layout.end_of(at) {
    @cells()[i].writes <= (old self).cells()[i].writes + 1
  }

  slot = @layout.slots[at]
  proof layout.has_one_slot(@layout, at)
  prove if slot.is_reset_by(mask, number) {
    not slot.value.is_wide() and slot.disturbed_by(mask, number) != 0
  } by {
    bits.nothing_is_disturbed(slot.bits, 0, 0)
  }

  span = @layout.span(at)
  is_retry = any i in span.start..span.end { @on_chip[i] != @wanted[i] }
  @send_change(at, mask, number)

  // The chip may be gone as soon as a reset arrives, so nothing is sent after one. The rest of its
  // word is lost with it, and doesn't become a setting.
  if slot.is_reset_by(mask, number) {
    @sleep()
    return
  }

  @wire.lock_all() catch failure {
    // Only a call that succeeds replaces a taking back, even if it sent the old settings.
    if is_retry { @mark_unknown(span.start, span.end) }
    fail failure
  }

  @record(at, mask, number)
  @keep_changes_in(span)
}

// Only claims use the rest.

// A change to a wide value is the same change to its first slot's value, and has no side effect.
proof fn wide_change_is_its_slots(cache: Cache, wide: Wide, at: Size, mask: u64, number: u64) {
  require cache.layout.is_first_of(at, wide)

  spec checked = cache.layout
  spec own = checked.slots[at]
  claim checked.find(own.register) == at and own.can_change_alone(mask)
  claim own.disturbed_by(mask, number) == 0 and not own.is_reset_by(mask, number)
  claim every i, was in cache.wanted {
    cache.settings_after(:to_wide(wide, mask, number), i, was)
      == cache.settings_after(:to_slot(at, mask, number), i, was)
  } by {
    if checked.has_part(at, i) {
      prove checked.start_of(i) == at and checked.slots[i].offset == i - at
      layout.parts_are_as_described(checked, i, wide, was, mask, number)
      prove checked.bits_among(i, wide, mask) == wide.word_at(i - at, checked.chip.width, mask)
      prove checked.bits_among(i, wide, number) == wide.word_at(i - at, checked.chip.width, number)
    } else {
      prove checked.bits_among(i, wide, mask) == 0 and checked.bits_among(i, wide, number) == 0
      prove checked.slots[i].bits.with_settings(was, 0, 0) == was
    }
  }

  bits.nothing_is_disturbed(own.bits, own.mask_from(mask), own.word_from(number))
  layout.bits_are_among_its_parts(checked, at, wide, mask)
  layout.bits_are_among_its_parts(checked, at, wide, number)
}

proof fn storing_keeps_the_rest(now: Cache, earlier: Cache, wide: Wide, mask: u64, number: u64) {
  require now.stored_change_since(earlier, :to_wide(wide, mask, number))
  claim now.kept_the_settings_outside(earlier, wide, mask)
}
