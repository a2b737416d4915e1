// Writes one burst or one change to the chip, and keeps track of what the chip then holds.
part of regcache

// Gives these slots their wanted settings.
fn Cache.send_burst(edit self, burst: Span) fails BusFailed {
  proved require not @is_asleep and @can_send(burst)
  claim if fails { @wire.survives_power_cut() }
  claim before Bus.read(_, _) { not old @is_asleep }
  claim before Bus.write(_, _) { not old @is_asleep }
  claim @disturbed_nothing_since(old self)
  claim @sent_only_the_wanted_since(old self)
  claim every at in 0..@on_chip.size {
    if burst.start <= at < burst.end {
      fails or @on_chip[at] == @wanted[at]
    } else {
      @on_chip[at] == (old @on_chip)[at] and @cells()[at] == (old self).cells()[at]
    }
  }

  claim every at in burst.start..burst.end { @is_kept_unless_written_since(old self, at) }
  claim @is_repairing == old @is_repairing

  first = @layout.slots[burst.start]
  if not first.can_wait() {
    // A change of no bits sends the wanted settings, and keeps any live bits.
    proof layout.can_send_settings(@layout, burst.start)
    prove every at in burst.start..burst.end {
      @layout.slots[at].with_settings(@wanted[at], 0, 0) == @wanted[at]
    }

    @send_change(burst.start, mask: 0, number: 0)
    return
  }

  @wire.prepare_write(first)
  @send_words(burst)

  // These changes stay, even if a later burst fails.
  @keep_changes_in(burst)
}

// Writes the bits in `mask` by a transfer of their value's own, and keeps its other bits.
fn Cache.send_change(edit self, at: Size, mask: u64, number: u64) fails BusFailed {
  require at < @layout.slots.size
  spec own = (old @layout).slots[at]
  proved require @layout.slots[at].can_change_alone(mask)
  proved require not @is_asleep
  claim if fails { @wire.survives_power_cut() }
  claim before Bus.read(_, _) { not old @is_asleep }
  claim before Bus.write(_, _) { not old @is_asleep }
  spec earlier = (old self).cells()[at]
  spec asked = with_effect(earlier.effects, own.disturbed_by(mask, number))
  claim @cells()[at].effects == asked or (fails and @cells()[at].effects == earlier.effects)
  spec is_reset = own.is_reset_by(mask, number)
  claim if fails and is_reset {
    @cells()[at].effects == earlier.effects or @wire.model().knows_nothing()
  }

  claim @is_repairing == old @is_repairing or (fails and is_reset)
  claim @sent_the_change_once_since(old self, at, mask, number, is_done: succeeds)
  claim @cells()[at].writes == earlier.writes
    or (@cells()[at].writes == earlier.writes + 1 and @cells()[at].effects == asked)
  claim @touched_only_the_value_since(old self, at)
  claim @sent_only_the_wanted_or_asked_since(old self, :to_slot(at, mask, number))
  claim every i in @layout.start_of(at)..@layout.end_of(at) {
    (cell, was) = (@cells()[i], (old self).cells()[i])
    was.answers.size <= cell.answers.size
      and (own.value.has_live_bits or cell.answers == was.answers)
      and @is_kept_unless_written_since(old self, i)
      and cell.writes <= was.writes + 1
  }

  claim if succeeds {
    every i in @layout.start_of(at)..@layout.end_of(at) {
      @on_chip[i] == @layout.slots[i].with_settings(@wanted[i], mask, number)
    }
  }

  claim every i in 0..@on_chip.size {
    @layout.has_part(at, i)
      or (@on_chip[i] == (old @on_chip)[i] and @cells()[i] == (old self).cells()[i])
      or (fails and is_reset and @cells()[at].writes > earlier.writes)
  }

  span = @layout.span(at)
  words = @prepare_change(at, mask, number)
  proof layout.value_can_burst(@layout, at)
  @send_words(span, words[..span.size()]) catch failure {
    prove @touched_only_the_value_since(old self, at)
    if @layout.slots[at].is_reset_by(mask, number) { @assume_nothing() }
    fail failure
  }
}

// Readies the chip for a change, reads any live bits that it has to keep, and returns its words.
fn Cache.prepare_change(edit self, at: Size, mask: u64, number: u64) -> Words fails BusFailed {
  require at < @layout.slots.size
  spec own = (old @layout).slots[at]
  spec start = (old @layout).start_of(at)
  proved require not @is_asleep and @layout.slots[at].can_change_alone(mask)
  claim before Bus.read(_, _) { not old @is_asleep }
  claim before Bus.write(_, _) { not old @is_asleep }
  claim if succeeds {
    @wire.can_see(@layout.slots[start].register) and @wire.model().is_unlocked(own.group)
  } else {
    @wire.survives_power_cut()
  }

  claim every i in 0..@on_chip.size {
    (cell, was) = (@cells()[i], (old self).cells()[i])
    if @layout.has_part(at, i) and own.value.has_live_bits {
      cell.word == was.word
        and cell.writes == was.writes
        and cell.sent == was.sent
        and cell.effects == was.effects
        and cell.answers.size >= was.answers.size
    } else {
      cell == was
    }
  }

  claim if succeeds {
    every i in start..@layout.end_of(at) {
      (slot, word) = (@layout.slots[i], result[i - start])
      slot.bits.quiet_word(word) == slot.with_settings(@wanted[i], mask, number)
        and slot.bits.disturbed_by_write(word)
          == if i == at { own.disturbed_by(mask, number) } else { 0 }
    }
  }

  proof layout.value_can_burst(@layout, at)
  @wire.prepare_write(@layout.slots[@layout.span(at).start])
  must_read = @layout.must_read_to_change(at, mask)
  prove not must_read or own.bits.disturbed_by_read() == 0 by {
    bits.nothing_is_disturbed(own.bits, 0, 0)
  }

  var words: Words = if must_read { @fetch(at) } else { [0; 64] }
  @layout.change_words(at, mask, number, cached: @wanted, edit words)
  prove every i in start..@layout.end_of(at) {
    @layout.slots[i].bits.disturbed_by_write(words[i - start])
      == if i == at { own.disturbed_by(mask, number) } else { 0 }
  } by {
    bits.nothing_is_disturbed(@layout.slots[i].bits, 0, words[i - start])
  }

  words
}

// Makes the transfer that gives these slots the words of a change, or else their wanted words, so
// call `prepare_write` first. A caller that passed the wanted words itself would have to copy them.
inline fn Cache.send_words(edit self, span: Span, change: [u32]? = none) fails BusFailed {
  proved require @layout.can_burst(span.start, span.end)
  proved require if change is some(given) { given.size == span.end - span.start }
  proved require not @is_asleep and @wire.can_see(@layout.slots[span.start].register)
  proved require @wire.model().is_unlocked(@layout.slots[span.start].group)
  claim if fails { @wire.survives_power_cut() }
  claim before Bus.write(_, _) { not old @is_asleep }
  claim @is_repairing == old @is_repairing and @wanted == old @wanted
  claim every at in 0..@on_chip.size {
    span.has(at) or (@cells()[at] == (old self).cells()[at] and @on_chip[at] == (old @on_chip)[at])
  }

  claim every at in span.start..span.end {
    (cell, was) = (@cells()[at], (old self).cells()[at])
    bits = @layout.slots[at].bits
    word = if change is some(given) { given[at - span.start] } else { @wanted[at] }
    cell.answers == was.answers
      and cell.writes == was.writes + 1
      and cell.sent == was.sent + [bits.quiet_word(word)]
      and cell.effects == with_effect(was.effects, bits.disturbed_by_write(word))
      and (fails or @on_chip[at] == bits.quiet_word(word))
  }

  // This comes first, since a transfer that fails may have changed any of them.
  @mark_unknown(span.start, span.end)
  words = change else @wanted[span.start..span.end]
  proof wire.burst_is_these_slots(@layout, span.start, span.end)
  @wire.write(@layout.slots[span.start].register, words)
  spec unknown = @on_chip
  for at in span.start..span.end {
    invariant every i, slot in @layout.slots {
      @on_chip[i]
        == if span.start <= i < at {
          some(slot.bits.quiet_word(words[i - span.start]))
        } else {
          unknown[i]
        }
    }

    @on_chip[at] = @layout.slots[at].bits.quiet_word(words[at - span.start])
  }
}

// Only claims use the rest.

spec fn Cache.can_send(self, burst: Span) -> Bool {
  @layout.can_burst(burst.start, burst.end) and @layout.slots[burst.start].value.has_settings
}

// Whether the slot has had one write since then, with the settings of this change, or if the call
// isn't done, perhaps none.
spec fn Cache.sent_the_change_once_since(
  self,
  earlier: Cache,
  at: Size,
  mask: u64,
  number: u64,
  is_done: Bool,
) -> Bool {
  require at < @wanted.size and at < earlier.wanted.size

  (cell, was) = (@cells()[at], earlier.cells()[at])
  word = @layout.slots[at].with_settings(earlier.wanted[at], mask, number)
  cell.was_written_once_since(was, word) or (not is_done and cell.writes == was.writes)
}

// Whether no other value has had a write since then, and no other slot a side effect.
spec fn Cache.touched_only_the_value_since(self, earlier: Cache, at: Size) -> Bool {
  @cells().size == earlier.cells().size and every i, cell in @cells() {
    was = earlier.cells()[i]
    (@layout.has_part(at, i) or cell.writes == was.writes)
      and (i == at or cell.effects == was.effects)
  }
}

// Whether the cache believes what it did of this slot, or else has sent the register something.
spec fn Cache.is_kept_unless_written_since(self, earlier: Cache, at: Int) -> Bool {
  require 0 <= at < @on_chip.size and at < earlier.on_chip.size

  @on_chip[at] == earlier.on_chip[at] or @cells()[at].writes > earlier.cells()[at].writes
}
