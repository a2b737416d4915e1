// Keeps track of what's wanted, what the chip holds and what a drop goes back to.
//
// The cache has three words for each slot: `wanted`, `on_chip` and `fallback`. The other terms
// compare them.
// - A slot is *pending* while `on_chip` differs from `wanted`, or isn't known. A flush sends these.
// - A change is *held back* while `fallback` differs from `wanted`. A drop undoes these.
// - A pending slot is *owed* a write if a drop wouldn't settle it, as `on_chip` isn't `fallback`
//   either. That's a restore after a sleep, the taking back of a failed write, or a repair. No set
//   lists these, since a flush treats them as it does any pending slot.
//
// So a slot is pending because a change is held back, because a write is owed, or both. A change
// can also be held back and not pending, as when it goes back to a default while the chip sleeps.
//
// The sets `pending` and `held_back` spare a flush and a drop from looking at every slot. Each has
// every slot that it's named for, and may still have some whose words have come to agree.
part of regcache

// Makes the settings in `mask` the wanted ones.
fn Cache.record(edit self, at: Size, mask: u64, number: u64) {
  require at < @layout.slots.size
  claim @wanted.size == (old @wanted).size and every i, slot in @layout.slots {
    @wanted[i]
      == if @layout.has_part(at, i) {
        slot.with_settings((old @wanted)[i], mask, number)
      } else {
        (old @wanted)[i]
      }
  }

  // The usual case is faster without a loop, which has to wait for the slot to learn its bounds.
  if not @layout.slots[at].value.is_wide() { return @record_part(at, mask, number) }
  span = @layout.span(at)
  for part in span.start..span.end {
    invariant every i, slot in @layout.slots {
      @wanted[i]
        == if span.start <= i < part {
          slot.with_settings((old @wanted)[i], mask, number)
        } else {
          (old @wanted)[i]
        }
    }

    @record_part(part, mask, number)
  }
}

fn Cache.record_part(edit self, at: Size, mask: u64, number: u64) {
  require at < @layout.slots.size
  claim @wanted == (old @wanted).with_item_at(
    at,
    @layout.slots[at].with_settings((old @wanted)[at], mask, number),
  )

  slot = @layout.slots[at]
  word = slot.bits.quiet_word(slot.changing_word(mask, number, cached: @wanted[at], current: 0))
  @pending.add(at)
  @held_back.add(at)
  @wanted[at] = word
}

// Makes the wanted settings the ones that a drop goes back to.
fn Cache.keep_changes(edit self) {
  claim @has_nothing_to_drop()

  while @held_back.pop() is some(at) {
    decreases @held_back.members.size

    @fallback[at] = @wanted[at]
  }
}

// The same, for these slots alone.
fn Cache.keep_changes_in(edit self, span: Span) {
  require span.start <= span.end <= @wanted.size
  claim every at in 0..@wanted.size {
    @fallback[at] == if span.has(at) { @wanted[at] } else { (old @fallback)[at] }
  }

  for at in span.start..span.end { @fallback[at] = @wanted[at] }
}

// A register without settings has nothing to put right, and writing it again could have an effect.
fn Cache.mark_unknown(edit self, start: Size, end: Size) {
  require start <= end <= @on_chip.size
  claim every at, slot in @layout.slots {
    @on_chip[at]
      == if start <= at < end and slot.bits.setting != 0 { none } else { (old @on_chip)[at] }
  }

  for at in start..end {
    if @layout.slots[at].bits.setting == 0 { continue }
    @pending.add(at)
    @on_chip[at] = none
  }
}

// Takes the slots out of `pending` in which the chip already holds what's wanted.
fn Cache.prune_pending(edit self) {
  claim every at in @pending.members { @on_chip[at] != @wanted[at] }

  @pending.retain_differing(@on_chip, @wanted)
}

fn Cache.assume_nothing(edit self) {
  claim @disturbed_nothing_since(old self) and @wire.model().knows_nothing()
  claim every at in 0..@on_chip.size { @cells()[at].writes == (old self).cells()[at].writes }
  claim every at in 0..@on_chip.size { @cells()[at].sent == (old self).cells()[at].sent }

  @is_repairing = true
  @mark_unknown(0, @on_chip.size)
  @wire.assume_nothing()
}

// A sleeping chip may lose its power at any time, so what was restored may or may not stay.
fn Cache.resume_sleep(edit self) {
  proved require not @is_asleep and @wire.survives_power_cut()
  claim @is_asleep

  for at in 0..@on_chip.size {
    invariant every i in 0..at {
      @on_chip[i] is none or @on_chip[i] == @layout.slots[i].default_word()
    }

    if @on_chip[at] != @layout.slots[at].default_word() { @mark_unknown(at, at + 1) }
  }

  @is_asleep = true
}
