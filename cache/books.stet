// Keeps track of what's wanted, what the chip holds and what a drop goes back to.
part of regcache

// Makes the settings in `mask` the wanted ones.
fn Cache.record(edit self, at: Size, mask: u64, number: u64) {
  require at < @layout.slots.size
  claim @wanted.size == (old @wanted).size and every i, slot in @layout.slots {
    @wanted[i]
      == if @layout.has_part(at, i) {
        slot.with_settings((old @wanted)[i], mask, number)
      } else {
        (old @wanted)[i]
      }
  }

  // The usual case is faster without a loop, which has to wait for the slot to learn its bounds.
  if not @layout.slots[at].value.is_wide() { return @record_part(at, mask, number) }
  span = @layout.span(at)
  for part in span.start..span.end {
    invariant every i, slot in @layout.slots {
      @wanted[i]
        == if span.start <= i < part {
          slot.with_settings((old @wanted)[i], mask, number)
        } else {
          (old @wanted)[i]
        }
    }

    @record_part(part, mask, number)
  }
}

fn Cache.record_part(edit self, at: Size, mask: u64, number: u64) {
  require at < @layout.slots.size
  claim @wanted == (old @wanted).with_item_at(
    at,
    @layout.slots[at].with_settings((old @wanted)[at], mask, number),
  )

  slot = @layout.slots[at]
  word = slot.bits.quiet_word(slot.changing_word(mask, number, cached: @wanted[at], current: 0))
  @mark_pending(at)
  @mark_changed(at)
  @wanted[at] = word
}

// Makes the wanted settings the ones that a drop goes back to.
fn Cache.keep_changes(edit self) {
  claim @has_nothing_to_drop()

  for at in @changed {
    @fallback[at] = @wanted[at]
    @is_changed[at] = false
  }

  @changed.clear()
}

fn Cache.mark_pending(edit self, at: Size) {
  claim @is_pending == (old @is_pending).with_item_at(at, true)

  if @is_pending[at] { return }
  @is_pending[at] = true
  @pending.push(at)
}

fn Cache.mark_changed(edit self, at: Size) {
  claim @is_changed == (old @is_changed).with_item_at(at, true)

  if @is_changed[at] { return }
  @is_changed[at] = true
  @changed.push(at)
}

// A register without settings has nothing to put right, and writing it again could have an effect.
fn Cache.mark_unknown(edit self, start: Size, end: Size) {
  require start <= end <= @held.size
  claim every at, slot in @layout.slots {
    @held[at] == if start <= at < end and slot.bits.setting != 0 { none } else { (old @held)[at] }
  }

  for at in start..end {
    if @layout.slots[at].bits.setting == 0 { continue }
    @mark_pending(at)
    @held[at] = none
  }
}

// Takes the slots off the pending list in which the chip already holds what's wanted.
fn Cache.drop_settled(edit self) {
  claim every at in @pending { @held[at] != @wanted[at] }

  for done, at in @pending {
    invariant every i in 0..@held.size {
      @is_pending[i]
        == if is_among(i, @pending[..done]) { @held[i] != @wanted[i] } else { (old @is_pending)[i] }
    }

    @is_pending[at] = @held[at] != @wanted[at]
  }

  @pending.retain(at => @is_pending[at])
}

fn Cache.assume_nothing(edit self) {
  claim @only_sent_settings_since(old self) and @wire.model().knows_nothing()
  claim every at in 0..@held.size { @cells()[at].writes == (old self).cells()[at].writes }
  claim every at in 0..@held.size { @cells()[at].sent == (old self).cells()[at].sent }

  @is_repairing = true
  @mark_unknown(0, @held.size)
  @wire.assume_nothing()
}

// A sleeping chip may lose its power at any time, so what was restored may or may not stay.
fn Cache.resume_sleep(edit self) {
  proved require not @is_asleep and @wire.survives_power_cut()
  claim @is_asleep

  for at in 0..@held.size {
    invariant every i in 0..at {
      @held[i] is none or @held[i] == @layout.slots[i].default_word()
    }

    if @held[at] != @layout.slots[at].default_word() { @mark_unknown(at, at + 1) }
  }

  @is_asleep = true
}
