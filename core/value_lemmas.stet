// What follows from a layout's slots making whole values. Only proofs use these.
part of layout

// No other slot has this one's register.
pub proof fn has_one_slot(layout: Layout, at: Size) {
  require at < layout.slots.size

  spec register = layout.slots[at].register
  claim every other, slot in layout.slots { (slot.register == register) == (other == at) }
  claim layout.find(register) == at
}

pub proof fn whole_write_is_a_change(layout: Layout, at: Size, cached: u32, value: u32) {
  require at < layout.slots.size

  spec slot = layout.slots[at]

  require not slot.value.is_wide() and cached == slot.bits.quiet_word(cached)

  claim slot.takes_whole_word(cached, value)

  // The word's bits beyond the register's own do nothing, and its own replace every setting.
  bits.other_bits_do_nothing(slot.bits, cached, value)
  bits.whole_word_replaces_settings(slot.bits, cached, value)
}

pub proof fn parts_are_as_described(
  layout: Layout,
  at: Size,
  wide: Wide,
  word: u32,
  mask: u64,
  number: u64,
) {
  require at < layout.slots.size and layout.is_first_of(layout.start_of(at), wide)

  spec slot = layout.slots[at]
  spec own_mask = wide.word_at(slot.offset, layout.chip.width, mask)
  spec own_word = wide.word_at(slot.offset, layout.chip.width, number)
  claim slot.with_settings(word, mask, number) == slot.bits.with_settings(word, own_mask, own_word)

  bits.other_bits_store_nothing(slot.bits, word, own_mask, own_word)
}

pub proof fn bits_are_among_its_parts(layout: Layout, first: Size, wide: Wide, mask: u64) {
  require layout.is_first_of(first, wide)
  claim every at in 0..layout.slots.size {
    layout.bits_among(at, wide, mask)
      == if layout.has_part(first, at) {
        wide.word_at(at - first, layout.chip.width, mask)
      } else {
        0
      }
  }
}

pub proof fn values_are_in_order(layout: Layout, a: Int, b: Int) {
  require 0 <= a <= b < layout.slots.size
  claim layout.end_of(a) <= layout.start_of(b)
    or (layout.start_of(a) == layout.start_of(b) and layout.end_of(a) == layout.end_of(b))

  if layout.end_of(a) > layout.start_of(b) {
    spec both = max(a, layout.start_of(b))
    prove layout.start_of(both) == layout.start_of(a)
      and layout.start_of(both) == layout.start_of(b)
  }
}

pub proof fn value_can_burst(layout: Layout, at: Size) {
  require at < layout.slots.size
  claim layout.can_burst(layout.span(at).start, layout.span(at).end)
  claim layout.slots[at].is_beside(layout.slots[layout.start_of(at)], layout.slots[at].offset)
}

// A burst has nothing of a value that can't wait, or else all of it and nothing more.
pub proof fn is_sent_alone(layout: Layout, burst: Span, slot: Size?) {
  require layout.can_burst(burst.start, burst.end)
  require if slot is some(at) { at < layout.slots.size and not layout.slots[at].can_wait() }
  claim if slot is some(at) {
    if burst.has(at) {
      layout.is_span_of(burst, at)
    } else {
      layout.end_of(at) <= burst.start or burst.end <= layout.start_of(at)
    }
  }
}

// A change of no bits disturbs nothing in a value that has settings.
pub proof fn can_send_settings(layout: Layout, at: Size) {
  require at < layout.slots.size and layout.slots[at].value.has_settings

  spec slot = layout.slots[at]
  claim slot.can_change_alone(0) and slot.disturbed_by(0, 0) == 0 and not slot.is_reset_by(0, 0)

  prove slot.bits.having(:setting) & slot.bits.having(:live) == 0
  prove slot.bits.having(:setting) & slot.bits.having(:queue) == 0
  prove slot.bits.having(:setting) & slot.bits.having(:clear_on_write) == 0
}

// A change to an ordinary field, once it's put in its place, is a change to that field alone.
pub proof fn field_stays_in_place(
  layout: Layout,
  at: Size,
  field: Field,
  value: u32,
  mask: u64,
  number: u64,
  cached: [u32],
) {
  require at < layout.slots.size
    and value <= low_bits(field.width)
    and cached.size == layout.slots.size

  spec slot = layout.slots[at]
  spec word = value <<% field.shift

  require field.mask() & ~slot.bits.having(field.actual_access()) == 0
  require mask == slot.in_place(field.mask()) and number == slot.in_place(word)

  claim slot.mask_from(mask) == field.mask() and slot.word_from(number) == word
  claim every i in layout.start_of(at)..layout.end_of(at) {
    i == at or layout.slots[i].with_settings(cached[i], mask, number) == cached[i]
  }

  prove field.mask() & slot.bits.all() == field.mask()
  prove word & field.mask() == word
  prove word & slot.bits.all() == word
  stays_in_place(layout, at, field.mask())
  stays_in_place(layout, at, word)
}

pub proof fn volatile_as_described(layout: Layout, at: Int) {
  require 0 <= at < layout.slots.size
  claim layout.is_volatile(layout.slots[at].register) == layout.slots[at].value.is_volatile

  spec slot = layout.slots[at]
  prove has_own_share(layout.slots, at) and slot.is_alone_or_among(layout.wide_values)
  prove every its in layout.slots {
    layout.chip.is_volatile(its.register) == (its.bits.volatile() != 0)
  }

  prove every wide in layout.wide_values {
    if wide.registers.has(slot.register) {
      slot.value.is_volatile == any part in wide.registers { layout.chip.is_volatile(part) }
    }
  } by {
    wide_is_its_value(layout, wide, at)
    prove every i in layout.start_of(at)..layout.end_of(at) {
      layout.slots[i].register == wide.registers[i - layout.start_of(at)]
    }
  }
}

proof fn wide_is_its_value(layout: Layout, wide: Wide, at: Int) {
  require 0 <= at < layout.slots.size
  require layout.wide_values.has(wide) and wide.registers.has(layout.slots[at].register)
  claim is_wide_at(layout.slots, layout.start_of(at), wide, layout.width)

  prove every start in 0..layout.slots.size {
    if is_wide_at(layout.slots, start, wide, layout.width) { start == layout.start_of(at) }
  }
}

// A word that's put in its place reaches no other part of the value.
pub proof fn stays_in_place(layout: Layout, at: Int, word: u32) {
  require 0 <= at < layout.slots.size

  spec slot = layout.slots[at]
  claim slot.word_from(slot.in_place(word)) == word & slot.bits.all()
  claim slot.mask_from(slot.in_place(word)) == word & slot.bits.all()
  claim every i in layout.start_of(at)..layout.end_of(at) {
    i == at or layout.slots[i].mask_from(slot.in_place(word)) == 0
  }

  prove has_own_share(layout.slots, at)
  shifts_back(slot.bits.all(), slot.shift, word)
  prove every i in layout.start_of(at)..layout.end_of(at) {
    i == at or layout.slots[i].mask_from(slot.in_place(word)) == 0
  } by {
    stays_apart(
      slot.bits.all(),
      slot.shift,
      layout.slots[i].bits.all(),
      layout.slots[i].shift,
      word,
    )
  }
}

proof fn masks_add_up(slot: Slot, a: u64, b: u64) {
  claim slot.mask_from(a | b) == slot.mask_from(a) | slot.mask_from(b)
  claim if slot.mask_from(a) == 0 { slot.mask_from(a | b) == slot.mask_from(b) }
  claim if slot.mask_from(b) == 0 { slot.mask_from(a | b) == slot.mask_from(a) }
}

proof fn shifts_back(all: u32, shift: Shift, word: u32) {
  claim if u32.wrap((u64(all) <<% shift) >> shift) & all == all {
    u32.wrap((u64(word & all) <<% shift) >> shift) == word & all
  }
}

proof fn stays_apart(all: u32, shift: Shift, other: u32, other_shift: Shift, word: u32) {
  claim if u32.wrap((u64(all) <<% shift) >> other_shift) & other == 0 {
    u32.wrap((u64(word & all) <<% shift) >> other_shift) & other == 0
  }
}

// A burst cuts nothing if it goes from the start of one value to the end of another.
pub proof fn burst_cuts_nothing(layout: Layout, first: Int, last: Int, size: Int) {
  require 0 <= first < layout.slots.size and 0 <= last < layout.slots.size
  require layout.start_of(first) == first and layout.end_of(last) == last + 1

  spec from = layout.slots[first].register
  spec to = layout.slots[last].register

  require from.bank == to.bank and size == to.address - from.address + 1

  claim cuts_nothing(layout.wide_values, from, size)

  prove every wide in layout.wide_values { is_uncut(wide, from, size) } by {
    prove every start in 0..layout.slots.size {
      if is_wide_at(layout.slots, start, wide, layout.width) { is_uncut(wide, from, size) }
    } by {
      spec lowest = layout.slots[start].register
      prove lowest == wide.registers[0]
        and layout.start_of(start) == start
        and layout.end_of(start) == start + wide.registers.size

      reaches_only_its_parts(layout, start, first)
      reaches_only_its_parts(layout, start, last)
    }
  }
}

// Only a value's own slots have its addresses.
proof fn reaches_only_its_parts(layout: Layout, start: Int, other: Int) {
  require 0 <= start < layout.slots.size and 0 <= other < layout.slots.size
  require layout.start_of(start) == start

  spec lowest = layout.slots[start].register
  spec register = layout.slots[other].register
  claim if is_in_burst(register, lowest, layout.slots[start].value.size) {
    other == start + register.address - lowest.address
  }

  prove if is_in_burst(register, lowest, layout.slots[start].value.size) {
    layout.slots[start + register.address - lowest.address].register.overlaps(register)
  }
}

pub proof fn parts_have_slots(layout: Layout) {
  claim has_every_part(layout.slots, layout.wide_values)
}
