// Checks that a layout's slots make whole values, and says what follows from that.
part of layout

// The proofs take it from this check that sorting kept each value's slots together.
fn check_values(slots: [Slot], by_address: Map<Int, Size>, wide_values: [Wide], width: Width) {
  claim are_whole_values(slots) and every at in 0..slots.size { has_own_share(slots, at) }
  claim every wide in wide_values {
    any at in 0..slots.size { is_wide_at(slots, at, wide, width) }
  }

  for at, slot in slots {
    start = at - slot.offset
    is_whole = 0 <= start
      and at < start + slot.value.size <= slots.size
      and every i in start..start + slot.value.size { slots[i].is_joined_to(slot, i - at) }
    if not (is_whole and slot.suits_its_value() and has_own_share(slots, at)) {
      panic("a value's slots disagree")
    }
  }

  for wide in wide_values {
    at = by_address[full_address(wide.registers[0])]
    if not is_wide_at(slots, at, wide, width) { panic("a wide value's slots are apart") }
  }
}

fn Slot.is_joined_to(self, other: Slot, distance: Int) -> Bool {
  Int(@offset) - other.offset == distance
    and @value == other.value
    and @register.is_ordered == other.register.is_ordered
    and @is_beside(other, distance)
}

fn Slot.suits_its_value(self) -> Bool {
  is_volatile = @bits.volatile() != 0
  has_settings = @bits.setting != 0
  has_live_bits = @bits.live != 0
  if not @value.is_wide() {
    return @shift == 0 and @value == Value { size: 1, is_volatile, has_settings, has_live_bits }
  }

  @value.size <= 64
    and @bits.has_no_effects()
    and (@value.is_volatile or not is_volatile)
    and (@value.has_settings or not has_settings)
    and (@value.has_live_bits or not has_live_bits)
}

pub fn Slot.is_beside(self, other: Slot, distance: Int) -> Bool {
  @group == other.group
    and @register.bank == other.register.bank
    and Int(@register.address) - other.register.address == distance
}

// Whether its bits are no other part's, and what its value is said to have comes from some part.
fn has_own_share(slots: [Slot], at: Size) -> Bool {
  require at < slots.size

  slot = slots[at]
  start = at - slot.offset
  end = start + slot.value.size
  0 <= start
    and end <= slots.size
    and slot.value.is_volatile == (any i in start..end { slots[i].bits.volatile() != 0 })
    and slot.value.has_settings == (any i in start..end { slots[i].bits.setting != 0 })
    and slot.value.has_live_bits == (any i in start..end { slots[i].bits.live != 0 })
    and every i in start..end {
      slots[i].mask_from(u64(slot.bits.all()) <<% slot.shift)
        == if i == at { slot.bits.all() } else { 0 }
    }
}

// Only claims use the rest.

spec fn are_whole_values(slots: [Slot]) -> Bool {
  every at, slot in slots {
    start = at - slot.offset
    0 <= start
      and at < start + slot.value.size <= slots.size
      and slot.suits_its_value()
      and every i in start..start + slot.value.size { slots[i].is_joined_to(slot, i - at) }
  }
}

spec fn are_joined_as(slots: [Slot], wide_values: [Wide], width: Width) -> Bool {
  opaque

  slots.size <= 1 << 48
    and (every at, slot in slots {
      has_own_share(slots, at) and slot.is_alone_or_among(wide_values)
    })
    and every wide in wide_values {
      any at in 0..slots.size { is_wide_at(slots, at, wide, width) }
    }
}

spec fn Slot.is_alone_or_among(self, wide_values: [Wide]) -> Bool {
  not @value.is_wide() or any wide in wide_values { wide.registers.has(@register) }
}

pub spec fn Layout.start_of(self, at: Int) -> Int {
  require 0 <= at < @slots.size

  at - @slots[at].offset
}

pub spec fn Layout.end_of(self, at: Int) -> Int {
  require 0 <= at < @slots.size

  @start_of(at) + @slots[at].value.size
}

// Whether the other slot is part of the same value as the first.
pub spec fn Layout.has_part(self, at: Int, other: Int) -> Bool {
  0 <= at < @slots.size and @start_of(at) <= other < @end_of(at)
}

pub spec fn Layout.is_span_of(self, span: Span, at: Int) -> Bool {
  0 <= at < @slots.size and span.start == @start_of(at) and span.end == @end_of(at)
}

// Whether the slots from this one on are the wide value's registers, each with its described bits.
pub spec fn Layout.is_first_of(self, at: Int, wide: Wide) -> Bool {
  0 <= at < @slots.size
    and @start_of(at) == at
    and @end_of(at) == at + wide.registers.size
    and wide.registers.size > 1
    and every part in at..@end_of(at) {
      @slots[part].register == wide.registers[part - at]
        and @slots[part].shift == wide.shift_of(part - at, @chip.width)
    }
}

// Returns the slot's part of a mask for the wide value, which is nothing if it isn't in that value.
pub spec fn Layout.bits_among(self, at: Int, wide: Wide, mask: u64) -> u32 {
  opaque

  require 0 <= at < @slots.size

  slot = @slots[at]
  is_part = slot.offset < wide.registers.size and wide.registers[slot.offset] == slot.register
  if is_part { wide.word_at(slot.offset, @chip.width, mask) } else { 0 }
}

pub proof fn parts_are_as_described(
  layout: Layout,
  at: Size,
  wide: Wide,
  word: u32,
  mask: u64,
  number: u64,
) {
  require at < layout.slots.size and layout.is_first_of(layout.start_of(at), wide)

  spec slot = layout.slots[at]
  spec own_mask = wide.word_at(slot.offset, layout.chip.width, mask)
  spec own_word = wide.word_at(slot.offset, layout.chip.width, number)
  claim slot.with_settings(word, mask, number) == slot.bits.with_settings(word, own_mask, own_word)

  bits.other_bits_store_nothing(slot.bits, word, own_mask, own_word)
}

// Whether the address is the register's own, or the lowest of its wide value.
pub spec fn Layout.is_read_from(self, register: Register, address: Int) -> Bool {
  @find(register) is some(at) and address == register.address - @slots[at].offset
}

pub spec fn Layout.are_slots_of(self, listed: [Size], registers: [Register]) -> Bool {
  listed.size == registers.size
    and every i, at in listed { at < @slots.size and @slots[at].register == registers[i] }
}

pub proof fn values_are_in_order(layout: Layout, a: Int, b: Int) {
  require 0 <= a <= b < layout.slots.size
  claim layout.end_of(a) <= layout.start_of(b)
    or (layout.start_of(a) == layout.start_of(b) and layout.end_of(a) == layout.end_of(b))

  if layout.end_of(a) > layout.start_of(b) {
    spec both = max(a, layout.start_of(b))
    prove layout.start_of(both) == layout.start_of(a)
      and layout.start_of(both) == layout.start_of(b)
  }
}

pub proof fn value_can_burst(layout: Layout, at: Size) {
  require at < layout.slots.size
  claim layout.can_burst(layout.span(at).start, layout.span(at).end)
  claim layout.slots[at].is_beside(layout.slots[layout.start_of(at)], layout.slots[at].offset)
}

// A burst has nothing of a value that can't wait, or else all of it and nothing more.
pub proof fn is_sent_alone(layout: Layout, burst: Span, slot: Size?) {
  require layout.can_burst(burst.start, burst.end)
  require if slot is some(at) { at < layout.slots.size and not layout.slots[at].can_wait() }
  claim if slot is some(at) {
    if burst.has(at) {
      layout.is_span_of(burst, at)
    } else {
      layout.end_of(at) <= burst.start or burst.end <= layout.start_of(at)
    }
  }
}

// A change of no bits disturbs nothing in a value that has settings.
pub proof fn can_send_settings(layout: Layout, at: Size) {
  require at < layout.slots.size and layout.slots[at].value.has_settings

  spec slot = layout.slots[at]
  claim slot.can_change_alone(0) and slot.disturbed_by(0, 0) == 0 and not slot.is_reset_by(0, 0)

  prove slot.bits.having(:setting) & slot.bits.having(:live) == 0
  prove slot.bits.having(:setting) & slot.bits.having(:queue) == 0
  prove slot.bits.having(:setting) & slot.bits.having(:clear_on_write) == 0
}

// Whether a burst may start at this place in the list, or none is needed there.
pub spec fn Layout.can_start_read(self, listed: [Size], i: Int) -> Bool {
  listed.get(i) is not some(at)
    or (at < @slots.size and (@slots[at].offset == 0 or not @slots[at].value.is_volatile))
}

// Whether one burst may read this part of the list, and has to.
pub spec fn Layout.can_read(self, listed: [Size], start: Int, end: Int) -> Bool {
  0 <= start < end <= listed.size
    and (every at in listed { at < @slots.size })
    and @start_of(listed[start]) == listed[start]
    and @end_of(listed[end - 1]) == listed[end - 1] + 1
    and every i in start..end {
      (first, slot) = (@slots[listed[start]], @slots[listed[i]])
      slot.value.is_volatile
        and slot.register.bank == first.register.bank
        and slot.register.address == first.register.address + i - start
    }
}

pub proof fn value_can_be_read(layout: Layout, listed: [Size], i: Int) {
  require layout.lists_whole_values(listed) and 0 <= i < listed.size
  require layout.can_start_read(listed, i) and layout.slots[listed[i]].value.is_volatile
  claim layout.can_read(listed, i, i + layout.slots[listed[i]].value.size)
}

pub proof fn next_can_start_read(layout: Layout, listed: [Size], i: Int) {
  require layout.lists_whole_values(listed) and 0 <= i <= listed.size
  claim every at in listed { at < layout.slots.size }
  claim if i == 0
      or not layout.slots[listed[i - 1]].value.is_volatile
      or layout.end_of(listed[i - 1]) == listed[i - 1] + 1 {
    layout.can_start_read(listed, i)
  }
}

// A change to an ordinary field, once it's put in its place, is a change to that field alone.
pub proof fn field_stays_in_place(
  layout: Layout,
  at: Size,
  field: Field,
  value: u32,
  mask: u64,
  number: u64,
  cached: [u32],
) {
  require at < layout.slots.size
    and value <= low_bits(field.width)
    and cached.size == layout.slots.size

  spec slot = layout.slots[at]
  spec word = value <<% field.shift

  require field.mask() & ~slot.bits.having(field.actual_access()) == 0
  require mask == slot.in_place(field.mask()) and number == slot.in_place(word)

  claim slot.mask_from(mask) == field.mask() and slot.word_from(number) == word
  claim every i in layout.start_of(at)..layout.end_of(at) {
    i == at or layout.slots[i].with_settings(cached[i], mask, number) == cached[i]
  }

  prove field.mask() & slot.bits.all() == field.mask()
  prove word & field.mask() == word
  prove word & slot.bits.all() == word
  stays_in_place(layout, at, field.mask())
  stays_in_place(layout, at, word)
}

// Whether the list has each value's slots together, and in order.
pub spec fn Layout.lists_whole_values(self, listed: [Size]) -> Bool {
  every i, at in listed {
    at < @slots.size
      and @slots[at].offset <= i
      and i - at + @end_of(at) <= listed.size
      and every j in i - @slots[at].offset..i - at + @end_of(at) { listed[j] - j == at - i }
  }
}

// Whether the author described the register, or another in its wide value, with a bit that's
// anything but a setting.
pub spec fn Layout.is_volatile(self, register: Register) -> Bool {
  opaque

  @chip.registers.has(register)
    and (@chip.is_volatile(register) or any wide in @wide_values {
      wide.registers.has(register) and any part in wide.registers { @chip.is_volatile(part) }
    })
}

pub proof fn volatile_as_described(layout: Layout, at: Int) {
  require 0 <= at < layout.slots.size
  claim layout.is_volatile(layout.slots[at].register) == layout.slots[at].value.is_volatile

  spec slot = layout.slots[at]
  prove has_own_share(layout.slots, at) and slot.is_alone_or_among(layout.wide_values)
  prove every its in layout.slots {
    layout.chip.is_volatile(its.register) == (its.bits.volatile() != 0)
  }

  prove every wide in layout.wide_values {
    if wide.registers.has(slot.register) {
      slot.value.is_volatile == any part in wide.registers { layout.chip.is_volatile(part) }
    }
  } by {
    wide_is_its_value(layout, wide, at)
    prove every i in layout.start_of(at)..layout.end_of(at) {
      layout.slots[i].register == wide.registers[i - layout.start_of(at)]
    }
  }
}

proof fn wide_is_its_value(layout: Layout, wide: Wide, at: Int) {
  require 0 <= at < layout.slots.size
  require layout.wide_values.has(wide) and wide.registers.has(layout.slots[at].register)
  claim is_wide_at(layout.slots, layout.start_of(at), wide, layout.width)

  prove every start in 0..layout.slots.size {
    if is_wide_at(layout.slots, start, wide, layout.width) { start == layout.start_of(at) }
  }
}

// A word that's put in its place reaches no other part of the value.
pub proof fn stays_in_place(layout: Layout, at: Int, word: u32) {
  require 0 <= at < layout.slots.size

  spec slot = layout.slots[at]
  claim slot.word_from(slot.in_place(word)) == word & slot.bits.all()
  claim slot.mask_from(slot.in_place(word)) == word & slot.bits.all()
  claim every i in layout.start_of(at)..layout.end_of(at) {
    i == at or layout.slots[i].mask_from(slot.in_place(word)) == 0
  }

  prove has_own_share(layout.slots, at)
  shifts_back(slot.bits.all(), slot.shift, word)
  prove every i in layout.start_of(at)..layout.end_of(at) {
    i == at or layout.slots[i].mask_from(slot.in_place(word)) == 0
  } by {
    stays_apart(
      slot.bits.all(),
      slot.shift,
      layout.slots[i].bits.all(),
      layout.slots[i].shift,
      word,
    )
  }
}

proof fn masks_add_up(slot: Slot, a: u64, b: u64) {
  claim slot.mask_from(a | b) == slot.mask_from(a) | slot.mask_from(b)
  claim if slot.mask_from(a) == 0 { slot.mask_from(a | b) == slot.mask_from(b) }
  claim if slot.mask_from(b) == 0 { slot.mask_from(a | b) == slot.mask_from(a) }
}

proof fn shifts_back(all: u32, shift: Shift, word: u32) {
  claim if u32.wrap((u64(all) <<% shift) >> shift) & all == all {
    u32.wrap((u64(word & all) <<% shift) >> shift) == word & all
  }
}

proof fn stays_apart(all: u32, shift: Shift, other: u32, other_shift: Shift, word: u32) {
  claim if u32.wrap((u64(all) <<% shift) >> other_shift) & other == 0 {
    u32.wrap((u64(word & all) <<% shift) >> other_shift) & other == 0
  }
}

pub spec fn is_in_burst(register: Register, first: Register, size: Int) -> Bool {
  register.bank == first.bank and 0 <= register.address - first.address < size
}

spec fn is_uncut(wide: Wide, first: Register, size: Int) -> Bool {
  every part in wide.registers {
    is_in_burst(part, first, size) == is_in_burst(wide.registers[0], first, size)
  }
}

// Whether the burst has all of each wide value's registers, or none of them.
pub spec fn cuts_nothing(wide_values: [Wide], first: Register, size: Int) -> Bool {
  opaque

  every wide in wide_values { is_uncut(wide, first, size) }
}

// A burst cuts nothing if it goes from the start of one value to the end of another.
pub proof fn burst_cuts_nothing(layout: Layout, first: Int, last: Int, size: Int) {
  require 0 <= first < layout.slots.size and 0 <= last < layout.slots.size
  require layout.start_of(first) == first and layout.end_of(last) == last + 1

  spec from = layout.slots[first].register
  spec to = layout.slots[last].register

  require from.bank == to.bank and size == to.address - from.address + 1

  claim cuts_nothing(layout.wide_values, from, size)

  prove every wide in layout.wide_values { is_uncut(wide, from, size) } by {
    prove every start in 0..layout.slots.size {
      if is_wide_at(layout.slots, start, wide, layout.width) { is_uncut(wide, from, size) }
    } by {
      spec lowest = layout.slots[start].register
      prove lowest == wide.registers[0]
        and layout.start_of(start) == start
        and layout.end_of(start) == start + wide.registers.size

      reaches_only_its_parts(layout, start, first)
      reaches_only_its_parts(layout, start, last)
    }
  }
}

// Only a value's own slots have its addresses.
proof fn reaches_only_its_parts(layout: Layout, start: Int, other: Int) {
  require 0 <= start < layout.slots.size and 0 <= other < layout.slots.size
  require layout.start_of(start) == start

  spec lowest = layout.slots[start].register
  spec register = layout.slots[other].register
  claim if is_in_burst(register, lowest, layout.slots[start].value.size) {
    other == start + register.address - lowest.address
  }

  prove if is_in_burst(register, lowest, layout.slots[start].value.size) {
    layout.slots[start + register.address - lowest.address].register.overlaps(register)
  }
}

pub spec fn has_every_part(slots: [Slot], wide_values: [Wide]) -> Bool {
  opaque

  every wide in wide_values {
    every part in wide.registers {
      any slot in slots { slot.register == part }
    }
  }
}

pub proof fn parts_have_slots(layout: Layout) {
  claim has_every_part(layout.slots, layout.wide_values)
}
