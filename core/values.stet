// Values, each of one register or of several, and the check that a layout's slots make whole ones.
part of layout

// What the registers of one value share. An ordinary register is a value by itself.
pub data Value {
  // How many registers it has.
  size: u8 = 1,
  is_volatile: Bool = false,
  has_settings: Bool = false,
  has_live_bits: Bool = false,
}

pub fn Value.is_wide(self) -> Bool { @size > 1 }

fn Value.of_parts(parts: [Slot]) -> Value {
  Value {
    size: u8(parts.size),
    is_volatile: parts.any(part => part.bits.volatile() != 0),
    has_settings: parts.any(part => part.bits.setting != 0),
    has_live_bits: parts.any(part => part.bits.live != 0),
  }
}

// The proofs take it from this check that sorting kept each value's slots together.
fn check_values(slots: [Slot], by_address: Map<Int, Size>, wide_values: [Wide], width: Width) {
  claim are_whole_values(slots) and every at in 0..slots.size { has_own_share(slots, at) }
  claim every wide in wide_values {
    any at in 0..slots.size { is_wide_at(slots, at, wide, width) }
  }

  for at, slot in slots {
    start = at - slot.offset
    is_whole = 0 <= start
      and at < start + slot.value.size <= slots.size
      and every i in start..start + slot.value.size { slots[i].is_joined_to(slot, i - at) }
    if not (is_whole and slot.suits_its_value() and has_own_share(slots, at)) {
      panic("a value's slots disagree")
    }
  }

  for wide in wide_values {
    at = by_address[full_address(wide.registers[0])]
    if not is_wide_at(slots, at, wide, width) { panic("a wide value's slots are apart") }
  }
}

fn Slot.is_joined_to(self, other: Slot, distance: Int) -> Bool {
  Int(@offset) - other.offset == distance
    and @value == other.value
    and @register.is_ordered == other.register.is_ordered
    and @is_beside(other, distance)
}

fn Slot.suits_its_value(self) -> Bool {
  is_volatile = @bits.volatile() != 0
  has_settings = @bits.setting != 0
  has_live_bits = @bits.live != 0
  if not @value.is_wide() {
    return @shift == 0 and @value == Value { size: 1, is_volatile, has_settings, has_live_bits }
  }

  @value.size <= 64
    and @bits.has_no_effects()
    and (@value.is_volatile or not is_volatile)
    and (@value.has_settings or not has_settings)
    and (@value.has_live_bits or not has_live_bits)
}

pub fn Slot.is_beside(self, other: Slot, distance: Int) -> Bool {
  @group == other.group
    and @register.bank == other.register.bank
    and Int(@register.address) - other.register.address == distance
}

// Whether its bits are no other part's, and what its value is said to have comes from some part.
fn has_own_share(slots: [Slot], at: Size) -> Bool {
  require at < slots.size

  slot = slots[at]
  start = at - slot.offset
  end = start + slot.value.size
  0 <= start
    and end <= slots.size
    and slot.value.is_volatile == (any i in start..end { slots[i].bits.volatile() != 0 })
    and slot.value.has_settings == (any i in start..end { slots[i].bits.setting != 0 })
    and slot.value.has_live_bits == (any i in start..end { slots[i].bits.live != 0 })
    and every i in start..end {
      slots[i].mask_from(u64(slot.bits.all()) <<% slot.shift)
        == if i == at { slot.bits.all() } else { 0 }
    }
}

// Only claims use the rest.

spec fn are_whole_values(slots: [Slot]) -> Bool {
  every at, slot in slots {
    start = at - slot.offset
    0 <= start
      and at < start + slot.value.size <= slots.size
      and slot.suits_its_value()
      and every i in start..start + slot.value.size { slots[i].is_joined_to(slot, i - at) }
  }
}

spec fn are_joined_as(slots: [Slot], wide_values: [Wide], width: Width) -> Bool {
  opaque

  (every at, slot in slots {
    has_own_share(slots, at) and slot.is_alone_or_among(wide_values)
  })
    and every wide in wide_values {
      any at in 0..slots.size { is_wide_at(slots, at, wide, width) }
    }
}

spec fn Slot.is_alone_or_among(self, wide_values: [Wide]) -> Bool {
  not @value.is_wide() or any wide in wide_values { wide.registers.has(@register) }
}

pub spec fn Layout.start_of(self, at: Int) -> Int {
  require 0 <= at < @slots.size

  at - @slots[at].offset
}

pub spec fn Layout.end_of(self, at: Int) -> Int {
  require 0 <= at < @slots.size

  @start_of(at) + @slots[at].value.size
}

// Whether the other slot is part of the same value as the first.
pub spec fn Layout.has_part(self, at: Int, other: Int) -> Bool {
  0 <= at < @slots.size and @start_of(at) <= other < @end_of(at)
}

pub spec fn Layout.is_span_of(self, span: Span, at: Int) -> Bool {
  0 <= at < @slots.size and span.start == @start_of(at) and span.end == @end_of(at)
}

// Whether the slots from this one on are the wide value's registers, each with its described bits.
pub spec fn Layout.is_first_of(self, at: Int, wide: Wide) -> Bool {
  0 <= at < @slots.size
    and @start_of(at) == at
    and @end_of(at) == at + wide.registers.size
    and wide.registers.size > 1
    and every part in at..@end_of(at) {
      @slots[part].register == wide.registers[part - at]
        and @slots[part].shift == wide.shift_of(part - at, @chip.width)
    }
}

// Returns the slot's part of a mask for the wide value, which is nothing if it isn't in that value.
pub spec fn Layout.bits_among(self, at: Int, wide: Wide, mask: u64) -> u32 {
  opaque

  require 0 <= at < @slots.size

  slot = @slots[at]
  is_part = slot.offset < wide.registers.size and wide.registers[slot.offset] == slot.register
  if is_part { wide.word_at(slot.offset, @chip.width, mask) } else { 0 }
}

// Whether the address is the register's own, or the lowest of its wide value.
pub spec fn Layout.is_read_from(self, register: Register, address: Int) -> Bool {
  @find(register) is some(at) and address == register.address - @slots[at].offset
}

// Whether the author described the register, or another in its wide value, with a bit that's
// anything but a setting.
pub spec fn Layout.is_volatile(self, register: Register) -> Bool {
  opaque

  @chip.registers.has(register)
    and (@chip.is_volatile(register) or any wide in @wide_values {
      wide.registers.has(register) and any part in wide.registers { @chip.is_volatile(part) }
    })
}

pub spec fn is_in_burst(register: Register, first: Register, size: Int) -> Bool {
  register.bank == first.bank and 0 <= register.address - first.address < size
}

spec fn is_uncut(wide: Wide, first: Register, size: Int) -> Bool {
  every part in wide.registers {
    is_in_burst(part, first, size) == is_in_burst(wide.registers[0], first, size)
  }
}

// Whether the burst has all of each wide value's registers, or none of them.
pub spec fn cuts_nothing(wide_values: [Wide], first: Register, size: Int) -> Bool {
  opaque

  every wide in wide_values { is_uncut(wide, first, size) }
}

pub spec fn has_every_part(slots: [Slot], wide_values: [Wide]) -> Bool {
  opaque

  every wide in wide_values {
    every part in wide.registers {
      any slot in slots { slot.register == part }
    }
  }
}

// Whether a change to every bit of its value does just what writing `value` to the register does,
// which has the settings in `cached`.
pub spec fn Slot.takes_whole_word(self, cached: u32, value: u32) -> Bool {
  (every_bit, whole) = (u64.max_value(), u32.max_value())
  not @value.is_wide()
    and @can_change_alone(every_bit)
    and @mask_from(every_bit) == @bits.all()
    and @word_from(value) == value
    and value & @bits.all() & @bits.reset == value & @bits.reset
    and @with_settings(cached, every_bit, value) == @bits.with_settings(cached, whole, value)
    and @with_settings(cached, every_bit, value) == @bits.quiet_word(value)
    and @disturbed_by(every_bit, value) == @bits.disturbed_by_write(value) & whole
}
