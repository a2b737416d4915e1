// Finds the slots that a call is about, or refuses the call.
part of regcache

fn Cache.check_awake(self) fails Refusal {
  claim fails == @is_asleep

  if @is_asleep { fail :asleep }
}

// Refuses a change unless the mask has some bit of the slot's value that can be written.
inline fn Cache.check_writable(self, at: Size, mask: u64) fails Refusal {
  slot = @layout.slots[at]

  // Asking the slot first saves an ordinary register the time of a loop.
  if not slot.is_written_by(mask) and not @layout.parts(at).any(part => part.is_written_by(mask)) {
    fail :read_only(slot.register)
  }
}

fn Cache.slot_of(self, register: Register) -> Size fails Refusal {
  @layout.find(register) else fail :not_described(register)
}

// Two calls that each used a part of a wide value could mix two of its numbers.
inline fn Cache.slot_of_whole(self, register: Register) -> Size fails Refusal {
  at = @slot_of(register)
  if @layout.slots[at].value.is_wide() { fail :not_described(register) }
  at
}

// Returns the slot for a write of the whole register, which is a change to every bit of its value.
inline fn Cache.slot_to_write(self, register: Register, value: u32) -> Size fails Refusal {
  claim if succeeds {
    @layout.find(register) == result
      and (every at, slot in @layout.slots { (slot.register == register) == (at == result) })
      and @layout.slots[result].takes_whole_word(@wanted[result], value)
  }

  at = @slot_of_whole(register)
  bits = @layout.slots[at].bits
  if value > bits.all() { fail :too_wide(value) }
  if bits.writable() == 0 { fail :read_only(register) }
  proof layout.has_one_slot(@layout, at)
  proof layout.whole_write_is_a_change(@layout, at, @wanted[at], value)
  at
}

fn Cache.slot_of_wide(self, wide: Wide) -> Size fails Refusal {
  claim if succeeds { @layout.is_first_of(result, wide) }

  @layout.find_wide(wide) else fail :not_described(wide.registers[0])
}

// Returns the slot of each of their registers.
fn Cache.slots_of_entries(self, entries: [Entry]) -> List<Size> fails Refusal {
  claim if succeeds { @layout.lists_whole_values(result) }
  claim if succeeds {
    @layout.are_slots_of(result, entries.flat_map(entry => entry.registers()))
  }

  var slots = List<Size>()
  for done, entry in entries {
    invariant @layout.are_slots_of(slots, entries[..done].flat_map(entry => entry.registers()))

    first = match entry {
      :register(register) => @slot_of_whole(register)
      :wide(wide) => @slot_of_wide(wide)
    }

    spec earlier = slots
    for at in first..@layout.span(first).end {
      invariant slots.size == earlier.size + at - first and slots[..earlier.size] == earlier
      invariant every i in earlier.size..slots.size { slots[i] == first + i - earlier.size }

      slots.push(at)
    }
  }

  slots
}

// A field that disagrees with the description may be an event that was left out of it.
fn Cache.slot_of_field(self, field: Field) -> Size fails Refusal {
  at = @slot_of(field.register)
  if field.mask() & ~@layout.slots[at].bits.having(field.actual_access()) != 0 {
    fail :not_described(field.register)
  }

  at
}

fn Cache.slot_of_wide_field(self, field: WideField) -> Size fails Refusal {
  claim if succeeds { @layout.is_first_of(result, field.value) }

  at = @slot_of_wide(field.value)
  if not @layout.has_one_access(at, field.mask()) { fail :not_described(field.value.registers[0]) }
  at
}
