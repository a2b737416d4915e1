// Finds the slots that a call is about, or refuses the call.
part of regcache

fn Cache.check_awake(self) fails Refusal {
  claim fails == @is_asleep

  if @is_asleep { fail :asleep }
}

fn Cache.slot_of(self, register: Register) -> Size fails Refusal {
  @layout.find(register) else fail :not_described(register)
}

// Two calls that each used a part of a wide value could mix two of its numbers.
inline fn Cache.slot_of_whole(self, register: Register) -> Size fails Refusal {
  at = @slot_of(register)
  if @layout.slots[at].value.is_wide() { fail :not_described(register) }
  at
}

fn Cache.slot_of_wide(self, wide: Wide) -> Size fails Refusal {
  claim if succeeds { @layout.is_first_of(result, wide) }

  @layout.find_wide(wide) else fail :not_described(wide.registers[0])
}

// Returns the slot of each of their registers.
fn Cache.slots_of_entries(self, entries: [Entry]) -> List<Size> fails Refusal {
  claim if succeeds { @layout.lists_whole_values(result) }
  claim if succeeds {
    @layout.are_slots_of(result, entries.flat_map(entry => entry.registers()))
  }

  var slots = List<Size>()
  for done, entry in entries {
    invariant @layout.are_slots_of(slots, entries[..done].flat_map(entry => entry.registers()))

    first = match entry {
      :register(register) => @slot_of_whole(register)
      :wide(wide) => @slot_of_wide(wide)
    }

    spec earlier = slots
    for at in first..@layout.span(first).end {
      invariant slots.size == earlier.size + at - first and slots[..earlier.size] == earlier
      invariant every i in earlier.size..slots.size { slots[i] == first + i - earlier.size }

      slots.push(at)
    }
  }

  slots
}

// A field that disagrees with the description may be an event that was left out of it.
fn Cache.slot_of_field(self, field: Field) -> Size fails Refusal {
  at = @slot_of(field.register)
  if field.mask() & ~@layout.slots[at].bits.having(field.actual_access()) != 0 {
    fail :not_described(field.register)
  }

  at
}

fn Cache.slot_of_wide_field(self, field: WideField) -> Size fails Refusal {
  claim if succeeds { @layout.is_first_of(result, field.value) }

  at = @slot_of_wide(field.value)
  if not @layout.has_one_access(at, field.mask()) { fail :not_described(field.value.registers[0]) }
  at
}
