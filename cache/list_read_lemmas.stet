// Why a list read hands over all that it has read. Only proofs use these.
part of regcache

// Whether the values answer the first of the registers, and no later one has been read.
spec fn Cache.has_read_so_far(self, earlier: Cache, registers: [Register], values: [u32]) -> Bool {
  @handed_over_since(earlier, registers, values)
    and @read_no_more_than(earlier, registers[..values.size])
    and every at in 0..@wanted.size {
      @cells()[at].answers.size >= earlier.cells()[at].answers.size
    }
}

// Whether the chip has the same words and locks as it had, and no register has been sent anything.
spec fn was_only_read(now: Model, was: Model) -> Bool {
  is_same_chip(now, was)
    and now.locks == was.locks
    and now.cells.size == was.cells.size
    and every at, cell in now.cells {
      cell.word == was.cells[at].word and cell.sent == was.cells[at].sent
    }
}

proof fn listed_as_described(checked: Layout, registers: [Register], slots: [Size]) {
  require checked.are_slots_of(slots, registers)
  claim every i, register in registers { checked.find(register) == slots[i] }
  claim every i, register in registers {
    checked.is_volatile(register) == checked.slots[slots[i]].value.is_volatile
  } by {
    volatile_as_described(checked, slots[i])
  }
}

// A burst reaches the registers that are listed from `start` to `end`, and no others.
proof fn burst_is_as_listed(
  checked: Layout,
  registers: [Register],
  slots: [Size],
  start: Int,
  end: Int,
) {
  require checked.are_slots_of(slots, registers) and checked.can_read(slots, start, end)

  spec first = registers[start]
  claim are_described(checked.slots, first, end - start)
  claim layout.cuts_nothing(checked.wide_values, first, end - start)
  claim every i in start..end {
    registers[i].bank == first.bank and registers[i].address == first.address + i - start
  }

  claim every slot in checked.slots {
    if is_in_burst(slot.register, first, end - start) {
      registers[start + slot.register.address - first.address] == slot.register
    }
  }

  prove every address in first.address..first.address + end - start {
    wire.has_register(checked.slots, first.bank, address)
  } by {
    prove checked.slots[slots[start + address - first.address]].register.address == address
  }

  burst_cuts_nothing(checked, slots[start], slots[end - 1], end - start)
}

// Each register that a burst reaches is listed once more by its end.
proof fn burst_is_counted(
  checked: Layout,
  registers: [Register],
  slots: [Size],
  start: Int,
  end: Int,
) {
  require checked.are_slots_of(slots, registers) and checked.can_read(slots, start, end)
  claim every slot in checked.slots {
    is_read = is_in_burst(slot.register, registers[start], end - start)
    times_listed(slot.register, registers[..start]) + Int(is_read)
      <= times_listed(slot.register, registers[..end])
      <= times_listed(slot.register, registers)
  } by {
    burst_is_as_listed(checked, registers, slots, start, end)
    listings_add_up(slot.register, registers, start, end)
  }
}

proof fn burst_is_handed_over(
  now: Cache,
  was: Cache,
  earlier: Cache,
  registers: [Register],
  slots: [Size],
  values: [u32],
  start: Int,
  end: Int,
) {
  require values.size == registers.size
    and identical(now.layout, was.layout)
    and now.wanted == was.wanted
  require now.layout.are_slots_of(slots, registers) and now.layout.can_read(slots, start, end)
  require was.has_read_so_far(earlier, registers, values[..start])
  require is_after_read(
    now.wire.model(),
    was.wire.model(),
    registers[start],
    values[start..end],
    is_done: true,
  )
  claim now.has_read_so_far(earlier, registers, values[..end])

  listed_as_described(now.layout, registers, slots)
  burst_is_as_listed(now.layout, registers, slots, start, end)
  burst_is_counted(now.layout, registers, slots, start, end)
  prove now.read_no_more_than(earlier, registers[..end])
  prove every slot in now.layout.slots {
    i = start + slot.register.address - registers[start].address
    is_read = is_in_burst(slot.register, registers[start], end - start)
    values_for(slot.register, registers, values[..end])
      == values_for(slot.register, registers, values[..start])
        + if is_read { [values[i]] } else { [] }
  } by {
    spec i = start + slot.register.address - registers[start].address
    spec is_read = is_in_burst(slot.register, registers[start], end - start)
    values_add_up(slot.register, registers, values, start, end, if is_read { i } else { -1 })
  }

  prove now.lost_no_answer_since(earlier, registers, values[..end])
  prove every at in 0..now.wanted.size {
    was.cells()[at].answers.is_prefix_of(now.cells()[at].answers)
  }

  prove every i in 0..start { now.is_fresh_answer(earlier, registers[i], values[i]) } by {
    prove was.is_fresh_answer(earlier, registers[i], values[..start][i])
  }

  prove every i in start..end {
    now.cells()[slots[i]].answers == was.cells()[slots[i]].answers + [values[i]]
  }

  prove every i in start..end {
    now.cells()[slots[i]].answers[was.cells()[slots[i]].answers.size] == values[i]
  }
}

proof fn failed_burst_loses_nothing(
  now: Cache,
  was: Cache,
  earlier: Cache,
  registers: [Register],
  slots: [Size],
  values: [u32],
  start: Int,
  end: Int,
) {
  require values.size == registers.size
    and identical(now.layout, was.layout)
    and now.wanted == was.wanted
  require now.layout.are_slots_of(slots, registers) and now.layout.can_read(slots, start, end)
  require was.has_read_so_far(earlier, registers, values[..start])
  require is_after_read(
    now.wire.model(),
    was.wire.model(),
    registers[start],
    values[start..end],
    is_done: false,
  )
  claim now.handed_over_since(earlier, registers, values[..start])
  claim now.read_no_more_than(earlier, registers)

  burst_is_counted(now.layout, registers, slots, start, end)
  prove every at in 0..now.wanted.size { now.cells()[at].answers == was.cells()[at].answers }
}

proof fn cached_value_is_handed_over(
  now: Cache,
  earlier: Cache,
  registers: [Register],
  slots: [Size],
  values: [u32],
  i: Int,
) {
  require now.layout.are_slots_of(slots, registers)
    and 0 <= i < values.size
    and values.size == registers.size
  require not now.layout.slots[slots[i]].value.is_volatile and values[i] == now.wanted[slots[i]]
  require now.has_read_so_far(earlier, registers, values[..i])
  claim now.has_read_so_far(earlier, registers, values[..i + 1])

  listed_as_described(now.layout, registers, slots)
  prove every slot in now.layout.slots {
    not slot.value.is_volatile
      or values_for(slot.register, registers, values[..i + 1])
        == values_for(slot.register, registers, values[..i])
  } by {
    prove values[..i + 1][..i] == values[..i]
  }
}

proof fn listings_add_up(register: Register, registers: [Register], start: Int, end: Int) {
  require 0 <= start <= end <= registers.size
  claim times_listed(register, registers[..start]) + Int(registers[start..end].has(register))
    <= times_listed(register, registers[..end])
    <= times_listed(register, registers)
}

// From `start` to `end`, the register is listed only at `place`, or nowhere if that's outside them.
proof fn values_add_up(
  register: Register,
  registers: [Register],
  values: [u32],
  start: Int,
  end: Int,
  place: Int,
) {
  require 0 <= start <= end <= values.size <= registers.size
  require every i in start..end { (registers[i] == register) == (i == place) }
  claim values_for(register, registers, values[..end])
    == values_for(register, registers, values[..start])
      + if start <= place < end { [values[place]] } else { [] }

  if start < end {
    values_add_up(register, registers, values, start, end - 1, place)
  }
}
