// Reads a list of registers in bursts.
part of regcache

// `slots` are those of the registers, which list each wide value whole and in order.
fn Cache.read_slots(edit self, registers: [Register], slots: [Size]) -> List<u32>
    fails Refusal | ReadFailed {
  proved require @layout.are_slots_of(slots, registers) and @layout.lists_whole_values(slots)
  claim @is_asleep == old @is_asleep and if @is_repairing { old @is_repairing }
  claim if succeeds {
    result.size == registers.size
      and (every i, register in registers { @is_fresh_answer(old self, register, result[i]) })
      and @lost_no_answer_since(old self, registers, result)
  }

  claim if fails ReadFailed(partial) {
    partial.values.size < registers.size
      and @is_volatile(registers[partial.values.size])
      and (every i, value in partial.values { @is_fresh_answer(old self, registers[i], value) })
      and @lost_no_answer_since(old self, registers, partial.values)
  }

  claim @read_no_more_than(old self, registers)
  claim if succeeds or old @is_asleep { @flushed_if_bus_used_since(old self) }
  claim if fails Refusal(_) { identical(self, old self) }
  claim @wanted == old @wanted
  claim @sent_only_the_wanted_since(old self)
  claim @kept_only_the_wanted_since(old self)
  claim if old @is_asleep { Bus.read never called and Bus.write never called }

  var values = slots.map(at => @wanted[at]), start = 0
  prove every i, register in registers { @layout.find(register) == slots[i] }
  is_volatile = slots.map(at => @layout.slots[at].value.is_volatile)
  prove every i, register in registers { @is_volatile(register) == is_volatile[i] } by {
    volatile_as_described(@layout, slots[i])
  }

  if is_volatile.find(true) is some(first) {
    @flush() catch BusFailed(_) { fail ReadFailed { values: values[..first] } }
  }

  spec flushed = @wire.model()
  while start < slots.size {
    invariant 0 <= start <= slots.size and values.size == slots.size
    invariant is_same_chip(@wire.model(), flushed) and @wire.model().locks == flushed.locks
    invariant is_volatile.has(true) or identical(@wire, old @wire)
    invariant @layout.can_start_read(slots, start)
    invariant @read_no_more_than(old self, registers[..start])
    invariant @lost_no_answer_since(old self, registers, values[..start])
    invariant every at in 0..@wanted.size {
      @cells()[at].word == flushed.cells[at].word
        and @cells()[at].sent == flushed.cells[at].sent
        and @cells()[at].answers.size >= (old self).cells()[at].answers.size
    }

    invariant every i in 0..slots.size { is_volatile[i] or values[i] == @wanted[slots[i]] }
    invariant every i in 0..start {
      if is_volatile[i] {
        @cells()[slots[i]].answered_since((old self).cells()[slots[i]], values[i])
      }
    }

    end = if is_volatile[start] { @end_of_read(slots, start) } else { start + 1 }
    spec so_far = values[..start]
    if is_volatile[start] {
      prove every i in start..end {
        is_volatile[i]
          and registers[i].bank == registers[start].bank
          and registers[i].address == registers[start].address + i - start
      }

      prove are_described(@layout.slots, registers[start], end - start) by {
        prove every address in registers[start].address..registers[start].address + end - start {
          wire.has_register(@layout.slots, registers[start].bank, address)
        } by {
          prove @layout.slots[slots[start + address - registers[start].address]].register.address
            == address
        }
      }

      proof burst_cuts_nothing(@layout, slots[start], slots[end - 1], end - start)
      prove every i in start..end {
        is_in_burst(@layout.slots[slots[i]].register, registers[start], end - start)
      }

      prove every slot in @layout.slots {
        if is_in_burst(slot.register, registers[start], end - start) {
          registers[start..end].has(slot.register)
        }
      } by {
        spec i = start + slot.register.address - registers[start].address
        prove @layout.slots[slots[i]].register.overlaps(slot.register)
        prove registers[i] == slot.register
      }

      prove every slot in @layout.slots {
        is_read = is_in_burst(slot.register, registers[start], end - start)
        times_listed(slot.register, registers[..start]) + Int(is_read)
          <= times_listed(slot.register, registers[..end])
          <= times_listed(slot.register, registers)
      } by {
        listings_add_up(slot.register, registers, start, end)
      }

      spec earlier = @cells()
      @wire.read(registers[start], edit values[start..end]) catch BusFailed(_) {
        fail ReadFailed { values: values[..start] }
      }

      prove values[..start] == so_far
      prove every slot in @layout.slots {
        i = start + slot.register.address - registers[start].address
        is_read = is_in_burst(slot.register, registers[start], end - start)
        values_for(slot.register, registers, values[..end])
          == values_for(slot.register, registers, so_far) + if is_read { [values[i]] } else { [] }
      } by {
        spec i = start + slot.register.address - registers[start].address
        spec is_read = is_in_burst(slot.register, registers[start], end - start)
        prove if is_read { @layout.slots[slots[i]].register.overlaps(slot.register) }
        prove if is_read { registers[i] == slot.register }
        values_add_up(slot.register, registers, values, start, end, if is_read { i } else { -1 })
      }

      prove @lost_no_answer_since(old self, registers, values[..end])
      prove every at in 0..@wanted.size { earlier[at].answers.is_prefix_of(@cells()[at].answers) }
      prove every i in start..end {
        @cells()[slots[i]].answers == earlier[slots[i]].answers + [values[i]]
      }

      prove every i in start..end {
        @cells()[slots[i]].answers[earlier[slots[i]].answers.size] == values[i]
      }
    }

    prove if not is_volatile[start] {
      every slot in @layout.slots {
        not slot.value.is_volatile
          or values_for(slot.register, registers, values[..end])
            == values_for(slot.register, registers, so_far)
      }
    } by {
      prove values[..end][..start] == so_far
    }

    proof layout.next_can_start_read(@layout, slots, end)
    start = end
  }

  values
}

// Returns where the burst ends that starts at this place in a list of slots to read.
fn Cache.end_of_read(self, slots: [Size], start: Size) -> Size {
  require start < slots.size
  proved require @layout.lists_whole_values(slots) and @layout.can_start_read(slots, start)
  proved require @layout.slots[slots[start]].value.is_volatile
  claim @layout.can_read(slots, start, result)

  proof layout.value_can_be_read(@layout, slots, start)
  var end = start + @layout.slots[slots[start]].value.size
  while end < slots.size {
    next = @layout.slots[slots[end]]
    fits = end - start + next.value.size <= @link.max_burst
    if not (fits
        and next.value.is_volatile
        and next.register.follows(@layout.slots[slots[end - 1]].register)) {
      break
    }

    end += next.value.size
  }

  end
}

// Only claims use the rest.

proof fn listings_add_up(register: Register, registers: [Register], start: Int, end: Int) {
  require 0 <= start <= end <= registers.size
  claim times_listed(register, registers[..start]) + Int(registers[start..end].has(register))
    <= times_listed(register, registers[..end])
    <= times_listed(register, registers)
}

// From `start` to `end`, the register is listed only at `place`, or nowhere if that's outside them.
proof fn values_add_up(
  register: Register,
  registers: [Register],
  values: [u32],
  start: Int,
  end: Int,
  place: Int,
) {
  require 0 <= start <= end <= values.size <= registers.size
  require every i in start..end { (registers[i] == register) == (i == place) }
  claim values_for(register, registers, values[..end])
    == values_for(register, registers, values[..start])
      + if start <= place < end { [values[place]] } else { [] }

  if start < end {
    values_add_up(register, registers, values, start, end - 1, place)
  }
}
