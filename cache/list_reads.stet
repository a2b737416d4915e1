// Reads a list of registers in bursts.
part of regcache

// `slots` are those of the registers, which list each wide value whole and in order.
fn Cache.read_slots(edit self, registers: [Register], slots: [Size]) -> List<u32>
    fails Refusal | ReadFailed {
  proved require @layout.are_slots_of(slots, registers) and @layout.lists_whole_values(slots)
  claim @is_asleep == old @is_asleep and if @is_repairing { old @is_repairing }
  claim if succeeds {
    result.size == registers.size and @handed_over_since(old self, registers, result)
  }

  claim if fails ReadFailed(partial) {
    partial.values.size < registers.size
      and @is_volatile(registers[partial.values.size])
      and @handed_over_since(old self, registers, partial.values)
  }

  claim @read_no_more_than(old self, registers)
  claim if succeeds or old @is_asleep { @flushed_if_bus_used_since(old self) }
  claim if fails Refusal(_) { identical(self, old self) }
  claim @wanted == old @wanted
  claim @sent_only_the_wanted_since(old self)
  claim @kept_only_the_wanted_since(old self)
  claim if old @is_asleep { Bus.read never called and Bus.write never called }

  var values = slots.map(at => @wanted[at]), start = 0
  is_volatile = slots.map(at => @layout.slots[at].value.is_volatile)
  proof listed_as_described(@layout, registers, slots)
  if is_volatile.find(true) is some(first) {
    @flush() catch BusFailed(_) { fail ReadFailed { values: values[..first] } }
  }

  spec flushed = @wire.model()
  while start < slots.size {
    invariant 0 <= start <= slots.size and values.size == slots.size
    invariant was_only_read(@wire.model(), flushed)
    invariant @sent_only_the_wanted_since(old self)
    invariant is_volatile.has(true) or identical(@wire, old @wire)
    invariant @layout.can_start_read(slots, start)
    invariant @has_read_so_far(old self, registers, values[..start])
    invariant every i in start..slots.size { values[i] == @wanted[slots[i]] }

    if is_volatile[start] {
      end = @end_of_read(slots, start)
      @read_burst(
        proof_only(old self),
        registers,
        proof_only(slots),
        start,
        end,
        edit values,
      ) catch BusFailed(_) {
        fail ReadFailed { values: values[..start] }
      }

      start = end
    } else {
      proof cached_value_is_handed_over(self, old self, registers, slots, values, start)
      start += 1
    }

    proof layout.next_can_start_read(@layout, slots, start)
  }

  values
}

// Reads the listed registers from `start` to `end` by one transfer, into their places in `values`.
// `earlier` is the cache as it was before the list was begun.
fn Cache.read_burst(
  edit self,
  earlier: ProofOnly<Cache>,
  registers: [Register],
  slots: ProofOnly<List<Size>>,
  start: Size,
  end: Size,
  edit values: [u32],
) fails BusFailed {
  proved require not @is_asleep and values.size == registers.size
  proved require @layout.are_slots_of(slots, registers) and @layout.can_read(slots, start, end)
  proved require @has_read_so_far(earlier, registers, values[..start])
  claim before Bus.read(_, _) { not old @is_asleep }
  claim before Bus.write(_, _) { not old @is_asleep }
  claim was_only_read(@wire.model(), (old @wire).model())
  claim @sent_only_the_wanted_since(old self)
  claim values[..start] == (old values)[..start] and values[end..] == (old values)[end..]
  claim if succeeds {
    @has_read_so_far(earlier, registers, values[..end])
  } else {
    @handed_over_since(earlier, registers, values[..start])
      and @read_no_more_than(earlier, registers)
  }

  proof burst_is_as_listed(@layout, registers, slots, start, end)
  @wire.read(registers[start], edit values[start..end]) catch failure {
    proof failed_burst_loses_nothing(self, old self, earlier, registers, slots, values, start, end)
    fail failure
  }

  proof burst_is_handed_over(self, old self, earlier, registers, slots, values, start, end)
}

// Returns where the burst ends that starts at this place in a list of slots to read.
fn Cache.end_of_read(self, slots: [Size], start: Size) -> Size {
  require start < slots.size
  proved require @layout.lists_whole_values(slots) and @layout.can_start_read(slots, start)
  proved require @layout.slots[slots[start]].value.is_volatile
  claim @layout.can_read(slots, start, result)

  proof layout.value_can_be_read(@layout, slots, start)
  var end = start + @layout.slots[slots[start]].value.size
  while end < slots.size {
    next = @layout.slots[slots[end]]
    fits = end - start + next.value.size <= @link.max_burst
    if not (fits
        and next.value.is_volatile
        and next.register.follows(@layout.slots[slots[end - 1]].register)) {
      break
    }

    end += next.value.size
  }

  end
}
