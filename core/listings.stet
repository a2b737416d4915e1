// Lists of slots to read: the numbers that their words make, and where a burst may start and end.
part of layout

// Returns a number for each value whose words were read, from a list of slots that has them whole.
pub fn Layout.numbers(self, listed: [Size], words: [u32]) -> List<u64> {
  var numbers = List<u64>()
  for i, word in words {
    slot = @slots[listed[i]]
    if slot.offset > 0 { continue }
    numbers.push(if slot.value.is_wide() { @join(listed[i], words[i..]) } else { word })
  }

  numbers
}

// Only claims use the rest.

pub spec fn Layout.are_slots_of(self, listed: [Size], registers: [Register]) -> Bool {
  listed.size == registers.size
    and every i, at in listed { at < @slots.size and @slots[at].register == registers[i] }
}

// Whether the list has each value's slots together, and in order.
pub spec fn Layout.lists_whole_values(self, listed: [Size]) -> Bool {
  every i, at in listed {
    at < @slots.size
      and @slots[at].offset <= i
      and i - at + @end_of(at) <= listed.size
      and every j in i - @slots[at].offset..i - at + @end_of(at) { listed[j] - j == at - i }
  }
}

// Whether a burst may start at this place in the list, or none is needed there.
pub spec fn Layout.can_start_read(self, listed: [Size], i: Int) -> Bool {
  listed.get(i) is not some(at)
    or (at < @slots.size and (@slots[at].offset == 0 or not @slots[at].value.is_volatile))
}

// Whether one burst may read this part of the list, and has to.
pub spec fn Layout.can_read(self, listed: [Size], start: Int, end: Int) -> Bool {
  0 <= start < end <= listed.size
    and (every at in listed { at < @slots.size })
    and @start_of(listed[start]) == listed[start]
    and @end_of(listed[end - 1]) == listed[end - 1] + 1
    and every i in start..end {
      (first, slot) = (@slots[listed[start]], @slots[listed[i]])
      slot.value.is_volatile
        and slot.register.bank == first.register.bank
        and slot.register.address == first.register.address + i - start
    }
}

pub proof fn value_can_be_read(layout: Layout, listed: [Size], i: Int) {
  require layout.lists_whole_values(listed) and 0 <= i < listed.size
  require layout.can_start_read(listed, i) and layout.slots[listed[i]].value.is_volatile
  claim layout.can_read(listed, i, i + layout.slots[listed[i]].value.size)
}

pub proof fn next_can_start_read(layout: Layout, listed: [Size], i: Int) {
  require layout.lists_whole_values(listed) and 0 <= i <= listed.size
  claim every at in listed { at < layout.slots.size }
  claim if i == 0
      or not layout.slots[listed[i - 1]].value.is_volatile
      or layout.end_of(listed[i - 1]) == listed[i - 1] + 1 {
    layout.can_start_read(listed, i)
  }
}
