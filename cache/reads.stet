// Reads one register or wide value.
part of regcache

// Room for the words of one value, which has at most 64 registers.
type Words = [u32; 64]

fn Cache.read_slot(edit self, at: Size) -> u32 fails Refusal | BusFailed {
  require at < @layout.slots.size
  claim @had_only_the_effects_of_reading(
    old self,
    (old @layout).slots[at].register,
    u32.max_value(),
  )
  claim if succeeds {
    @is_fresh_answer(old self, (old @layout).slots[at].register, result)
  }

  claim if succeeds or old @is_asleep { @flushed_if_bus_used_since(old self) }
  claim if fails Refusal(_) { identical(self, old self) }
  claim @wanted == old @wanted
  claim @sent_only_the_wanted_since(old self)
  spec slot = (old @layout).slots[at]
  claim if not slot.value.is_volatile { Bus.read never called and Bus.write never called }
  claim if succeeds and slot.value.is_volatile {
    last Bus.read(address, _) returned :done and address == slot.register.address - slot.offset
  }

  claim if old @is_asleep { Bus.read never called and Bus.write never called }

  prove @layout.find(slot.register) == at
  proof volatile_as_described(@layout, at)
  if not @layout.slots[at].value.is_volatile { return @wanted[at] }
  @flush()
  words = @fetch(at)
  words[at - @layout.span(at).start]
}

// Returns the number of the wide value, which starts at this slot.
fn Cache.read_number(edit self, wide: ProofOnly<Wide>, at: Size) -> u64 fails Refusal | BusFailed {
  require at < @layout.slots.size
  proved require @layout.is_first_of(at, wide)
  claim if succeeds { @is_fresh_number(old self, wide, result) }
  claim @had_no_effects_since(old self)
  claim if succeeds or old @is_asleep { @flushed_if_bus_used_since(old self) }
  claim if fails Refusal(_) { identical(self, old self) }
  claim @wanted == old @wanted
  claim @sent_only_the_wanted_since(old self)
  claim if not (old self).is_volatile(wide.registers[0]) {
    Bus.read never called and Bus.write never called
  }

  claim if old @is_asleep { Bus.read never called and Bus.write never called }

  proof volatile_as_described(@layout, at)
  if not @layout.slots[at].value.is_volatile { return @layout.join(at, @wanted[at..]) }
  @flush()
  words = @fetch(at)
  @layout.join(at, words)
}

// Reads all of the value that the slot is part of.
//
// Each helper that leads to the bus has the same two `before` rules. The proof that a sleeping chip
// is left alone can't see through a helper without them.
fn Cache.fetch(edit self, at: Size) -> Words fails BusFailed {
  require at < @layout.slots.size
  proved require not @is_asleep
  spec own = (old @layout).slots[at]
  claim if fails { @wire.survives_power_cut() }
  claim if succeeds { @wire.can_see(own.register) }
  claim if succeeds {
    last Bus.read(address, _) returned :done and address == own.register.address - own.offset
  }

  claim before Bus.read(_, _) { not old @is_asleep }
  claim before Bus.write(_, _) { not old @is_asleep }
  spec earlier = (old self).cells()[at]
  spec asked = with_effect(earlier.effects, own.bits.disturbed_by_read())
  claim @cells()[at].effects == asked or (fails and @cells()[at].effects == earlier.effects)
  claim every i in 0..@on_chip.size {
    (cell, was) = (@cells()[i], (old self).cells()[i])
    if @layout.has_part(at, i) {
      cell.word == was.word
        and cell.writes == was.writes
        and cell.sent == was.sent
        and (i == at or cell.effects == was.effects)
        and cell.answers
          == if succeeds { was.answers + [result[i - @layout.start_of(at)]] } else { was.answers }
    } else {
      cell == was
    }
  }

  claim @wire.model().locks == (old @wire).model().locks

  span = @layout.span(at)
  proof wire.burst_is_these_slots(@layout, span.start, span.end)
  prove every i in span.start..span.end {
    i == at or @layout.slots[i].bits.disturbed_by_read() == 0
  } by {
    bits.nothing_is_disturbed(@layout.slots[i].bits, 0, 0)
  }

  var words: Words = [0; 64]
  @wire.read(@layout.slots[span.start].register, edit words[..span.size()])
  words
}
