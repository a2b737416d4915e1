const low = Register { address: 0, default: 0x11 }
const high = Register { address: 1, default: 0x22 }

fn one_register(access: Access) -> (Register, Simulator) {
  register = Register { address: 0, default: 0b0011, access }
  (register, Simulator(Chip { width: 4, registers: [register] }))
}

// The register starts at 0b0011, so writing 0b0101 tries each pair of old and written bits.
fn after_write(access: Access) -> u32 {
  (register, start) = one_register(access)
  var chip = start
  with Bus = edit chip { expect Bus.write(0, [0b0101]) == :done }
  chip.peek(register)
}

test after_write {
  :setting        => 0b0101
  :live           => 0b0101
  :status         => 0b0011
  :clear_on_read  => 0b0011
  :clear_on_one   => 0b0010
  :clear_on_zero  => 0b0001
  :clear_on_write => 0b0000
  :trigger        => 0b0011
  :reset          => 0b0011
  :queue          => 0b0011
}

test "effects are recorded" {
  access = each(Access.all)
  (register, start) = one_register(access)
  var chip = start, values = [u32(0)]
  with Bus = edit chip {
    expect Bus.read(0, edit values) == :done
    expect Bus.write(0, [0b0101]) == :done
  }

  expected: List<Effect> = match access {
    :setting | :live | :status => []
    :clear_on_read | :clear_on_write => [:cleared(register, 0b0011)]
    :clear_on_one => [:cleared(register, 0b0001)]
    :clear_on_zero => [:cleared(register, 0b0010)]
    :trigger => [:started(register, 0b0101)]
    :reset => [:reset]
    :queue => [:taken(register), :added(register, 0b0101)]
  }

  expect values[0] == 0b0011
  expect chip.take_effects() == expected
  expect chip.take_transfers() == [:read(0, 1), :write(0, [0b0101])]
}

test "a fault cuts one burst short" {
  var chip = Simulator(Chip { registers: [low, high] })
  chip.fail_after(3)
  with Bus = edit chip {
    expect Bus.write(0, [1, 2]) == :done
    expect Bus.write(0, [3, 4]) == :failed
  }

  expect chip.peek(low) == 3 and chip.peek(high) == 2
  with Bus = edit chip { expect Bus.write(0, [5, 6]) == :done }
}

test "a locked register only takes a write between its keys and the relock" {
  group = LockedGroup { key_address: 9, keys: [1, 2], registers: [low] }
  var chip = Simulator(Chip { registers: [low, high], locked_groups: [group] })
  for (key, expected) in [(u32(2), u32(0x11)), (1, 0x11), (2, 2), (7, 7), (0, 7)] {
    with Bus = edit chip {
      expect Bus.write(9, [key]) == :done
      expect Bus.write(0, [key, key]) == :done
    }

    expect chip.peek(low) == expected and chip.peek(high) == key
  }

  expect chip.is_all_locked()
}
