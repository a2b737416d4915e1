// Reads and writes that go ahead of whatever is held back or owed.
import ../bus { Bus }
import ../regcache { BankSelector, BusFailed, Cache, Chip, Field, LockedGroup, Register, Wide }
import ../simulator { Simulator }
import ./meter

const mode = Register { address: 0x00, default: 0x04 }
const gain = Register { address: 0x03 }
const flags = Register { address: 0x05, access: :status }
const enable = Register { address: 0x10, is_ordered: true }
const trim = Register { address: 0x20 }
const offset = Register { address: 0x40, bank: 1 }

const chip = Chip {
  registers: [mode, gain, flags, enable, trim, offset],
  bank_selector: BankSelector { address: 0x7e },
  locked_groups: [LockedGroup { key_address: 0x7f, keys: [0x55], registers: [trim] }],
}

with Bus = Simulator(chip)

// A chip that doesn't acknowledge writes to one register while its output is on.
type Stubborn { simulator: Simulator, refused: Register }

Stubborn is Bus {
  fn read(edit self, address: u32, edit values: [u32]) -> Bus.read {
    with Bus = edit @simulator {
      if Bus.read(address, edit values) is :done { :done } else { :failed }
    }
  }

  fn write(edit self, address: u32, values: [u32]) -> Bus.write {
    if address == @refused.address and @simulator.peek(enable) == 1 { return :failed }
    with Bus = edit @simulator {
      if Bus.write(address, values) is :done { :done } else { :failed }
    }
  }
}

test "a direct read doesn't switch the output back on" {
  var cache = Cache(chip)
  cache.write(enable, 1)
  Bus.fail_after(1)
  expect cache.write(enable, 0) fails BusFailed {}
  _ = Bus.take_transfers()

  expect cache.read_direct(flags) == 0 and Bus.take_transfers() == [:read(0x05, 1)]
  expect cache.read_direct(enable) == 0 and Bus.take_transfers() == [:read(0x10, 1)]
  expect cache.read(enable) == 1 and Bus.take_transfers() == []
  cache.flush()
  expect Bus.take_transfers() == [:write(0x10, [1])]
}

test "a direct read leaves its own register's change held back" {
  var cache = Cache(chip)
  cache.write(mode, 7)
  expect cache.read_direct(mode) == 0x04 and cache.read(mode) == 7
  cache.drop_changes()
  cache.flush()
  expect cache.read(mode) == 0x04 and Bus.take_transfers() == [:read(0x00, 1)]
}

test "each direct read clears the events, and leaves a change for the flush"
    with Bus = meter.simulated(raised: 0x11) {
  var cache = meter.new_cache()
  cache.write(meter.gain, 9)
  expect cache.read_direct(meter.events) == 0x11 and Bus.take_transfers() == [:read(0x04, 1)]
  expect cache.read_direct(meter.events) == 0 and Bus.take_transfers() == [:read(0x04, 1)]
  cache.flush()
  expect Bus.take_transfers() == [:write(0x03, [9])]
}

test "a direct read locks a group that was left open, and doesn't write it" {
  var cache = Cache(chip)
  var stubborn = Stubborn { simulator: Simulator(chip), refused: trim }
  with Bus = edit stubborn {
    cache.write(enable, 1)
    cache.write(trim, 3)
    expect cache.flush() fails BusFailed {}
  }

  expect stubborn.simulator.take_transfers() == [:write(0x10, [1]), :write(0x7f, [0x55])]

  var simulator = stubborn.simulator
  with Bus = edit simulator { expect cache.read_direct(flags) == 0 }
  expect simulator.take_transfers() == [:write(0x7f, [0]), :read(0x05, 1)]
  expect simulator.is_all_locked()
  with Bus = edit simulator { cache.flush() }
  expect simulator.peek(trim) == 3 and simulator.is_all_locked()
}

test "a direct read whose relock fails loses no event" with Bus = meter.simulated(raised: 0x11) {
  var cache = meter.new_cache()
  Bus.fail_after(3)
  expect cache.write(meter.go, 1) fails BusFailed {}
  _ = Bus.take_transfers()

  Bus.fail_after(each(0, 1))
  expect cache.read_direct(meter.events) fails BusFailed {}
  expect Bus.take_transfers() == [:write(0x7f, [0])]
  expect cache.read_direct(meter.events) == 0x11
  expect Bus.take_transfers() == [:write(0x7f, [0]), :read(0x04, 1)]
}

test "a direct read shows a brownout, which rewriting everything puts right" {
  var cache = Cache(chip)
  cache.write(offset, 1)
  cache.flush()
  Bus.cycle_power()
  _ = Bus.take_transfers()

  expect cache.read_direct(offset) == 0
  expect Bus.take_transfers() == [:write(0x7e, [1]), :read(0x40, 1)]
  expect cache.read(offset) == 1
  cache.rewrite_all()
  expect cache.read_direct(offset) == 1
}

test "a direct read outside the banks leaves the bank selected" {
  var cache = Cache(chip)
  _ = cache.read_direct(offset)
  _ = cache.read_direct(gain)
  cache.write(offset, 1)
  cache.flush()
  expect Bus.take_transfers()
    == [:write(0x7e, [1]), :read(0x40, 1), :read(0x03, 1), :write(0x40, [1])]
}

test "a direct write switches the output off, past a write that the chip keeps refusing" {
  var cache = Cache(chip)
  var stubborn = Stubborn { simulator: Simulator(chip), refused: gain }
  with Bus = edit stubborn {
    cache.write(enable, 1)
    cache.write(gain, 9)
    expect cache.flush() fails BusFailed {}
    cache.drop_changes()
    cache.write_direct(enable, 0)
  }

  expect stubborn.simulator.take_transfers() == [:write(0x10, [1]), :write(0x10, [0])]
  with Bus = edit stubborn { cache.flush() }
  expect stubborn.simulator.take_transfers() == [:write(0x03, [0])]
}

test "a direct write replaces its register's change, and a drop doesn't undo it" {
  var cache = Cache(chip)
  cache.write(mode, 7)
  cache.write(gain, 9)
  value = each(u32(5), 0, 9)
  cache.write_direct(gain, value)
  expect Bus.take_transfers() == [:write(0x03, [value])]
  cache.drop_changes()
  expect cache.read(mode) == 0x04 and cache.read(gain) == value
  cache.flush()
  expect Bus.take_transfers() == []
}

test "a direct write that fails is taken back, and its register's change is still held back" {
  var cache = Cache(chip)
  cache.write(gain, 9)
  Bus.fail_after(1)
  expect cache.write_direct(gain, 5) fails BusFailed {}
  expect Bus.take_transfers() == [:write(0x03, [5])] and cache.read(gain) == 9
  cache.drop_changes()
  cache.flush()
  expect Bus.take_transfers() == [:write(0x03, [0])]
}

test "a direct write replaces nothing if only its relock fails" {
  var cache = Cache(chip)
  cache.write(trim, 3)
  Bus.fail_after(3)
  expect cache.write_direct(trim, each(3, 5)) fails BusFailed {}
  expect Bus.take_transfers().last() == :write(0x7f, [0]) and cache.read(trim) == 3
  is_dropped = each(false, true)
  if is_dropped { cache.drop_changes() }
  cache.flush()
  expect Bus.peek(trim) == if is_dropped { 0 } else { 3 }
}

test "after a brownout, only a direct write sends a lost setting again"
    with Bus = meter.simulated() {
  var cache = meter.new_cache()
  cache.write(meter.gain, 9)
  cache.flush()
  Bus.cycle_power()
  expect cache.read_direct(meter.gain) == 0
  _ = Bus.take_transfers()

  cache.write(meter.gain, 9)
  cache.flush()
  expect Bus.take_transfers() == []
  cache.write_direct(meter.gain, 9)
  expect Bus.take_transfers() == [:write(0x03, [9])]
}

test "after a brownout, a direct write and its keys still land in their banks" {
  lock = LockedGroup { key_address: 0x7f, key_bank: 1, keys: [0x55], registers: [trim] }
  banked = Chip { ..chip, locked_groups: [lock] }
  var cache = Cache(banked)
  with Bus = Simulator(banked) {
    cache.write(offset, 1)
    cache.flush()
    Bus.cycle_power()
    register = each(offset, trim)
    cache.write_direct(register, 1)
    expect Bus.peek(register) == 1 and Bus.is_all_locked()
  }
}

test "a direct write is refused if an ordinary one would be" {
  var cache = Cache(chip)
  expect cache.write_direct(gain, 0x100) fails :too_wide(0x100)
  expect cache.write_direct(flags, 1) fails :read_only(flags)
  expect Bus.take_transfers() == []
}

const limit = Wide {
  registers: [Register { address: 0x01 }, Register { address: 0x02 }],
  order: :most_significant_first,
}

fn cache_with_limit() -> Cache {
  Cache.with_wide_values(Chip { ..chip, registers: chip.registers + limit.registers }, [limit])
}

test "a direct call is refused for a stranger, for part of a wide value, and while asleep" {
  var cache = cache_with_limit()
  other = each(Register { address: 0x06 }, limit.registers[0], limit.registers[1])
  expect cache.read_direct(other) fails :not_described(other)
  expect cache.write_direct(other, 1) fails :not_described(other)
  cache.sleep()
  expect cache.read_direct(gain) fails :asleep
  expect cache.write_direct(gain, 1) fails :asleep
  expect Bus.take_transfers() == []
}
