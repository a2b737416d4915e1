// Restoring the settings after the chip has lost them.
import ../bus { Bus }
import ../regcache { BankSelector, BusFailed, Cache, Chip, Field, LockedGroup, Register }
import ../simulator { Simulator }

const gain = Register { address: 0, default: 4 }
const rate = Register { address: 1, default: 8 }
const control = Register { address: 2, default: 0x30 }
const mode = Field { register: control, shift: 0, width: 4 }
const woke = Field { register: control, shift: 4, access: :clear_on_one }
const browned_out = Field { register: control, shift: 5, access: :clear_on_zero }
const start = Field { register: control, shift: 6, access: :trigger }
const timer = Register { address: 3, default: 0xf0 }
const divider = Field { register: timer, shift: 0, width: 4 }
const count = Field { register: timer, shift: 4, width: 4, access: :live }
const clock_on = Register { address: 6, is_ordered: true }
const core_on = Register { address: 5, is_ordered: true }
const trim = Register { address: 8, bank: 1 }
const soft_reset = Register { address: 9, bank: 1, access: :reset }

const chip = Chip {
  registers: [clock_on, core_on, gain, rate, control, timer, trim, soft_reset],
  fields: [woke, browned_out, start, count],
  bank_selector: BankSelector { address: 0x7f },
  locked_groups: [LockedGroup { key_address: 0x70, keys: [0x5a], registers: [trim, soft_reset] }],
}

with Bus = Simulator(chip)

test "only what differs from the defaults is replayed, with no side effects" {
  var cache = Cache(chip)
  cache.write(gain, 5)
  cache.write(rate, 9)
  cache.set(mode, 3)
  cache.clear(woke)
  cache.set(start, 1)
  cache.set(count, 1)
  cache.sleep()
  Bus.cycle_power()
  cache.write(rate, 8)
  _ = Bus.take_transfers()
  _ = Bus.take_effects()

  cache.wake()
  expect Bus.take_transfers() == [:write(0, [5]), :write(2, [0x23])]
  expect Bus.take_effects() == [] and Bus.peek(control) == 0x33
}

test "banks and locks are worked again, and ordered registers go last" {
  var cache = Cache(chip)
  cache.write(core_on, 1)
  cache.write(clock_on, 1)
  cache.set(divider, 2)
  cache.write(trim, 7)
  cache.flush()
  cache.sleep()
  Bus.cycle_power()
  _ = Bus.take_transfers()

  cache.wake()
  expect Bus.take_transfers() == [
    :write(0x70, [0x5a]),
    :write(0x7f, [1]),
    :write(8, [7]),
    :write(0x70, [0]),
    :read(3, 1),
    :write(3, [0xf2]),
    :write(6, [1]),
    :write(5, [1]),
  ]
}

test "a sleeping chip is left alone" {
  var cache = Cache(chip)
  expect cache.wake() fails :not_asleep
  cache.sleep()
  cache.write(gain, 1)
  expect cache.read(gain) == 1
  expect cache.flush() fails :asleep
  expect cache.read(control) fails :asleep
  expect cache.read_many([gain, control]) fails :asleep
  expect cache.set(each(start, divider), 1) fails :asleep
  expect cache.write(core_on, 1) fails :asleep
  expect Bus.take_transfers() == []
}

test "a restore that fails can be tried again, even after more changes" {
  var cache = Cache(chip)
  cache.write(gain, 5)
  cache.write(trim, 7)
  cache.sleep()
  Bus.fail_after(each(0..=5))
  expect cache.wake() fails BusFailed {}
  cache.write(gain, 4)
  cache.wake()
  expect Bus.peek(gain) == 4 and Bus.peek(trim) == 7 and Bus.is_all_locked()
}

test "the power can be cut again after a restore that failed" {
  (low, high) = (Register { address: 0 }, Register { address: 5 })
  pair = Chip { registers: [low, high] }
  var cache = Cache(pair), simulator = Simulator(pair)
  simulator.fail_after(2)
  with Bus = edit simulator {
    cache.write(low, 1)
    cache.write(high, 2)
    cache.sleep()
    expect cache.wake() fails BusFailed {}
  }

  simulator.cycle_power()
  with Bus = edit simulator { cache.wake() }
  expect simulator.peek(low) == 1 and simulator.peek(high) == 2
}

test "wherever a restore breaks off, the next one starts again" {
  var cache = Cache(chip)
  cache.write(clock_on, 1)
  cache.write(gain, 5)
  cache.write(trim, 7)
  cache.sleep()
  Bus.cycle_power()
  Bus.fail_after(each(0..=6))
  if each(false, true) {
    expect cache.wake() fails BusFailed {}
  } else {
    expect cache.rewrite_all() fails BusFailed {}
  }

  if each(false, true) { Bus.cycle_power() }
  cache.wake()
  expect [clock_on, gain, trim].map(register => Bus.peek(register)) == [1, 5, 7]
  expect Bus.is_all_locked()
}

test "a new driver takes over a chip in any state" {
  expect Bus.write(0, [1, 2]) == :done
  expect Bus.write(0x70, [0x5a]) == :done
  expect Bus.write(0x7f, [1]) == :done
  expect Bus.write(8, [3]) == :done

  var cache = Cache(chip)
  cache.write(gain, 5)
  cache.rewrite_all()
  expect [gain, rate, trim].map(register => Bus.peek(register)) == [5, 8, 0]
  expect Bus.is_all_locked() and Bus.take_effects() == []
}
