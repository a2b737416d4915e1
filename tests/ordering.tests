// Registers for which the order of writes matters.
import ../bus { Bus }
import ../regcache { BankSelector, BusFailed, Cache, Chip, Register }
import ../simulator { Simulator }

const clock = Register { address: 0 }
const enable = Register { address: 1, is_ordered: true }
const mode = Register { address: 2 }
const latch = Register { address: 3, bank: 1, is_ordered: true }
const soft_reset = Register { address: 4, bank: 1, access: :reset }

const chip = Chip {
  registers: [clock, enable, mode, latch, soft_reset],
  bank_selector: BankSelector { address: 0x7f },
}

with Bus = Simulator(chip)

test "an ordered write goes after the changes before it, and is never merged or bridged" {
  var cache = Cache(chip)
  cache.write(mode, 1)
  cache.write(clock, 2)
  cache.write(enable, 1)
  cache.write(enable, 1)
  cache.write(mode, 3)
  expect cache.read(enable) == 1
  cache.flush()
  expect Bus.take_transfers()
    == [:write(0, [2]), :write(2, [1]), :write(1, [1]), :write(1, [1]), :write(2, [3])]
}

test "an ordered write that fails is taken back" {
  var cache = Cache(chip)
  Bus.fail_after(each(0, 1))
  expect cache.write(enable, 1) fails BusFailed {}
  expect cache.read(enable) == 0
  cache.flush()
  expect Bus.peek(enable) == 0
}

test "a write that failed before it was sent isn't taken back" {
  var cache = Cache(chip)
  Bus.fail_after(each(0, 1))
  expect cache.write(each(latch, soft_reset), 1) fails BusFailed {}
  cache.flush()
  expect Bus.take_transfers() == [:write(0x7f, [1])]
}
