// Registers that share addresses.
import ../bus { Bus }
import ../regcache { BankSelector, BusFailed, Cache, Chip, Register }
import ../simulator { Simulator }

const selector: u32 = 0x7f
const common = Register { address: 0 }
const left = Register { address: 1, bank: 0 }
const right = Register { address: 1, bank: 1 }
const right_trim = Register { address: 5, bank: 1 }
const level = Register { address: 6, bank: 2, default: 9, access: :status }

const chip = Chip {
  registers: [common, left, right, right_trim, level],
  bank_selector: BankSelector { address: selector },
}

with Bus = Simulator(chip)

test "a flush selects each bank once, however the writes were mixed" {
  var cache = Cache(chip)
  cache.write(right, 1)
  cache.write(left, 2)
  cache.write(right_trim, 3)
  cache.flush()
  expect Bus.take_transfers()
    == [:write(1, [2]), :write(selector, [1]), :write(1, [1]), :write(5, [3])]
}

test "a flush starts with what it can reach from the selected bank" {
  var cache = Cache(chip)
  cache.write(right, 1)
  cache.flush()
  _ = Bus.take_transfers()

  for register in [left, right, common] { cache.write(register, 2) }
  cache.flush()
  expect Bus.take_transfers()
    == [:write(0, [2]), :write(1, [2]), :write(selector, [0]), :write(1, [2])]
}

test "a read selects its bank only if it has to" {
  var cache = Cache(chip)
  expect cache.read(level) == 9
  expect cache.read_many([right_trim, level]) == [0, 9]
  expect Bus.take_transfers() == [:write(selector, [2]), :read(6, 1), :read(6, 1)]
}

test "a selection that fails isn't trusted either way" {
  var cache = Cache(chip)
  Bus.fail_after(each(0, 1))
  expect cache.read(level) fails BusFailed {}
  cache.write(left, 1)
  cache.write(right, 2)
  cache.flush()
  expect Bus.peek(left) == 1 and Bus.peek(right) == 2
}

test "the highest address, bank and value work, and a burst stops at the end of its bank" {
  top = u32.max_value()
  registers = [
    Register { address: top, bank: 0xfffe },
    Register { address: 0, bank: 0xffff },
    Register { address: top, bank: 0xffff },
  ]

  wide = Chip { width: 32, registers, bank_selector: BankSelector { address: selector } }
  var cache = Cache(wide), simulator = Simulator(wide)
  with Bus = edit simulator {
    for register in registers { cache.write(register, top) }
    cache.flush()
  }

  expect registers.all(register => simulator.peek(register) == top)
}

test "a wake writes no default just because an earlier one couldn't select its bank" {
  var cache = Cache(chip)
  cache.write(right, 1)
  cache.sleep()
  Bus.fail_after(each(0, 1))
  expect cache.wake() fails BusFailed {}
  expect Bus.take_transfers() == [:write(selector, [1])]

  cache.write(right, 0)
  cache.wake()
  expect Bus.take_transfers() == []
}
