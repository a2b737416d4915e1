// Registers that have to be unlocked.
import ../bus { Bus }
import ../regcache { BankSelector, BusFailed, Cache, Chip, LockedGroup, Register }
import ../simulator { Simulator }
import ./meter

const key: u32 = 0x70
const selector: u32 = 0x7f
const before = Register { address: 0 }
const trim = Register { address: 1 }
const after = Register { address: 2 }
const limit = Register { address: 3 }
const erase = Register { address: 8, access: :trigger }
const voltage = Register { address: 9, bank: 1 }

const chip = Chip {
  registers: [before, trim, after, limit, erase, voltage],
  bank_selector: BankSelector { address: selector },
  locked_groups: [
    LockedGroup {
      key_address: key,
      keys: [0xca, 0x53],
      relock: 0xff,
      registers: [trim, limit, erase],
    },
    LockedGroup { key_address: 0x71, key_bank: 0, keys: [0x5a], registers: [voltage] },
  ],
}

with Bus = Simulator(chip)

test "a group is unlocked once for its changes and its command" {
  var cache = Cache(chip)
  cache.write(trim, 1)
  cache.write(limit, 2)
  cache.write(erase, 1)
  expect Bus.take_transfers() == [
    :write(key, [0xca]),
    :write(key, [0x53]),
    :write(1, [1]),
    :write(3, [2]),
    :write(8, [1]),
    :write(key, [0xff]),
  ]
}

test "a group isn't unlocked or bridged for the sake of its neighbors" {
  var cache = Cache(chip)
  cache.write(before, 1)
  cache.write(after, 2)
  cache.flush()
  expect Bus.take_transfers() == [:write(0, [1]), :write(2, [2])]
}

test "the keys can be in another bank than the group" {
  var cache = Cache(chip)
  cache.write(voltage, 3)
  cache.flush()
  expect Bus.take_transfers() == [
    :write(0x71, [0x5a]),
    :write(selector, [1]),
    :write(9, [3]),
    :write(selector, [0]),
    :write(0x71, [0]),
  ]
}

test "wherever a flush breaks off, the next one finishes it and locks up" {
  var cache = Cache(chip)
  cache.write(trim, 1)
  cache.write(voltage, 3)
  Bus.fail_after(each(0..=9))
  expect cache.flush() fails BusFailed {}

  // With the changes undone, locking up may be all that's left to do.
  is_undone = each(false, true)
  if is_undone {
    for register in [trim, voltage] { cache.write(register, 0) }
  }

  cache.flush()
  expect (Bus.peek(trim), Bus.peek(voltage)) == if is_undone { (0, 0) } else { (1, 3) }
  expect Bus.is_all_locked()
}

test "a command has run though its relock failed, and only the relock is sent again"
    with Bus = meter.simulated() {
  var cache = meter.new_cache()
  Bus.fail_after(3)
  expect cache.write(meter.go, 1) fails BusFailed {}
  expect Bus.take_transfers() == [:write(0x7f, [0x55]), :write(0x20, [1]), :write(0x7f, [0])]
  expect Bus.take_effects() == [:started(meter.go, 1)]
  cache.flush()
  expect Bus.take_transfers() == [:write(0x7f, [0])] and Bus.take_effects() == []
}

// Every lock with up to three keys, made from three values, that would be accepted by itself.
fn small_locks(register: Register) -> List<LockedGroup> {
  var groups = List<LockedGroup>()
  for relock in 0..3 {
    for size in 1..=3 {
      for choice in 0..1 << size {
        keys = List.filled_by(size, i => u32((relock + 1 + ((choice >> i) & 1)) % 3))
        groups.push(LockedGroup {
          key_address: key,
          keys,
          relock: u32(relock),
          registers: [register],
        })
      }
    }
  }

  groups
}

fn takes_writes(take simulator: Simulator, register: Register) -> Bool {
  with Bus = edit simulator { _ = Bus.write(register.address, [0xee]) }
  simulator.peek(register) == 0xee
}

// Uses only the group of `trim`, with two faults. A fault shows the locks as they were just then.
fn expect_only_trim_unlocked(two_groups: Chip, first_fault: Size, second_fault: Size) {
  var cache = Cache(two_groups), simulator = Simulator(two_groups)
  for value, fault in [first_fault, second_fault, 99] {
    simulator.fail_after(fault)
    with Bus = edit simulator {
      cache.write(trim, u32(value + 1))
      cache.flush() catch BusFailed(_) {}
    }

    simulator.fail_after(99)
    expect not takes_writes(simulator, limit)
  }

  expect simulator.is_all_locked() and simulator.peek(trim) == 3
}

test "if two locks may share a key register, then working one never opens the other" {
  set_time_limit(120s)
  var accepted = 0
  for used in small_locks(trim) {
    for other in small_locks(limit) {
      if (used.keys, used.relock) == (other.keys, other.relock) { continue }
      two_groups = Chip { registers: [trim, limit], locked_groups: [used, other] }
      _ = Cache(two_groups) catch :keys_clash(_) { continue }
      accepted += 1
      for faults in 0..36 {
        expect_only_trim_unlocked(two_groups, faults / 6, faults % 6)
      }
    }
  }

  expect accepted > 300
}

test "groups with the same keys and relock work as one lock" {
  locked_groups = [trim, limit].map(register => LockedGroup {
    key_address: key,
    keys: [1, 2],
    registers: [register],
  })

  twins = Chip { registers: [trim, limit], locked_groups }
  var cache = Cache(twins), simulator = Simulator(twins)
  with Bus = edit simulator {
    for register in [trim, limit] { cache.write(register, 1) }
    cache.flush()
  }

  expect simulator.peek(trim) == 1 and simulator.peek(limit) == 1 and simulator.is_all_locked()
}
