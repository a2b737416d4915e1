// Retries, soft resets and reads that fail partway.
import ../bus { Bus }
import ../regcache { BusFailed, Cache, Chip, Field, LockedGroup, ReadFailed, Register }
import ../simulator { Simulator }

const control = Register { address: 0x00, default: 0x40 }
const soft_reset = Field { register: control, shift: 7, access: :reset }
const level = Register { address: 0x01 }
const enable = Register { address: 0x02, is_ordered: true }
const latch = Register { address: 0x03, is_ordered: true }
const events = Register { address: 0x04, access: :clear_on_read }
const heat = Register { address: 0x06, access: :status }
const volts = Register { address: 0x07, access: :status }
const fifo = Register { address: 0x09, access: :queue }

const chip = Chip {
  registers: [control, level, enable, latch, events, heat, volts, fifo],
  fields: [soft_reset],
}

with Bus = Simulator(chip)

test "a retry replaces the taking back, and follows the other changes" {
  var cache = Cache(chip)
  Bus.fail_after(1)
  expect cache.write(enable, 1) fails BusFailed {}
  cache.write(level, 9)
  cache.write(enable, 1)
  expect Bus.take_transfers() == [:write(2, [1]), :write(1, [9]), :write(2, [1])]
  cache.flush()
  expect Bus.take_transfers() == []
}

test "after a retry that fails, another call still takes the write back" {
  var cache = Cache(chip)
  for _ in 0..2 {
    Bus.fail_after(1)
    expect cache.write(enable, 1) fails BusFailed {}
    expect Bus.take_transfers() == [:write(2, [1])]
  }

  expect cache.read(enable) == 0 and Bus.take_transfers() == []
  cache.write(latch, 1)
  expect Bus.take_transfers() == [:write(2, [0]), :write(3, [1])]
}

test "wherever a retry fails, and whatever its value, the taking back is still owed" {
  lock = LockedGroup { key_address: 0x70, keys: [0x5a], registers: [enable] }
  locked = Chip { ..chip, locked_groups: [lock] }
  var cache = Cache(locked)
  with Bus = Simulator(locked) {
    Bus.fail_after(2)
    expect cache.write(enable, 1) fails BusFailed {}
    cache.write(level, 9)

    // The retry relocks, and sends level, the key, enable and the relock.
    Bus.fail_after(each(0..=5))
    expect cache.write(enable, each(0, 1)) fails BusFailed {}
    _ = Bus.take_transfers()
    cache.flush()
    expect Bus.take_transfers().last_items(2) == [:write(2, [0]), :write(0x70, [0])]
  }
}

test "a change that replaces the taking back has nothing of the failed write" {
  var cache = Cache(chip)
  Bus.fail_after(1)
  expect cache.write(enable, 0x03) fails BusFailed {}
  cache.set(Field { register: enable, shift: 4 }, 1)
  expect Bus.take_transfers() == [:write(2, [0x03]), :write(2, [0x10])]
}

test "the repair after a failed reset or rewrite_all keeps its order, even in a retry" {
  var cache = Cache(chip)
  Bus.fail_after(1)
  expect cache.write(enable, 1) fails BusFailed {}
  if each(false, true) {
    Bus.fail_after(0)
    expect cache.rewrite_all() fails BusFailed {}
  } else {
    Bus.fail_after(1)
    expect cache.write(control, 0x80) fails BusFailed {}
  }

  _ = Bus.take_transfers()
  cache.write(enable, 1)
  expect Bus.take_transfers()
    == [:write(0, [0x40, 0]), :write(2, [0]), :write(3, [0]), :write(2, [1])]
}

test "once a repair is over, a retry replaces the taking back again" {
  var cache = Cache(chip)
  Bus.fail_after(0)
  expect cache.rewrite_all() fails BusFailed {}

  // The four registers are repaired, and then the write itself arrives and fails.
  Bus.fail_after(5)
  expect cache.write(enable, 1) fails BusFailed {}
  expect Bus.take_transfers().last() == :write(2, [1])
  cache.write(enable, 1)
  expect Bus.take_transfers() == [:write(2, [1])]
}

test "a register that isn't ordered is taken back before a retry" {
  timer = Register { address: 0 }
  count = Field { register: timer, shift: 4, width: 4, access: :live }
  ticking = Chip { registers: [timer], fields: [count] }
  var cache = Cache(ticking)
  with Bus = Simulator(ticking) {
    Bus.fail_after(1)
    expect cache.write(timer, 1) fails BusFailed {}
    cache.write(timer, 1)
    expect Bus.take_transfers() == [:write(0, [1]), :read(0, 1), :write(0, [0]), :write(0, [1])]
  }
}

test "the word that resets the chip isn't a setting" {
  var cache = Cache(chip)
  cache.write(level, 5)
  cache.write(control, 0x80)
  expect cache.is_asleep and Bus.take_transfers() == [:write(1, [5]), :write(0, [0x80])]
  cache.wake()
  expect Bus.take_transfers() == [:write(1, [5])]
  expect cache.read(control) == 0x40
}

test "a wake brings back the settings from before a reset, even in its own register" {
  var cache = Cache(chip)
  cache.write(control, 0x03)
  cache.flush()
  cache.write(control, 0x85)
  expect Bus.take_transfers() == [:write(0, [0x03]), :write(0, [0x85])]
  cache.wake()
  expect Bus.take_transfers() == [:write(0, [0x03])]
}

test "a reset doesn't switch the output back on first" {
  var cache = Cache(chip)
  cache.write(level, 5)
  cache.write(enable, 1)
  Bus.fail_after(1)
  (failed, word) = each((control, u32(0x80)), (enable, u32(0)))
  expect cache.write(failed, word) fails BusFailed {}
  expect Bus.peek(enable) == 0
  _ = Bus.take_transfers()

  if each(false, true) { cache.write(control, 0xc0) } else { cache.set(soft_reset, 1) }
  if failed == control {
    expect Bus.take_transfers() == [:write(0, [0x40, 5]), :write(0, [0xc0])]
  }

  if failed == enable { expect Bus.take_transfers() == [:write(0, [0xc0])] }
  cache.wake()
  expect Bus.take_transfers() == [:write(1, [5]), :write(2, [1])]
}

test "a reset that fails before it's sent still owes the ordered registers" {
  lock = LockedGroup { key_address: 0x70, keys: [0x5a], registers: [control] }
  locked = Chip { ..chip, locked_groups: [lock] }
  var cache = Cache(locked)
  with Bus = Simulator(locked) {
    cache.write(enable, 1)
    Bus.fail_after(1)
    expect cache.write(enable, 0) fails BusFailed {}
    cache.write(level, 5)
    _ = Bus.take_transfers()

    Bus.fail_after(2)
    expect cache.set(soft_reset, 1) fails BusFailed {}
    expect Bus.take_transfers() == [:write(1, [5]), :write(0x70, [0x5a])]
    cache.flush()
    expect Bus.take_transfers() == [:write(0x70, [0]), :write(2, [1])]
  }
}

test "a reset that fails before it's sent leaves the repair its order" {
  restart = Register { address: 0x10, access: :reset }
  lock = LockedGroup { key_address: 0x70, keys: [0x5a], registers: [restart] }
  locked = Chip { registers: [level, enable, latch, restart], locked_groups: [lock] }
  var cache = Cache(locked)
  with Bus = Simulator(locked) {
    Bus.fail_after(0)
    expect cache.rewrite_all() fails BusFailed {}

    // The reset relocks and repairs level, and then its key fails.
    Bus.fail_after(3)
    expect cache.write(restart, 1) fails BusFailed {}
    expect Bus.take_transfers().last_items(2) == [:write(1, [0]), :write(0x70, [0x5a])]
    cache.write(enable, 1)
    expect Bus.take_transfers()
      == [:write(0x70, [0]), :write(2, [0]), :write(3, [0]), :write(2, [1])]
  }
}

test "a reset in an ordered register doesn't repair that register first" {
  power = Register { address: 0, is_ordered: true }
  restart = Field { register: power, shift: 7, access: :reset }
  switched = Chip { registers: [power], fields: [restart] }
  var cache = Cache(switched)
  with Bus = Simulator(switched) {
    cache.write(power, 1)
    Bus.fail_after(1)
    expect cache.write(power, 0x80) fails BusFailed {}
    cache.write(power, 0x80)
    cache.wake()
    expect Bus.take_transfers()
      == [:write(0, [1]), :write(0, [0x80]), :write(0, [0x80]), :write(0, [1])]
  }
}

fn whole(register: Register) -> Field { Field { register, shift: 0, width: 8 } }

test "a read that fails hands over the events that it had cleared, and no half of a burst" {
  var cache = Cache(chip)
  Bus.poke(whole(events), 0x11)
  Bus.poke(whole(heat), 25)
  Bus.fail_after(2)
  expect cache.read_many([events, level, heat, volts]) fails ReadFailed { values: [0x11, 0] }
  expect Bus.take_transfers() == [:read(4, 1), :read(6, 2)]
}

// The simulator's queues hold just one item. This one fails the transfer that takes its last.
type Queue { items: List<u32> }

Queue is Bus {
  fn read(edit self, _address: u32, edit values: [u32]) -> Bus.read {
    values[0] = @items.remove(0)
    if @items.is_empty() { :failed } else { :done }
  }

  fn write(self, _address: u32, _values: [u32]) -> Bus.write { panic("nothing was to be written") }
}

test "a read that fails hands over the items that it had taken from a queue" {
  var cache = Cache(chip)
  with Bus = Queue { items: [10, 20, 30] } {
    expect cache.read_many([fifo, fifo, fifo]) fails ReadFailed { values: [10, 20] }
  }
}

test "a read whose flush fails hands over what the cache answers first" {
  var cache = Cache(chip)
  Bus.poke(whole(events), 0x11)
  cache.write(level, 9)
  Bus.fail_after(each(0, 1))
  expect cache.read_many([level, events]) fails ReadFailed { values: [9] }
  expect cache.read_many([level, events]) == [9, 0x11]
}

test "a read whose first transfer fails may hand over nothing" {
  var cache = Cache(chip)
  if each(false, true) { cache.write(level, 9) }
  Bus.fail_after(each(0, 1))
  expect cache.read_many([events, level]) fails ReadFailed { values: [] }
}
