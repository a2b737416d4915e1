// Writing a register again while a failed write to it is still to be taken back.
import ../bus { Bus }
import ../regcache { BusFailed, Cache, Chip, Field, Register }
import ../simulator { Simulator }
import ./supply { chip, control, enable, latch, level, with_lock }

with Bus = Simulator(chip)

test "a retry replaces the taking back, and follows the other changes" {
  var cache = Cache(chip)
  Bus.fail_after(1)
  expect cache.write(enable, 1) fails BusFailed {}
  cache.write(level, 9)
  cache.write(enable, 1)
  expect Bus.take_transfers() == [:write(2, [1]), :write(1, [9]), :write(2, [1])]
  cache.flush()
  expect Bus.take_transfers() == []
}

test "after a retry that fails, another call still takes the write back" {
  var cache = Cache(chip)
  for _ in 0..2 {
    Bus.fail_after(1)
    expect cache.write(enable, 1) fails BusFailed {}
    expect Bus.take_transfers() == [:write(2, [1])]
  }

  expect cache.read(enable) == 0 and Bus.take_transfers() == []
  cache.write(latch, 1)
  expect Bus.take_transfers() == [:write(2, [0]), :write(3, [1])]
}

test "wherever a retry fails, and whatever its value, the taking back is still owed" {
  locked = with_lock(chip, [enable])
  var cache = Cache(locked)
  with Bus = Simulator(locked) {
    Bus.fail_after(2)
    expect cache.write(enable, 1) fails BusFailed {}
    cache.write(level, 9)

    // The retry relocks, and sends level, the key, enable and the relock.
    Bus.fail_after(each(0..=5))
    expect cache.write(enable, each(0, 1)) fails BusFailed {}
    _ = Bus.take_transfers()
    cache.flush()
    expect Bus.take_transfers().last_items(2) == [:write(2, [0]), :write(0x70, [0])]
  }
}

test "a change that replaces the taking back has nothing of the failed write" {
  var cache = Cache(chip)
  Bus.fail_after(1)
  expect cache.write(enable, 0x03) fails BusFailed {}
  cache.set(Field { register: enable, shift: 4 }, 1)
  expect Bus.take_transfers() == [:write(2, [0x03]), :write(2, [0x10])]
}

test "the repair after a failed reset or rewrite_all keeps its order, even in a retry" {
  var cache = Cache(chip)
  Bus.fail_after(1)
  expect cache.write(enable, 1) fails BusFailed {}
  if each(false, true) {
    Bus.fail_after(0)
    expect cache.rewrite_all() fails BusFailed {}
  } else {
    Bus.fail_after(1)
    expect cache.write(control, 0x80) fails BusFailed {}
  }

  _ = Bus.take_transfers()
  cache.write(enable, 1)
  expect Bus.take_transfers()
    == [:write(0, [0x40, 0]), :write(2, [0]), :write(3, [0]), :write(2, [1])]
}

test "once a repair is over, a retry replaces the taking back again" {
  var cache = Cache(chip)
  Bus.fail_after(0)
  expect cache.rewrite_all() fails BusFailed {}

  // The four registers are repaired, and then the write itself arrives and fails.
  Bus.fail_after(5)
  expect cache.write(enable, 1) fails BusFailed {}
  expect Bus.take_transfers().last() == :write(2, [1])
  cache.write(enable, 1)
  expect Bus.take_transfers() == [:write(2, [1])]
}

test "a register that isn't ordered is taken back before a retry" {
  timer = Register { address: 0 }
  count = Field { register: timer, shift: 4, width: 4, access: :live }
  ticking = Chip { registers: [timer], fields: [count] }
  var cache = Cache(ticking)
  with Bus = Simulator(ticking) {
    Bus.fail_after(1)
    expect cache.write(timer, 1) fails BusFailed {}
    cache.write(timer, 1)
    expect Bus.take_transfers() == [:write(0, [1]), :read(0, 1), :write(0, [0]), :write(0, [1])]
  }
}
