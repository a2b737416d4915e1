// Writes that reset the chip, and the repair after one that fails.
import ../bus { Bus }
import ../regcache { BankSelector, BusFailed, Cache, Chip, Field, Register }
import ../simulator { Simulator, Transfer }
import ./meter
import ./supply { chip, control, enable, latch, level, restart, soft_reset, with_lock }

const trim = Register { address: 0x28, bank: 1 }
const shutdown = Register { address: 0x29, bank: 1, access: :reset }

// The same chip, with two more registers behind a bank and a lock.
const guarded = with_lock(
  Chip {
    ..chip,
    registers: chip.registers + [trim, shutdown],
    bank_selector: BankSelector { address: 0x7f },
  },
  [trim, shutdown],
)

with Bus = Simulator(chip)

test "the word that resets the chip isn't a setting" {
  var cache = Cache(chip)
  cache.write(level, 5)
  cache.write(control, 0x80)
  expect cache.is_asleep and Bus.take_transfers() == [:write(1, [5]), :write(0, [0x80])]
  cache.wake()
  expect Bus.take_transfers() == [:write(1, [5])]
  expect cache.read(control) == 0x40
}

test "a wake brings back the settings from before a reset, even in its own register" {
  var cache = Cache(chip)
  cache.write(control, 0x03)
  cache.flush()
  cache.write(control, 0x85)
  expect Bus.take_transfers() == [:write(0, [0x03]), :write(0, [0x85])]
  cache.wake()
  expect Bus.take_transfers() == [:write(0, [0x03])]
}

test "a direct reset changes no setting, and the changes stay held back through its sleep" {
  var cache = Cache(chip)
  cache.write(control, 7)
  cache.write(level, 9)
  cache.write_direct(control, 0x81)
  expect cache.is_asleep and Bus.take_transfers() == [:write(0, [0x81])]
  is_dropped = each(false, true)
  if is_dropped { cache.drop_changes() }
  cache.wake()
  expect (Bus.peek(control), Bus.peek(level)) == if is_dropped { (0x40, 0) } else { (7, 9) }
}

test "a reset puts the cache to sleep, and nothing follows it" with Bus = Simulator(guarded) {
  var cache = Cache(guarded)
  cache.write(trim, 7)
  cache.write(shutdown, 1)
  expect cache.is_asleep and Bus.peek(trim) == 0
  expect Bus.take_transfers().last() == :write(0x29, [1])
  cache.wake()
  expect Bus.peek(trim) == 7 and Bus.take_effects() == [:reset]
}

test "the settings come back whether or not a failed reset arrived" with Bus = Simulator(guarded) {
  var cache = Cache(guarded)
  cache.write(level, 5)
  cache.write(trim, 7)
  cache.flush()
  Bus.fail_after(each(0..=2))
  expect cache.write(shutdown, 1) fails BusFailed {}
  cache.flush()
  expect Bus.peek(level) == 5 and Bus.peek(trim) == 7 and Bus.is_all_locked()
}

type Way = by_word | by_field | by_own_register | direct

// Resets the chip, and returns the transfer that should carry the reset.
fn reset(edit cache: Cache, way: Way) -> Transfer {
  match way {
    :by_word => cache.write(control, 0xc0)
    :by_field => cache.set(soft_reset, 1)
    :by_own_register => cache.write(restart, 1)
    :direct => cache.write_direct(restart, 1)
  }

  if way is :by_word | :by_field { :write(0, [0xc0]) } else { :write(0x10, [1]) }
}

test "a reset leaves the output to the wake, whichever call failed before it" {
  described = each(chip, guarded)
  var cache = Cache(described)
  with Bus = Simulator(described) {
    cache.write(level, 5)
    cache.write(enable, 1)
    Bus.fail_after(1)
    (failed, word) = each((control, u32(0x80)), (restart, u32(1)), (enable, u32(0)))
    expect cache.write(failed, word) fails BusFailed {}
    expect Bus.peek(enable) == 0
    _ = Bus.take_transfers()

    way = each(Way.all)
    own = reset(edit cache, way)
    is_repaired = failed != enable and way is not :direct

    // This leaves out what `guarded` adds to a repair.
    sent = Bus.take_transfers().filter(transfer => transfer is not :write(0x28 | 0x70 | 0x7f, _))
    expect sent
      == if is_repaired { [Transfer.write(0, [0x40, 5]), own].list() } else { [own].list() }
    cache.wake()
    expect Bus.take_transfers() == [:write(1, [5]), :write(2, [1])]
  }
}

test "a reset that fails before it's sent still owes the ordered registers" {
  locked = with_lock(chip, [control])
  var cache = Cache(locked)
  with Bus = Simulator(locked) {
    cache.write(enable, 1)
    Bus.fail_after(1)
    expect cache.write(enable, 0) fails BusFailed {}
    cache.write(level, 5)
    _ = Bus.take_transfers()

    Bus.fail_after(2)
    expect cache.set(soft_reset, 1) fails BusFailed {}
    expect Bus.take_transfers() == [:write(1, [5]), :write(0x70, [0x5a])]
    cache.flush()
    expect Bus.take_transfers() == [:write(0x70, [0]), :write(2, [1])]
  }
}

test "a reset that fails before it's sent leaves the repair its order" {
  locked = with_lock(Chip { registers: [level, enable, latch, restart] }, [restart])
  var cache = Cache(locked)
  with Bus = Simulator(locked) {
    Bus.fail_after(0)
    expect cache.rewrite_all() fails BusFailed {}

    // The reset relocks and repairs level, and then its key fails.
    Bus.fail_after(3)
    expect cache.write(restart, 1) fails BusFailed {}
    expect Bus.take_transfers().last_items(2) == [:write(1, [0]), :write(0x70, [0x5a])]
    cache.write(enable, 1)
    expect Bus.take_transfers()
      == [:write(0x70, [0]), :write(2, [0]), :write(3, [0]), :write(2, [1])]
  }
}

test "a reset in an ordered register doesn't repair that register first" {
  power = Register { address: 0, is_ordered: true }
  switched = Chip { registers: [power], fields: [Field { ..soft_reset, register: power }] }
  var cache = Cache(switched)
  with Bus = Simulator(switched) {
    cache.write(power, 1)
    Bus.fail_after(1)
    expect cache.write(power, 0x80) fails BusFailed {}
    cache.write(power, 0x80)
    cache.wake()
    expect Bus.take_transfers()
      == [:write(0, [1]), :write(0, [0x80]), :write(0, [0x80]), :write(0, [1])]
  }
}

test "a direct write replaces its register's repair, and the rest is still owed"
    with Bus = Simulator(guarded) {
  var cache = Cache(guarded)
  cache.write(level, 5)
  cache.write(enable, 1)
  Bus.fail_after(1)
  expect cache.write(restart, 1) fails BusFailed {}
  _ = Bus.take_transfers()

  cache.write_direct(enable, 0)
  expect Bus.take_transfers() == [:write(0x70, [0]), :write(2, [0])]
  cache.flush()
  expect Bus.peek(level) == 5 and Bus.take_transfers().all(transfer => transfer is not :write(2, _))
}

test "after a direct write fails in a repair, only a direct retry skips the old value"
    with Bus = meter.simulated() {
  var cache = meter.new_cache()
  cache.write(meter.enable, 1)
  Bus.fail_after(1)
  expect cache.write(meter.restart, 1) fails BusFailed {}
  _ = Bus.take_transfers()
  Bus.fail_after(2)
  expect cache.write_direct(meter.enable, 0) fails BusFailed {}
  expect Bus.take_transfers() == [:write(0x7f, [0]), :write(0x10, [0])]

  if each(false, true) {
    cache.write_direct(meter.enable, 0)
    expect Bus.take_transfers() == [:write(0x10, [0])]
  } else {
    cache.write(meter.enable, 0)
    expect Bus.take_transfers()
      == [:write(0x00, [4]), :write(0x03, [0]), :write(0x10, [1]), :write(0x10, [0])]
  }
}
