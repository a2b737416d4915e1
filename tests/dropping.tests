// Dropping the changes that are held back.
import ../bus { Bus }
import ../regcache {
  BusFailed, Cache, Chip, Field, Link, LockedGroup, OutOfRange, Register, Wide, WideField,
}
import ../simulator { Simulator }

const mode = Register { address: 0x00, default: 0x04 }

const limit = Wide {
  registers: [Register { address: 0x01, default: 0x01 }, Register { address: 0x02 }],
  order: :most_significant_first,
}

const gain = Register { address: 0x03 }
const alarm = Register { address: 0x04 }
const alarm_level = Field { register: alarm, shift: 0, width: 7 }
const is_ringing = Field { register: alarm, shift: 7, access: :status }
const flags = Register { address: 0x05, access: :status }
const enable = Register { address: 0x10, is_ordered: true }
const trim = Register { address: 0x20 }

const chip = Chip {
  registers: [mode, gain, alarm, flags, enable, trim] + limit.registers,
  fields: [is_ringing],
  locked_groups: [LockedGroup { key_address: 0x7f, keys: [0x55], registers: [trim] }],
}

with Bus = Simulator(chip)

fn new_cache(link: Link = Link {}) -> Cache { Cache.with_wide_values(chip, [limit], link) }

test "after a refusal, a drop takes back the changes before it" {
  var cache = new_cache()
  cache.write(mode, 7)
  cache.write(gain, 9)
  expect cache.write_wide(limit, 0x10000) fails OutOfRange { number: 0x10000 }
  cache.drop_changes()
  expect cache.read(mode) == 0x04 and cache.read(gain) == 0 and Bus.take_transfers() == []
  expect cache.read(flags) == 0 and Bus.take_transfers() == [:read(0x05, 1)]
}

test "a setting goes back to before the first change, which can be made again" {
  var cache = new_cache()
  cache.write(gain, 5)
  cache.flush()
  expect Bus.take_transfers() == [:write(0x03, [5])]
  cache.write(gain, 6)
  cache.write(gain, 7)
  cache.drop_changes()
  cache.drop_changes()
  expect cache.read(gain) == 5
  cache.flush()
  expect Bus.take_transfers() == []

  cache.write(gain, 7)
  cache.flush()
  expect Bus.take_transfers() == [:write(0x03, [7])]
}

test "a later change to a field has nothing of a dropped one" {
  var cache = new_cache()
  cache.set(Field { register: mode, shift: 0, width: 3 }, 1)
  cache.drop_changes()
  cache.set(Field { register: mode, shift: 4, width: 2 }, 3)
  cache.flush()
  expect Bus.take_transfers() == [:write(0x00, [0x34])]
}

test "a wide value goes back whole, and a bridge has its old number" {
  var cache = new_cache(Link { transfer_cost: 3, register_cost: 1 })
  cache.write_wide(limit, 0x0234)
  cache.flush()
  expect Bus.take_transfers() == [:write(0x01, [0x02, 0x34])]
  cache.set_wide(WideField { value: limit, shift: 4, width: 8 }, 0xff)
  cache.drop_changes()
  expect cache.read_wide(limit) == 0x0234
  cache.write(mode, 7)
  cache.write(gain, 9)
  cache.flush()
  expect Bus.take_transfers() == [:write(0x00, [7, 0x02, 0x34, 9])]
}

test "a change stays if a read or an ordered write has sent it" {
  var cache = new_cache()
  cache.write(gain, 9)
  _ = cache.read(flags)
  expect Bus.take_transfers() == [:write(0x03, [9]), :read(0x05, 1)]
  cache.write(mode, 7)
  cache.write(enable, 1)
  expect Bus.take_transfers() == [:write(0x00, [7]), :write(0x10, [1])]
  cache.write(gain, 2)
  cache.drop_changes()
  expect cache.read_many([gain, mode, enable]) == [9, 7, 1]
  cache.flush()
  expect Bus.take_transfers() == []
}

test "a setting beside a status bit goes back too" {
  var cache = new_cache()
  cache.set(alarm_level, 0x11)
  cache.flush()
  expect Bus.take_transfers() == [:write(0x04, [0x11])]
  cache.set(alarm_level, 0x22)
  cache.drop_changes()
  Bus.poke(is_ringing, 1)
  expect cache.read(alarm) == 0x91 and Bus.take_transfers() == [:read(0x04, 1)]
}

test "a dropped change unlocks nothing" {
  var cache = new_cache()
  cache.write(trim, 3)
  cache.drop_changes()
  cache.flush()
  expect Bus.take_transfers() == []
}

test "a wake restores the settings from before a dropped change" {
  var cache = new_cache()
  cache.write(gain, 5)
  cache.flush()
  _ = Bus.take_transfers()

  // One change is from before the sleep. Writing 0 leaves nothing to restore, until it's dropped.
  cache.write(mode, 7)
  cache.sleep()
  cache.write(gain, each(6, 0))
  cache.drop_changes()
  expect cache.is_asleep and cache.read_many([mode, gain]) == [0x04, 5]
  cache.wake()
  expect Bus.take_transfers() == [:write(0x03, [5])]
}

test "a change back to a default stays once a wake has finished, though nothing was sent" {
  var cache = new_cache()
  cache.write(gain, 5)
  cache.flush()
  _ = Bus.take_transfers()
  cache.sleep()
  cache.write(gain, 0)
  cache.wake()
  cache.drop_changes()
  cache.flush()
  expect cache.read(gain) == 0 and Bus.take_transfers() == []
}

test "after a wake that fails, only the changes that it sent stay" {
  var cache = new_cache()
  cache.write(gain, 5)
  cache.flush()
  cache.sleep()
  Bus.cycle_power()
  cache.write(mode, 7)
  cache.write(gain, 0)
  cache.set(alarm_level, 0x22)
  Bus.fail_after(2)
  expect cache.wake() fails BusFailed {}
  expect Bus.take_transfers() == [:write(0x03, [5]), :write(0x00, [7]), :write(0x04, [0x22])]

  cache.drop_changes()
  if each(false, true) { Bus.cycle_power() }
  cache.wake()
  expect Bus.take_transfers() == [:write(0x00, [7]), :write(0x03, [5, 0])]
}

test "after a flush that fails, a drop takes back all of the failed transfer" {
  var cache = new_cache(Link { max_burst: 2 })
  cache.write(mode, 7)
  cache.write_wide(limit, 0x0234)
  cache.write(gain, 9)

  // Half of the limit arrives, or all of it.
  Bus.fail_after(each(2, 3))
  expect cache.flush() fails BusFailed {}
  expect Bus.take_transfers() == [:write(0x00, [7]), :write(0x01, [0x02, 0x34])]

  cache.drop_changes()
  expect cache.read_entries([:register(mode), :wide(limit), :register(gain)]) == [7, 0x0100, 0]
  cache.flush()
  expect Bus.take_transfers() == [:write(0x01, [0x01, 0x00])]
}

test "a change stays if only its relock failed, and the relock is still owed" {
  var cache = new_cache()
  cache.write(trim, 3)
  Bus.fail_after(3)
  expect cache.flush() fails BusFailed {}
  expect Bus.take_transfers() == [:write(0x7f, [0x55]), :write(0x20, [3]), :write(0x7f, [0])]
  cache.drop_changes()
  cache.flush()
  expect cache.read(trim) == 3 and Bus.take_transfers() == [:write(0x7f, [0])]
}

test "a failed write is still taken back after a drop, and the changes before it stay" {
  var cache = new_cache()
  cache.write(gain, 9)
  Bus.fail_after(2)
  expect cache.write(enable, 1) fails BusFailed {}
  expect Bus.take_transfers() == [:write(0x03, [9]), :write(0x10, [1])]
  cache.drop_changes()
  cache.flush()
  expect cache.read(gain) == 9 and Bus.take_transfers() == [:write(0x10, [0])]
}

test "a repair goes on after a drop, with the old settings" {
  var cache = new_cache()
  cache.write(gain, 9)
  Bus.fail_after(0)
  expect cache.rewrite_all() fails BusFailed {}
  _ = Bus.take_transfers()
  cache.drop_changes()
  cache.flush()
  expect Bus.take_transfers().filter(transfer => transfer is not :write(0x7f, _))
    == [:write(0x00, [0x04, 0x01, 0x00, 0, 0]), :write(0x20, [0]), :write(0x10, [0])]
}
