// Combining transfers.
import ../bus { Bus }
import ../regcache { Access, BusFailed, Cache, Chip, Link, Register }
import ../simulator { Simulator, Transfer }

fn setting(address: u32) -> Register { Register { address, default: 0x40 + address } }
fn status(address: u32) -> Register { Register { address, default: address, access: :status } }

// They're listed out of order, and there's nothing at 6.
const chip = Chip {
  registers: [u32(7), 3, 2, 1, 0, 4, 5].map(a => setting(a)) + [u32(8), 9, 10].map(a => status(a)),
}

with Bus = Simulator(chip)

test "neighbors go in one burst, and a cheap gap is filled with what it already holds" {
  var cache = Cache(chip)
  for address in [u32(3), 0, 1] { cache.write(setting(address), address) }
  cache.flush()
  expect Bus.take_transfers() == [:write(0, [0, 1, 0x42, 3])]
}

test "a gap isn't bridged if that's dearer, or if it has an unknown address" {
  var cache = Cache(chip)
  for address in [u32(0), 5, 7] { cache.write(setting(address), 1) }
  cache.flush()
  expect Bus.take_transfers() == [:write(0, [1]), :write(5, [1]), :write(7, [1])]
}

test "a burst keeps to the link's limit" {
  var cache = Cache(chip, Link { max_burst: 4 })
  for address in 0..6 { cache.write(setting(u32(address)), 1) }
  cache.flush()
  expect Bus.take_transfers() == [:write(0, [1, 1, 1, 1]), :write(4, [1, 1])]
}

// Changes the registers on both sides of one with this access, in which every bit is set.
fn writes_around(access: Access) -> List<Transfer> {
  gap = Register { address: 1, default: 0xff, access }
  three = Chip { registers: [setting(0), gap, setting(2)] }
  var cache = Cache(three), simulator = Simulator(three)
  with Bus = edit simulator {
    cache.write(setting(0), 1)
    cache.write(setting(2), 2)
    cache.flush()
  }

  expect simulator.take_effects() == [] and simulator.peek(gap) == 0xff
  simulator.take_transfers()
}

test writes_around {
  :status         => [:write(0, [1, 0, 2])]
  :clear_on_read  => [:write(0, [1, 0, 2])]
  :clear_on_one   => [:write(0, [1, 0, 2])]
  :clear_on_zero  => [:write(0, [1, 0xff, 2])]
  :trigger        => [:write(0, [1, 0, 2])]
  :reset          => [:write(0, [1, 0, 2])]
  :live           => [:write(0, [1]), :write(2, [2])]
  :clear_on_write => [:write(0, [1]), :write(2, [2])]
  :queue          => [:write(0, [1]), :write(2, [2])]
}

test "only what may not have arrived is sent again" {
  var cache = Cache(chip)
  for address in [u32(0), 4, 5, 7] { cache.write(setting(address), 1) }
  Bus.fail_after(2)
  expect cache.flush() fails BusFailed {}
  _ = Bus.take_transfers()
  cache.flush()
  expect Bus.take_transfers() == [:write(4, [1, 1]), :write(7, [1])]
}

test "consecutive status registers are read together, and settings aren't read at all" {
  var cache = Cache(chip, Link { max_burst: 2 })
  cache.write(setting(7), 1)
  expect cache.read_many([setting(0), setting(7)]) == [0x40, 1]
  expect cache.read_many([]) == []
  expect Bus.take_transfers() == []

  expect cache.read_many([setting(7), status(8), status(9), status(10), status(8)])
    == [1, 8, 9, 10, 8]
  expect Bus.take_transfers() == [:write(7, [1]), :read(8, 2), :read(10, 1), :read(8, 1)]
}
