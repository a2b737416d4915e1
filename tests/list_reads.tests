// Reading a list of registers, and what's handed over if that fails partway.
import ../bus { Bus }
import ../regcache { Cache, Chip, Field, ReadFailed, Register }
import ../simulator { Simulator }
import ./meter

const level = Register { address: 0x01 }
const events = Register { address: 0x04, access: :clear_on_read }
const heat = Register { address: 0x06, access: :status }
const volts = Register { address: 0x07, access: :status }
const fifo = Register { address: 0x09, access: :queue }
const chip = Chip { registers: [level, events, heat, volts, fifo] }

with Bus = Simulator(chip)

test "a burst reads a locked register with its neighbor, and sends no key"
    with Bus = meter.simulated() {
  var cache = meter.new_cache()
  expect cache.read_many([meter.go, meter.flags]) == [0, 0]
  expect Bus.take_transfers() == [:read(0x20, 2)]
}

fn whole(register: Register) -> Field { Field { register, shift: 0, width: 8 } }

test "a read that fails hands over the events that it had cleared, and no half of a burst" {
  var cache = Cache(chip)
  Bus.poke(whole(events), 0x11)
  Bus.poke(whole(heat), 25)
  Bus.fail_after(2)
  expect cache.read_many([events, level, heat, volts]) fails ReadFailed { values: [0x11, 0] }
  expect Bus.take_transfers() == [:read(4, 1), :read(6, 2)]
}

// The simulator's queues hold just one item. This one fails the transfer that takes its last.
type Queue { items: List<u32> }

Queue is Bus {
  fn read(edit self, _address: u32, edit values: [u32]) -> Bus.read {
    values[0] = @items.remove(0)
    if @items.is_empty() { :failed } else { :done }
  }

  fn write(self, _address: u32, _values: [u32]) -> Bus.write { panic("nothing was to be written") }
}

test "a read that fails hands over the items that it had taken from a queue" {
  var cache = Cache(chip)
  with Bus = Queue { items: [10, 20, 30] } {
    expect cache.read_many([fifo, fifo, fifo]) fails ReadFailed { values: [10, 20] }
  }
}

test "a read whose flush fails hands over what the cache answers first" {
  var cache = Cache(chip)
  Bus.poke(whole(events), 0x11)
  cache.write(level, 9)
  Bus.fail_after(each(0, 1))
  expect cache.read_many([level, events]) fails ReadFailed { values: [9] }
  expect cache.read_many([level, events]) == [9, 0x11]
}

test "a read whose first transfer fails may hand over nothing" {
  var cache = Cache(chip)
  if each(false, true) { cache.write(level, 9) }
  Bus.fail_after(each(0, 1))
  expect cache.read_many([events, level]) fails ReadFailed { values: [] }
}
