// Values that span several registers.
import ../bus { Bus }
import ../regcache {
  BadJoin, BusFailed, Cache, Chip, EntriesFailed, Entry, Field, Link, LockedGroup, Order,
  OutOfRange, Register, Wide, WideField,
}
import ../simulator { Simulator }
import ./meter

fn pair(first: Register, order: Order) -> Wide {
  Wide { registers: [first, Register { ..first, address: first.address + 1, default: 0 }], order }
}

const mode = Register { address: 0x00 }
const limit = pair(Register { address: 0x01, default: 0x01 }, :most_significant_first)
const gain = Register { address: 0x03 }
const flags = Register { address: 0x04, access: :status }
const x = pair(Register { address: 0x05, access: :status }, :least_significant_first)
const y = pair(Register { address: 0x07, access: :status }, :least_significant_first)
const output = pair(Register { address: 0x10, is_ordered: true }, :most_significant_first)
const count = pair(Register { address: 0x12, access: :live }, :least_significant_first)

const wide_values = [limit, x, y, output, count]
const chip = Chip { registers: [mode, gain, flags] + wide_values.flat_map(wide => wide.registers) }

with Bus = Simulator(chip)

fn new_cache(link: Link = Link {}) -> Cache { Cache.with_wide_values(chip, wide_values, link) }

// Returns a chip whose registers hold these bytes, from this address on.
fn holding(address: u32, bytes: [u32]) -> Simulator {
  var simulator = Simulator(chip)
  for register in chip.registers {
    byte = bytes.get(Int(register.address) - address) else continue
    simulator.poke(Field { register, shift: 0, width: 8 }, byte)
  }

  simulator
}

test "a flush and a wake send all of a value, or none of it" {
  var cache = new_cache()
  expect cache.read_wide(limit) == 0x0100
  cache.write_wide(limit, 0x0134)
  cache.flush()
  expect Bus.take_transfers() == [:write(0x01, [0x01, 0x34])]
  expect cache.read_wide(limit) == 0x0134 and Bus.take_transfers() == []

  cache.sleep()
  cache.wake()
  expect Bus.take_transfers() == [:write(0x01, [0x01, 0x34])]

  cache.sleep()
  cache.write_wide(limit, 0x0100)
  cache.wake()
  expect Bus.take_transfers() == []
}

test "the burst limit doesn't cut a value" {
  var cache = new_cache(Link { max_burst: 2 })
  cache.write(mode, 7)
  cache.write_wide(limit, 0x0234)
  cache.write(gain, 9)
  cache.flush()
  expect Bus.take_transfers() == [:write(0x00, [7]), :write(0x01, [0x02, 0x34]), :write(0x03, [9])]
}

test "a bridge crosses all of a value, or none of it" {
  max_burst = each(Int.max_value(), 3)
  var cache = new_cache(Link { transfer_cost: 3, register_cost: 1, max_burst })
  cache.write(mode, 7)
  cache.write(gain, 9)
  cache.flush()
  if max_burst == 3 {
    expect Bus.take_transfers() == [:write(0x00, [7]), :write(0x03, [9])]
  } else {
    expect Bus.take_transfers() == [:write(0x00, [7, 0x01, 0x00, 9])]
  }
}

test "a value that the hardware changes is read by one transfer, even for an ordinary field"
    with Bus = holding(0x05, [0x30, 0xff]) {
  var cache = new_cache()
  expect cache.read_wide(x) == 0xff30
  expect cache.get(Field { register: x.registers[1], shift: 4, width: 4 }) == 0xf
  expect Bus.take_transfers() == [:read(0x05, 2), :read(0x05, 2)]
}

const sample: List<Entry> = [:register(flags), :wide(x), :wide(y)]
const sample_bytes: List<u32> = [0x01, 0x30, 0xff, 0x10, 0x02]

test "values and registers are read together" with Bus = holding(0x04, sample_bytes) {
  var cache = new_cache()
  expect cache.read_entries(sample) == [0x01, 0xff30, 0x0210]
  expect Bus.take_transfers() == [:read(0x04, 5)]

  expect cache.read_entries([:wide(y), :wide(limit), :wide(x), :wide(x)])
    == [0x0210, 0x0100, 0xff30, 0xff30]
  expect Bus.take_transfers() == [:read(0x07, 2), :read(0x05, 2), :read(0x05, 2)]
}

test "each burst reads as many whole entries as fit" with Bus = holding(0x04, sample_bytes) {
  var cache = new_cache(Link { max_burst: 4 })
  expect cache.read_entries(sample) == [0x01, 0xff30, 0x0210]
  expect Bus.take_transfers() == [:read(0x04, 3), :read(0x07, 2)]

  Bus.fail_after(each(4, 5))
  expect cache.read_entries(sample) fails EntriesFailed { values: [0x01, 0xff30] }
}

test "a list whose flush fails hands over what the cache answers first" {
  var cache = new_cache()
  cache.write_wide(limit, 0x0234)
  Bus.fail_after(1)
  expect cache.read_entries([:wide(limit), :wide(x), :register(gain)]) fails EntriesFailed {
    values: [0x0234],
  }
}

test "a field is taken out of a number that was read" {
  reading = WideField { value: x, shift: 4, width: 12 }
  expect reading.extract(0xff30) == 4083 and reading.extract_signed(0xff30) == -13

  nibble = Field { register: limit.registers[0], shift: 4, width: 4 }
  expect limit.locate(nibble, chip) == WideField { value: limit, shift: 12, width: 4 }
  expect x.locate(nibble, chip) is none and limit.locate(Field { ..nibble, width: 5 }, chip) is none
}

test "a field can cross registers, and an ordinary one moves the whole value" {
  var cache = new_cache()
  middle = WideField { value: limit, shift: 4, width: 8 }
  cache.set_wide_signed(middle, -2)
  cache.flush()
  expect Bus.take_transfers() == [:write(0x01, [0x0f, 0xe0])]
  expect cache.get_wide(middle) == 0xfe and cache.get_wide_signed(middle) == -2

  number = each(128, -129)
  expect cache.set_wide_signed(middle, number) fails OutOfRange { number }
  expect cache.set_wide(middle, 256) fails OutOfRange { number: 256 }
  cache.set(Field { register: limit.registers[1], shift: 0 }, 1)
  cache.flush()
  expect Bus.take_transfers() == [:write(0x01, [0x0f, 0xe1])]
}

test "live bits are kept by reading all of the value" with Bus = holding(0x12, [0xff, 0x02]) {
  var cache = new_cache()
  cache.set_wide(WideField { value: count, shift: 15 }, 1)
  expect Bus.take_transfers() == [:read(0x12, 2), :write(0x12, [0xff, 0x82])]
  cache.sleep()
  cache.wake()
  expect Bus.take_transfers() == []
}

test "a failed write to live bits isn't taken back" with Bus = meter.simulated() {
  var cache = meter.new_cache()
  cache.write_wide(meter.count, 0x00ff)
  Bus.fail_after(1)
  expect cache.write_wide(meter.count, 0x0100) fails BusFailed {}
  _ = Bus.take_transfers()
  cache.flush()
  expect Bus.take_transfers() == [] and cache.read_wide(meter.count) == 0x01ff
}

test "a field is refused unless its bits are in the value, and have one access" {
  high = limit.registers[0]
  mixed = Chip { ..chip, fields: [Field { register: high, shift: 7, access: :status }] }
  var cache = Cache.with_wide_values(mixed, wide_values)
  bad = WideField { value: limit, shift: each(14, 15, 16, 62), width: 2 }
  expect cache.get_wide(bad) fails :not_described(high)
  expect cache.set_wide(bad, 0) fails :not_described(high)
  expect cache.set_wide(WideField { value: limit, shift: 15 }, 0) fails :read_only(high)
  cache.set_wide(WideField { value: limit, shift: 0, width: 15 }, 0x7fff)
  expect Bus.take_transfers() == []
}

test "a failed write to an ordered value is replaced by a retry, or taken back whole" {
  var cache = new_cache()
  cache.write(gain, 9)
  Bus.fail_after(2)
  expect cache.write_wide(output, 0x1234) fails BusFailed {}
  expect Bus.take_transfers() == [:write(0x03, [9]), :write(0x10, [0x12, 0x34])]
  expect output.registers.map(register => Bus.peek(register)) == [0x12, 0]
  expect cache.read_wide(output) == 0 and Bus.take_transfers() == []

  is_retried = each(true, false)
  if is_retried { cache.write_wide(output, 0x1234) }
  cache.flush()
  expect Bus.take_transfers() == [:write(0x10, if is_retried { [0x12, 0x34] } else { [0, 0] })]
}

test "a retry whose relock fails leaves the taking back owed, even through a part with no settings" {
  (level, setting) = (output.registers[0], output.registers[1])
  group = LockedGroup { key_address: 0x70, keys: [1], registers: output.registers }
  fields = [Field { register: level, shift: 0, width: 8, access: :status }]
  locked = Chip { ..chip, fields, locked_groups: [group] }
  var cache = Cache.with_wide_values(locked, wide_values)
  with Bus = Simulator(locked) {
    Bus.fail_after(3)
    expect cache.write_wide(output, 0x34) fails BusFailed {}
    expect Bus.peek(setting) == 0x34

    // The retry relocks, and sends the key, the old settings and the relock.
    Bus.fail_after(5)
    expect cache.write_wide(output, 0) fails BusFailed {}
    expect Bus.take_transfers().last_items(2) == [:write(0x10, [0, 0]), :write(0x70, [0])]
    cache.flush()
    expect Bus.take_transfers().last_items(2) == [:write(0x10, [0, 0]), :write(0x70, [0])]
  }
}

test "a part of a value is refused, and so is a number that can't be written" {
  var cache = new_cache()
  (low_x, low_limit) = (x.registers[0], limit.registers[1])
  expect cache.read(low_x) fails :not_described(low_x)
  expect cache.read_many([flags, low_x, x.registers[1]]) fails :not_described(low_x)
  expect cache.read_entries([:wide(y), :register(low_x)]) fails :not_described(low_x)
  expect cache.write(low_limit, 1) fails :not_described(low_limit)
  expect cache.write_wide(limit, 0x10000) fails OutOfRange { number: 0x10000 }
  expect cache.write_wide(x, 0) fails :read_only(low_x)
  expect cache.read_wide(Wide { ..x, order: :most_significant_first }) fails :not_described(low_x)
  cache.flush()
  expect Bus.take_transfers() == []
}

test "a bad wide value is refused when the cache is made" {
  low_limit = limit.registers[1]
  expect new_cache(Link { max_burst: 1 }) fails :over_burst_limit(low_limit)

  apart = Wide { registers: [mode, gain], order: :most_significant_first }
  expect Cache.with_wide_values(chip, [apart]) fails BadJoin.not_consecutive(gain)

  group = LockedGroup { key_address: 0x70, keys: [1], registers: [limit.registers[0]] }
  locked = Chip { ..chip, locked_groups: [group] }
  expect Cache.with_wide_values(locked, wide_values) fails :in_another_group(low_limit)
}

test "a value can have 64 bits, and no more" {
  registers = List.filled_by(3, at => Register { address: u32(at) })
  large = Chip { width: 32, registers }
  total = Wide { registers: registers[..2], order: :most_significant_first }
  var cache = Cache.with_wide_values(large, [total])
  with Bus = Simulator(large) {
    cache.write_wide(total, 0xffff_ffff_0000_0001)
    cache.flush()
    expect Bus.take_transfers() == [:write(0, [0xffff_ffff, 1])]
    expect cache.read_wide(total) == 0xffff_ffff_0000_0001

    everything = WideField { value: total, shift: 0, width: 64 }
    expect cache.get_wide_signed(everything) == -0xffff_ffff
    cache.set_wide_signed(everything, Int.min_value())
    expect cache.get_wide(everything) == 0x8000_0000_0000_0000
  }

  expect Cache.with_wide_values(large, [Wide { ..total, registers }]) fails :over_64_bits(_)
}

// A bus that returns more bits than the chip's registers have.
type Noisy {}

Noisy is Bus {
  fn read(self, _address: u32, edit values: [u32]) -> Bus.read {
    for edit value in values { value = 0xff01 }
    :done
  }

  fn write(self, _address: u32, _values: [u32]) -> Bus.write { panic("nothing was to be written") }
}

test "stray bits from the bus don't reach a neighbor's part of the number" with Bus = Noisy {} {
  var cache = new_cache()
  expect cache.read_wide(x) == 0x0101 and cache.read_entries([:wide(x)]) == [0x0101]
}
