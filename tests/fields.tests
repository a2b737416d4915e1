// Using one field of a register that has others.
import ../bus { Bus }
import ../regcache { Cache, Chip, Field, OutOfRange, Register }
import ../simulator { Simulator }

const control = Register { address: 0, default: 0x81 }
const gain = Field { register: control, shift: 1, width: 3 }
const rate = Field { register: control, shift: 4, width: 2 }

const interrupts = Register { address: 2 }
const enabled = Field { register: interrupts, shift: 0, width: 2 }
const ready = Field { register: interrupts, shift: 2, access: :clear_on_one }
const overrun = Field { register: interrupts, shift: 3, access: :clear_on_one }
const alarm = Field { register: interrupts, shift: 4, access: :clear_on_zero }
const glitch = Field { register: interrupts, shift: 5, access: :clear_on_read }
const start = Field { register: interrupts, shift: 6, access: :trigger }

const timer = Register { address: 4 }
const count = Field { register: timer, shift: 4, width: 4, access: :live }
const divider = Field { register: timer, shift: 0, width: 4 }

const faults = Register { address: 6, access: :clear_on_write }
const too_hot = Field { register: faults, shift: 0, access: :clear_on_write }

const chip = Chip {
  registers: [control, interrupts, timer, faults],
  fields: [ready, overrun, alarm, glitch, start, count],
}

const flags = [ready, overrun, alarm, glitch, start]

with Bus = Simulator(chip)

test "changes to a register's fields become one write, with no read" {
  var cache = Cache(chip)
  cache.set(gain, 5)
  cache.set(rate, 2)
  expect cache.get(gain) == 5
  cache.flush()
  expect Bus.take_transfers() == [:write(0, [0xab])]
}

test "a field can be used as a signed number" {
  var cache = Cache(chip)
  cache.set_signed(gain, -4)
  expect cache.get_signed(gain) == -4 and cache.get(gain) == 4
  cache.set_signed(gain, 3)
  number = each(4, -5)
  expect cache.set_signed(gain, number) fails OutOfRange { number }
  expect cache.read(control) == 0x87 and Bus.take_transfers() == []

  Bus.poke(count, 0xe)
  expect cache.get_signed(count) == -2 and count.extract_signed(cache.read(timer)) == -2
}

test "changing a setting leaves the events beside it pending" {
  var cache = Cache(chip)
  for flag in flags { Bus.poke(flag, 1) }
  cache.set(enabled, 3)
  cache.flush()
  expect Bus.peek(interrupts) == 0x7f
  expect Bus.take_effects() == []
}

test "clearing one event leaves the others pending, and keeps the settings" {
  var cache = Cache(chip)
  for flag in flags { Bus.poke(flag, 1) }
  cache.set(enabled, 3)
  event = each(ready, overrun, alarm)
  cache.clear(event)
  expect Bus.peek(interrupts) == 0x7f - event.mask()
  expect Bus.take_effects() == [:cleared(interrupts, event.mask())]
}

test "a trigger fires once, and not again with the next change" {
  var cache = Cache(chip)
  cache.set(start, 1)
  cache.set(enabled, 1)
  cache.flush()
  expect Bus.take_effects() == [:started(interrupts, 0x40)]
}

test "a counter is kept when the setting beside it changes" {
  var cache = Cache(chip)
  Bus.poke(count, 9)
  cache.set(divider, 2)
  expect Bus.take_transfers() == [:read(4, 1), :write(4, [0x92])]
  cache.set(count, 0)
  expect Bus.take_transfers() == [:write(4, [0x02])]
}

test "a field can't be used alone if that would lose another's event" {
  var cache = Cache(chip)
  expect cache.get(ready) fails :would_lose_events(ready)
  expect cache.clear(too_hot) fails :would_lose_events(too_hot)
  expect Bus.take_transfers() == []

  Bus.poke(glitch, 1)
  expect cache.get(glitch) == 1 and cache.get(glitch) == 0
  Bus.poke(too_hot, 1)
  cache.write(faults, 0)
  expect Bus.peek(faults) == 0
}

test "a bad use of a field is refused" {
  var cache = Cache(chip)
  unlisted = Field { register: control, shift: 7, access: :clear_on_one }
  expect cache.clear(unlisted) fails :not_described(control)
  expect cache.get(Field { register: control, shift: 8 }) fails :not_described(control)
  expect cache.set(gain, 8) fails :too_wide(8)
  expect cache.set(glitch, 0) fails :read_only(interrupts)
  expect cache.clear(gain) fails :not_clearable(gain)
}

test "naming a field of a status register doesn't put it in the cache" {
  sensor = Register { address: 0, access: :status }
  level = Field { register: sensor, shift: 0, width: 8 }
  var cache = Cache(Chip { registers: [sensor], fields: [level] })
  var simulator = Simulator(Chip { registers: [sensor] })
  simulator.poke(level, 7)
  with Bus = edit simulator { expect cache.get(level) == 7 }
}

test "naming the flags of an event register doesn't let one clear another" {
  events = Register { address: 0, access: :clear_on_one }
  (sent, received) = (Field { register: events, shift: 0 }, Field { register: events, shift: 1 })
  var cache = Cache(Chip { registers: [events], fields: [sent, received] })
  var simulator = Simulator(Chip { registers: [events] })
  for (cleared, other) in [(sent, received), (received, sent)] {
    simulator.poke(other, 1)
    with Bus = edit simulator {
      cache.set(cleared, 1)
      cache.flush()
    }

    expect simulator.peek(events) == other.mask()
  }
}
