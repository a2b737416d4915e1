// Reading and writing whole registers.
import ../bus { Bus }
import ../regcache { Access, BusFailed, Cache, Chip, Field, Refusal, Register }
import ../simulator { Simulator }
import ./meter

const gain = Register { address: 0x10, default: 4 }
const rate = Register { address: 0x20 }
const level = Register { address: 0x30, access: :status }
const command = Register { address: 0x31, access: :trigger }
const fifo = Register { address: 0x32, access: :queue }
const chip = Chip { registers: [gain, rate, level, command, fifo] }

with Bus = Simulator(chip)

test "settings are read and written without the bus, until a flush" {
  var cache = Cache(chip)
  expect cache.read(gain) == 4
  cache.write(gain, 5)
  cache.write(gain, 6)
  expect cache.read(gain) == 6
  expect Bus.take_transfers() == []

  cache.flush()
  cache.flush()
  expect Bus.take_transfers() == [:write(0x10, [6])]
}

test "a change that's undone is never sent" {
  var cache = Cache(chip)
  cache.write(gain, 5)
  cache.write(gain, 4)
  cache.flush()
  expect Bus.take_transfers() == []
}

test "one bit that the hardware can change keeps a register out of the cache" {
  access = each(Access.all.filter(access => access != :setting))
  register = Register {
    address: 0,
    access: if access is :clear_on_write | :queue { :status } else { :setting },
  }

  field = Field { register, shift: 7, access }
  mixed = Chip { registers: [register], fields: [field] }
  var cache = Cache(mixed), simulator = Simulator(mixed)
  for value in [u32(1), 0, 1] {
    simulator.poke(field, value)
    with Bus = edit simulator { expect cache.read(register) == value << 7 }
  }
}

test "the chip has its settings before it's read or told to act" {
  var cache = Cache(chip)
  cache.write(gain, 1)
  _ = cache.read(level)
  cache.write(rate, 2)
  cache.write(command, 1)
  expect Bus.take_transfers()
    == [:write(0x10, [1]), :read(0x30, 1), :write(0x20, [2]), :write(0x31, [1])]
}

test "commands and queued items are never merged" {
  var cache = Cache(chip)
  for _ in 0..2 {
    cache.write(command, 1)
    cache.write(fifo, 0)
  }

  cache.flush()
  expect Bus.take_effects()
    == [:started(command, 1), :added(fifo, 0), :started(command, 1), :added(fifo, 0)]
}

test "a bad call is refused" {
  var cache = Cache(chip)
  stranger = Register { address: 0x11 }
  expect cache.read(stranger) fails :not_described(stranger)
  expect cache.write(gain, 256) fails :too_wide(256)
  expect cache.write(level, 0) fails :read_only(level)
  cache.flush()
  expect Bus.take_transfers() == []
}

fn shown_refusal(call: fn() fails Refusal | BusFailed) -> Text {
  call() catch Refusal(refusal) { return "{refusal}" }
  panic("the call wasn't refused")
}

test "a refusal says why" with Bus = meter.simulated() {
  var cache = meter.new_cache()
  expect shown_refusal(() => cache.write(meter.gain, 256))
    == "0x100 doesn't fit in the register or field"
  expect shown_refusal(() => cache.write(meter.flags, 1))
    == "those bits of register 0x21 can't be written"
  expect shown_refusal(() => cache.wake()) == "the cache wasn't told that the chip went to sleep"
  cache.sleep()
  expect shown_refusal(() => cache.flush()) == "that needs the chip, which is asleep"
}

test "a write that may have arrived is put right, even after it's undone" {
  var cache = Cache(chip)
  cache.write(gain, 5)
  Bus.fail_after(each(0, 1))
  expect cache.flush() fails BusFailed {}
  cache.write(gain, 4)
  cache.flush()
  expect Bus.peek(gain) == 4
}

test "a command that fails isn't sent again" {
  var cache = Cache(chip)
  Bus.write.answer_next(each(:failed, :timed_out, :canceled, :malformed))
  expect cache.write(each(command, fifo), 1) fails BusFailed {}
  cache.flush()
  expect Bus.take_transfers() == []
}
