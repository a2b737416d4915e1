// A driver for the Glowworm, an invented light sensor. It runs on a simulated chip, and prints what
// each step puts on the bus.
import regcache { BankSelector, Cache, Chip, Field, LockedGroup, Register }
import regcache/bus { Bus }
import regcache/simulator { Simulator, Transfer }

// From the datasheet.

const control = Register { address: 0x00, default: 0x04 }
const gain = Field { register: control, shift: 0, width: 3 }
const rate = Field { register: control, shift: 4, width: 2 }
const low_threshold = Register { address: 0x01 }
const high_threshold = Register { address: 0x02, default: 0xff }

const interrupts = Register { address: 0x03 }
const enabled = Field { register: interrupts, shift: 0, width: 2 }
const too_dark = Field { register: interrupts, shift: 4, access: :clear_on_one }
const too_bright = Field { register: interrupts, shift: 5, access: :clear_on_one }

const power = Register { address: 0x04, is_ordered: true }
const light_low = Register { address: 0x08, access: :status }
const light_high = Register { address: 0x09, access: :status }
const trim = Register { address: 0x10, bank: 1, default: 0x80 }

const glowworm = Chip {
  registers: [
    control,
    low_threshold,
    high_threshold,
    interrupts,
    power,
    light_low,
    light_high,
    trim,
  ],
  fields: [too_dark, too_bright],
  bank_selector: BankSelector { address: 0x7f },
  locked_groups: [LockedGroup { key_address: 0x7e, keys: [0xca, 0x53], registers: [trim] }],
}

// The driver.

fn configure(edit cache: Cache) {
  cache.set(gain, 2)
  cache.set(rate, 1)
  cache.write(high_threshold, 0xc0)
  cache.set(enabled, 3)
  cache.write(trim, 0x83)
  cache.write(power, 1)  // It's ordered, so this flushes the rest first.
}

fn measure(edit cache: Cache) -> u32 {
  light = cache.read_many([light_low, light_high])
  light[1] * 256 + light[0]
}

// The demonstration. A real driver would provide its own Bus in place of the Simulator.

fn main() {
  var cache = Cache(glowworm), chip = Simulator(glowworm)
  with Bus = edit chip { configure(edit cache) }
  report("Configured.", edit chip)

  current_gain = with Bus = edit chip { cache.get(gain) }
  report("The gain is {current_gain}.", edit chip)

  chip.poke(Field { register: light_high, shift: 0, width: 8 }, 3)
  light = with Bus = edit chip { measure(edit cache) }
  report("The light is {light}.", edit chip)

  for event in [too_dark, too_bright] { chip.poke(event, 1) }
  with Bus = edit chip { cache.clear(too_dark) }
  report(
    "Cleared too_dark, and too_bright is still {too_bright.extract(chip.peek(interrupts))}.",
    edit chip,
  )

  cache.sleep()
  chip.cycle_power()
  with Bus = edit chip { cache.wake() }
  report("Restored after a sleep.", edit chip)
}

fn report(title: Str, edit chip: Simulator) {
  Console.print(title)
  for transfer in chip.take_transfers() { Console.print("  {describe(transfer)}") }
}

fn describe(transfer: Transfer) -> Text {
  match transfer {
    :read(address, size) => "read  {address.hex(2)}, {size.with_noun("register", "registers")}"
    :write(address, values) =>
      "write {address.hex(2)}: {values.map(value => value.hex(2)).join(" ")}"
  }
}
