// A chip with one register of most kinds, for tests in which several kinds meet.
import ../regcache { Cache, Chip, Field, LockedGroup, Register, Wide }
import ../simulator { Simulator }

pub const mode = Register { address: 0x00, default: 0x04 }
pub const gain = Register { address: 0x03 }
pub const events = Register { address: 0x04, access: :clear_on_read }
pub const enable = Register { address: 0x10, is_ordered: true }

pub const count = Wide {
  registers: [Register { address: 0x12, access: :live }, Register { address: 0x13, access: :live }],
  order: :most_significant_first,
}

pub const go = Register { address: 0x20, access: :trigger }
pub const flags = Register { address: 0x21, access: :status }
pub const restart = Register { address: 0x30, access: :reset }

const chip = Chip {
  registers: [mode, gain, events, enable] + count.registers + [go, flags, restart],
  locked_groups: [LockedGroup { key_address: 0x7f, keys: [0x55], registers: [go] }],
}

pub fn new_cache() -> Cache { Cache.with_wide_values(chip, [count]) }

// Returns the chip, with these events waiting to be read.
pub fn simulated(raised: u32 = 0) -> Simulator {
  var simulator = Simulator(chip)
  simulator.poke(Field { register: events, shift: 0, width: 8 }, raised)
  simulator
}
