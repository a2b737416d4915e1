// A power supply whose output is an ordered register, for the tests of retries and resets.
import ../regcache { Chip, Field, LockedGroup, Register }

pub const control = Register { address: 0x00, default: 0x40 }
pub const soft_reset = Field { register: control, shift: 7, access: :reset }
pub const level = Register { address: 0x01 }
pub const enable = Register { address: 0x02, is_ordered: true }
pub const latch = Register { address: 0x03, is_ordered: true }
pub const restart = Register { address: 0x10, access: :reset }
pub const chip = Chip { registers: [control, level, enable, latch, restart], fields: [soft_reset] }

// Returns the chip with these registers in a locked group, whose key is 0x5a to 0x70.
pub fn with_lock(unlocked: Chip, registers: [Register]) -> Chip {
  Chip { ..unlocked, locked_groups: [LockedGroup { key_address: 0x70, keys: [0x5a], registers }] }
}
