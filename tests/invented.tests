// Invents chips. Their fields cover every bit once and spell out their access, so a test needs
// nothing else to know a bit.
import random { Rng }
import ../regcache { Access, BankSelector, Cache, Chip, Field, LockedGroup, Order, Register, Wide }

// The selector and the keys are at this address and above.
pub const first_control: u32 = 20

pub fn is_banked(address: u32) -> Bool {
  6 <= address < first_control or address == first_control + 2
}

pub fn word_of(width: Int, value: u32) -> u32 { u32(Int(value) % (1 << width)) }

pub fn chip(edit rng: Rng) -> Chip {
  width = [4, 8, 32][rng.below(3)]
  var registers = List<Register>(), fields = List<Field>()
  banks: List<u16?> = [none, 0, 1]
  for bank in banks {
    for offset in 0..6 {
      if rng.chance(0.1) { continue }
      register = Register {
        address: u32(if bank is none { offset } else { 6 + offset }),
        bank,
        default: word_of(width, u32.wrap(rng.next())),
        is_ordered: rng.chance(0.08),
      }

      parts = fields_of(register, width, edit rng)
      described = Register { ..register, access: parts[rng.below(parts.size)].actual_access() }
      registers.push(described)
      fields.extend(parts.map(part => Field { ..part, register: described }))
    }
  }

  var groups = locks(edit rng)

  // Neighbors tend to be in the same group, as they are on real chips.
  var choice = 3
  for register in registers {
    if rng.chance(0.3) { choice = rng.below(6) }
    if choice < 3 { groups[choice].registers.push(register) }
  }

  rng.shuffle(edit registers)
  bank_selector = BankSelector { address: first_control, default: u16(rng.below(2)) }
  Chip { width, registers, fields, bank_selector, locked_groups: groups }
}

// Returns wide values for the chip, whose registers it changes so that they can be joined.
pub fn wide_values(edit chip: Chip, max_burst: Int, edit rng: Rng) -> List<Wide> {
  var values = List<Wide>(), left = chip.registers.sorted_by(r => (r.bank else 9, r.address))
  while left.size > 0 {
    most = min(1 + rng.below(4), min(max_burst, 64 / chip.width))
    var parts = [left.remove(0)].list()
    while parts.size < most and left.first() is some(next) and next.follows(parts[parts.size - 1]) {
      parts.push(left.remove(0))
    }

    if parts.size == 1 { continue }
    is_ordered = rng.chance(0.3)
    group = rng.below(6)
    registers = parts.map(part => make_joinable(edit chip, part, is_ordered, group))
    values.push(Wide { registers, order: Order.all[rng.below(2)] })
  }

  values
}

fn make_joinable(edit chip: Chip, was: Register, is_ordered: Bool, group: Int) -> Register {
  now = Register { ..was, is_ordered, access: without_effects(was.access) }
  for edit register in chip.registers {
    if register == was { register = now }
  }

  for edit field in chip.fields {
    if field.register == was {
      field = Field { ..field, register: now, access: without_effects(field.actual_access()) }
    }
  }

  for number in 0..chip.locked_groups.size {
    edit members = chip.locked_groups[number].registers
    members.retain(member => member != was)
    if number == group { members.push(now) }
  }

  now
}

fn without_effects(access: Access) -> Access {
  match access {
    :setting | :status | :live => access
    :clear_on_read | :clear_on_write | :queue => :status
    :clear_on_one | :clear_on_zero | :trigger | :reset => :setting
  }
}

// Returns the same chip as an author would describe it, who may or may not list a field that goes
// without saying.
pub fn shortened(full: Chip, edit rng: Rng) -> Chip {
  listed = full.fields.filter(field => field.access != field.register.access or rng.chance(0.5))
  Chip { ..full, fields: listed.map(field => as_written(field)) }
}

// An author doesn't repeat the register's access.
pub fn as_written(field: Field) -> Field {
  if field.access != field.register.access { return field }
  Field { register: field.register, shift: field.shift, width: field.width }
}

// Returns three empty groups, of which two share a key register. The keys come from a few values,
// so that they overlap, and any that the cache accepts have to work.
fn locks(edit rng: Rng) -> List<LockedGroup> {
  loop {
    groups = List.filled_by(3, number => LockedGroup {
      key_address: first_control + if number < 2 { 1 } else { 2 },
      key_bank: if number < 2 { none } else { 1 },
      keys: List.filled_by(1 + rng.below(3), _ => u32(rng.below(5))),
      relock: u32(rng.below(5)),
      registers: [],
    })

    bank_selector = BankSelector { address: first_control }
    _ = Cache(Chip { registers: [], bank_selector, locked_groups: groups }) catch mistake {
      expect mistake is :bad_keys(_) | :keys_clash(_)
      continue
    }

    return groups
  }
}

fn fields_of(register: Register, width: Int, edit rng: Rng) -> List<Field> {
  is_plain = rng.chance(0.5)
  var fields = List<Field>(), shift = 0
  while shift < width {
    size = if fields.size == 3 { width - shift } else { 1 + rng.below(width - shift) }
    is_setting = is_plain or rng.chance(0.3)
    access = if is_setting { Access.setting } else { Access.all[rng.below(Access.all.size)] }
    fields.push(Field { register, shift, width: size, access })
    shift += size
  }

  // A description is refused if it has settings that can't be restored harmlessly.
  accesses = fields.map(field => field.access)
  if accesses.has(:clear_on_write)
      or accesses.has(:queue)
      or (accesses.has(:live) and accesses.has(:clear_on_read)) {
    for edit field in fields {
      if field.access is :setting { field.access = :status }
    }
  }

  fields
}
