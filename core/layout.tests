import ./description { BankSelector, LockedGroup }

const control = Register { address: 0x10, default: 0x04 }

fn with_fields(take fields: List<Field>) -> Layout { Layout(Chip { registers: [control], fields }) }

test "bits outside every field have the register's access" {
  layout = with_fields([Field { register: control, shift: 7, access: :status }])
  expect layout.find(control) == 0
  expect layout.slots[0].bits.status == 0x80 and layout.slots[0].bits.setting == 0x7f
}

test "only a register that was described is found" {
  layout = with_fields([])
  expect layout.find(Register { address: 0x11 }) is none
  expect layout.find(Register { ..control, access: :status }) is none
}

test "registers need their own addresses, and defaults that fit" {
  twin = Register { address: 0x10 }
  expect Layout(Chip { registers: [control, twin] }) fails :address_taken(twin)
  expect Layout(Chip { width: 2, registers: [control] }) fails :default_too_wide(control)
  expect Layout(Chip { width: 3, registers: [control] }) succeeds
}

test "every bank has to be reachable" {
  banked = Register { address: 0x20, bank: 256 }
  bank_selector = BankSelector { address: 0x7f }
  expect Layout(Chip { width: 9, registers: [banked] }) fails :cannot_select_bank(banked)
  expect Layout(Chip { registers: [banked], bank_selector }) fails :cannot_select_bank(banked)
  expect Layout(Chip { width: 9, registers: [banked], bank_selector }) succeeds
  expect Layout(Chip {
    registers: [],
    bank_selector: BankSelector { address: 0, default: 256 },
  }) fails :default_too_wide(_)
}

test "only registers in different banks can share an address" {
  first = Register { address: 0x20, bank: 0 }
  bank_selector = BankSelector { address: 0x7f }
  expect Layout(Chip { registers: [first, Register { ..first, bank: 1 }], bank_selector }) succeeds

  clash = Register { address: each(0x10, 0x20, 0x7f), bank: 0 }
  expect Layout(Chip { registers: [first, clash, control], bank_selector }) fails :address_taken(
    clash
  )
}

test "a field has to be inside a listed register" {
  wide = Field { register: control, shift: 7, width: 2 }
  expect with_fields([wide]) fails :field_too_wide(wide)

  stray = Register { address: 0x11 }
  expect with_fields([Field { register: stray, shift: 0 }]) fails :unlisted_register(stray)
}

test "fields may overlap only if they behave alike" {
  events = Field { register: control, shift: 0, width: 4, access: :clear_on_one }
  one_event = Field { ..events, width: 1 }
  expect with_fields([events, one_event]) succeeds

  setting = Field { register: control, shift: 3, width: 2 }
  expect with_fields([events, setting]) fails :fields_disagree(setting)
}

test "settings that couldn't be restored harmlessly are refused" {
  expect with_fields([
    Field { register: control, shift: 0, access: each(:clear_on_write, :queue) },
  ]) fails :cannot_restore(control)

  counter = Field { register: control, shift: 0, access: :live }
  event = Field { register: control, shift: 1, access: :clear_on_read }
  expect with_fields([counter, event]) fails :cannot_restore(control)
  expect with_fields([each(counter, event)]) succeeds
}

const group = LockedGroup { key_address: 0x70, keys: [0xca, 0x53], registers: [control] }

fn with_groups(take locked_groups: List<LockedGroup>) -> Layout {
  Layout(Chip { registers: [control], locked_groups })
}

test "a locked group needs keys that work" {
  keys: List<u32> = each([], [0x100], [1, 0])
  expect with_groups([LockedGroup { ..group, keys }]) fails :bad_keys(_)
  expect with_groups([LockedGroup { ..group, relock: 0x100 }]) fails :bad_keys(_)
  expect with_groups([LockedGroup { ..group, key_address: 0x10 }]) fails :address_taken(control)
  expect with_groups([LockedGroup { ..group, key_bank: 1 }]) fails :cannot_select_bank(_)
}

test "the bank selector can't be a key register too" {
  bank_selector = BankSelector { address: group.key_address, default: each(0, 1) }
  chip = Chip { registers: [control], bank_selector, locked_groups: [group] }
  expect Layout(chip) fails :address_taken(_)
}

test "a locked register is listed, and in one group" {
  stray = Register { address: 0x11 }
  expect with_groups([LockedGroup { ..group, registers: [stray] }]) fails :unlisted_register(stray)
  expect with_groups([group, group]) fails :in_two_groups(control)
  expect with_groups([group, LockedGroup { ..group, keys: [1], registers: [] }]) succeeds
}

fn can_share(keys: [u32], relock: u32, other_keys: [u32], other_relock: u32) -> Bool {
  groups = [
    LockedGroup { ..group, keys: copy keys, relock },
    LockedGroup { ..group, keys: copy other_keys, relock: other_relock, registers: [] },
  ]

  _ = with_groups(copy groups[..]) catch :keys_clash(_) {
    expect with_groups(groups.reversed()) fails :keys_clash(_)
    expect with_groups([groups[0], LockedGroup { ..groups[1], key_address: 0x71 }]) succeeds
    return false
  }

  true
}

test can_share {
  [1], 2, [2], 0          => false
  [1, 2], 0, [1], 255     => false
  [1, 2, 3], 0, [2, 3], 0 => false
  [1], 0, [1], 255        => false
  [1], 2, [3, 2], 0       => false
  [1], 2, [3, 2, 1, 1], 0 => false
  [1, 4], 2, [3, 2, 1], 0 => false
  [1], 2, [3, 2, 4], 0    => true
  [1, 2], 0, [1, 3], 255  => true
  [1, 2], 0, [2, 1], 0    => true
  [1, 2], 0, [1, 2], 0    => true
}

test "a mistake says where it is" {
  field = Field { register: control, shift: 6, width: 3 }
  expect "{Mistake.field_too_wide(field)}"
    == "field 8:6 of register 0x10 is outside the chip's register width"
}
