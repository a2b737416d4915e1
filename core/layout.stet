// Checks a chip's description, and gives each register a numbered slot.
import ./bits { Bits }
import ./description { Chip, Field, LockedGroup, Register, low_bits }

// What's wrong with a description.
pub type Mistake =
  | address_taken(Register)
  | cannot_select_bank(Register)
  | default_too_wide(Register)
  | field_too_wide(Field)
  | unlisted_register(Register)
  | fields_disagree(Field)
  | cannot_restore(Register)
  | bad_keys(Register)
  | in_two_groups(Register)
  | keys_clash(Register)

Mistake is Shown {
  fn text(self) -> Text {
    match self {
      :address_taken(register) => "{register} shares its address with another"
      :cannot_select_bank(register) => "there's no bank selector that can reach {register}"
      :default_too_wide(register) => "the default of {register} is wider than the chip's registers"
      :field_too_wide(field) => "{field} is outside the chip's register width"
      :unlisted_register(register) => "{register} isn't among the chip's registers"
      :fields_disagree(field) => "{field} overlaps a field with another access"
      :cannot_restore(register) =>
        "the settings in {register} can't be written without a side effect"
      :bad_keys(register) => "the keys for {register} are missing, too wide, or include the relock"
      :in_two_groups(register) => "{register} is in two locked groups"
      :keys_clash(register) => "what one group writes to {register} could unlock another"
    }
  }
}

pub data Slot {
  register: Register,
  bits: Bits,
  // Its position among the chip's locked groups.
  group: Size? = none,
  // Slots with the same run are at consecutive addresses, and one burst may write any span of them.
  run: Size = 0,
}

// Returns the quiet word for the settings that the register has at power-up.
pub fn Slot.default_word(self) -> u32 { @bits.quiet_word(@register.default) }

// Whether its quiet word can be written at any time and any number of times, to the same effect.
pub fn Slot.can_wait(self) -> Bool {
  not @register.is_ordered and @bits.live | @bits.clear_on_write | @bits.queue == 0
}

// The slots that can wait come first, in order of group, bank and address. The ordered ones come
// last, as they were described.
pub type Layout { pub readonly slots: List<Slot>, by_address: Map<Int, Size> }

pub fn Layout.new(chip: Chip) -> Layout fails Mistake {
  check_addresses(chip)
  slots = chip.registers.map(register => Slot { register, bits: Bits.new() })
  var layout = Layout { slots, by_address: Map() }
  layout.index_addresses()
  layout.assign_bits(chip)
  layout.assign_groups(chip)
  layout.arrange_in_runs()
  layout.index_addresses()
  layout
}

// Returns the register's slot, if the chip was described with exactly this register.
pub fn Layout.find(self, register: Register) -> Size? {
  claim if result is some(at) { at < @slots.size and @slots[at].register == register }

  at = try @by_address.get(full_address(register))
  if @slots[at].register == register { at } else { none }
}

// Returns the bank and the address as one number, which sorts by bank first.
fn full_address(register: Register) -> Int {
  page = if register.bank is some(bank) { Int(bank) + 1 } else { 0 }
  page * (1 << 32) + register.address
}

// Checks that every register can be reached, and that no transfer could mean two of them.
fn check_addresses(chip: Chip) fails Mistake {
  // Groups may share a key register with each other, but not with the selector.
  var everything = List<Register>()
  for group in chip.locked_groups { everything.push_unique(group.key_register()) }
  if chip.bank_selector is some(selector) {
    register = Register { address: selector.address, default: selector.default }
    if selector.default > low_bits(chip.width) { fail :default_too_wide(register) }
    everything.push(register)
  }

  everything.extend(chip.registers)
  var taken = Set<Int>()
  for register in everything {
    if not taken.add(full_address(register)) { fail :address_taken(register) }
  }

  for register in everything {
    bank = register.bank else continue
    if chip.bank_selector is none or bank > low_bits(chip.width) {
      fail :cannot_select_bank(register)
    }

    if taken.has(full_address(Register { ..register, bank: none })) {
      fail :address_taken(register)
    }
  }
}

fn Layout.index_addresses(edit self) {
  for at, slot in @slots { @by_address[full_address(slot.register)] = at }
}

fn Layout.assign_bits(edit self, chip: Chip) fails Mistake {
  all = low_bits(chip.width)
  for field in chip.fields {
    at = @find(field.register) else fail :unlisted_register(field.register)
    if field.mask() & ~all != 0 { fail :field_too_wide(field) }
    edit bits = @slots[at].bits
    bits.assign(field.mask(), field.access)
    if field.mask() & ~bits.having(field.access) != 0 { fail :fields_disagree(field) }
  }

  for edit slot in @slots {
    if slot.register.default > all { fail :default_too_wide(slot.register) }
    slot.bits.assign(all, slot.register.access)

    // A restore would have to choose between losing the settings and losing an event.
    if slot.bits.setting != 0 and not slot.bits.can_change_alone(slot.bits.setting) {
      fail :cannot_restore(slot.register)
    }
  }
}

fn Layout.assign_groups(edit self, chip: Chip) fails Mistake {
  for number, group in chip.locked_groups {
    check_keys(chip, group)
    for register in group.registers {
      at = @find(register) else fail :unlisted_register(register)
      if @slots[at].group is some(other) and other != number { fail :in_two_groups(register) }
      @slots[at].group = number
    }
  }
}

fn check_keys(chip: Chip, group: LockedGroup) fails Mistake {
  is_too_wide = (group.keys + [group.relock]).any(value => value > low_bits(chip.width))
  if is_too_wide or group.keys.is_empty() or group.keys.has(group.relock) {
    fail :bad_keys(group.key_register())
  }

  if could_open_by_accident(group, chip.locked_groups) { fail :keys_clash(group.key_register()) }
}

// Whether working the other locks on the group's key register could complete its keys. A failure
// can cut any keys short, but a relock always comes before the next ones. So the group is safe if
// no other lock writes the part of its keys that follows the last of their relocks.
fn could_open_by_accident(group: LockedGroup, groups: [LockedGroup]) -> Bool {
  others = groups.filter(other => {
    is_same_lock = other.keys == group.keys and other.relock == group.relock
    other.key_register() == group.key_register() and not is_same_lock
  })

  last_relock = group.keys.find_last_where(key => others.any(other => other.relock == key))
  ending = group.keys[(last_relock else -1) + 1..]
  others.any(other => any at in 0..other.keys.size - ending.size + 1 {
    other.keys[at..at + ending.size] == ending
  })
}

fn Layout.arrange_in_runs(edit self) {
  @slots.sort_by(slot => slot.rank())
  for at in 1..@slots.size {
    @slots[at].run = if can_share_burst(@slots[at - 1], @slots[at]) {
      @slots[at - 1].run
    } else {
      at
    }
  }
}

// The sort is stable, so slots of the same rank stay as they were described.
fn Slot.rank(self) -> (Int, Int, Int) {
  if @can_wait() { return (0, @group else -1, full_address(@register)) }
  if @register.is_ordered { (2, 0, 0) } else { (1, 0, 0) }
}

fn can_share_burst(earlier: Slot, later: Slot) -> Bool {
  earlier.can_wait()
    and later.can_wait()
    and earlier.group == later.group
    and later.register.follows(earlier.register)
}
