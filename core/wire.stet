// Makes the transfers, selects their banks and works the locks. Nothing else uses the bus.
import ../bus { Bus }
import ./description { BankSelector, Chip, LockedGroup, Register }

// A transfer didn't finish, so any part of it may have arrived.
pub data BusFailed {}

BusFailed is Shown {
  fn text(self) -> Text { "a transfer on the bus failed" }
}

pub type Wire {
  selector: BankSelector?,
  // The bank that's selected, or none if that isn't known.
  bank: u16?,
  groups: List<LockedGroup>,
  // The group that's known to be unlocked.
  unlocked: Size? = none,
  // Every group that may be unlocked, or may have had some of its keys.
  to_relock: List<Size> = [],
}

// Returns the wire to a chip that has just powered up.
pub fn Wire.new(chip: Chip) -> Wire {
  Wire {
    selector: chip.bank_selector,
    bank: chip.bank_selector?.default,
    groups: chip.locked_groups,
  }
}

pub fn Wire.assume_power_up(edit self) {
  @bank = @selector?.default
  @unlocked = none
  @to_relock.clear()
}

pub fn Wire.assume_nothing(edit self) {
  @bank = none
  @unlocked = none
  @to_relock = List.filled_by(@groups.size, number => number)
}

// Whether the register can be reached without changing banks.
pub fn Wire.can_see(self, register: Register) -> Bool {
  register.bank is none or register.bank == @bank
}

pub fn Wire.read(edit self, first: Register, edit values: [u32]) fails BusFailed {
  @select(first.bank)
  @check(Bus.read(first.address, edit values) is :done)
}

pub fn Wire.write(edit self, first: Register, values: [u32]) fails BusFailed {
  @select(first.bank)
  @check(Bus.write(first.address, values) is :done)
}

// Unlocks this group, if there is one, and locks any other.
pub fn Wire.unlock_only(edit self, group: Size?) fails BusFailed {
  if group is not none and group == @unlocked { return }
  @lock_all()
  number = group else return
  @to_relock.push(number)
  for i in 0..@groups[number].keys.size {
    @write(@groups[number].key_register(), [@groups[number].keys[i]])
  }

  @unlocked = number
}

pub fn Wire.lock_all(edit self) fails BusFailed {
  @unlocked = none
  while @to_relock.last() is some(number) {
    @write(@groups[number].key_register(), [@groups[number].relock])
    _ = @to_relock.pop()
  }
}

fn Wire.select(edit self, bank: u16?) fails BusFailed {
  number = bank else return
  if @bank == number { return }
  selector = @selector else panic("a chip with banks was checked to have a selector")
  @check(Bus.write(selector.address, [u32(number)]) is :done)
  @bank = number
}

fn Wire.check(edit self, is_done: Bool) fails BusFailed {
  if is_done { return }
  @bank = none
  @unlocked = none
  fail BusFailed {}
}
