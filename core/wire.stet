// Makes the transfers, and selects the bank that each needs. Nothing else in the cache uses the
// bus.
import ../bus { Bus }
import ./description { BankSelector, Chip, Register }

// A transfer didn't finish, so any part of it may have arrived.
pub data BusFailed {}

BusFailed is Shown {
  fn text(self) -> Text { "a transfer on the bus failed" }
}

pub type Wire {
  selector: BankSelector?,
  // The bank that's selected, or none if that isn't known.
  bank: u16?,
}

// Returns the wire to a chip that has just powered up.
pub fn Wire.new(chip: Chip) -> Wire {
  Wire { selector: chip.bank_selector, bank: chip.bank_selector?.default }
}

// Whether the register can be reached without changing banks.
pub fn Wire.can_see(self, register: Register) -> Bool {
  register.bank is none or register.bank == @bank
}

pub fn Wire.read(edit self, first: Register, edit values: [u32]) fails BusFailed {
  @select(first.bank)
  @check(Bus.read(first.address, edit values) is :done)
}

pub fn Wire.write(edit self, first: Register, values: [u32]) fails BusFailed {
  @select(first.bank)
  @check(Bus.write(first.address, values) is :done)
}

fn Wire.select(edit self, bank: u16?) fails BusFailed {
  number = bank else return
  if @bank == number { return }
  selector = @selector else panic("a chip with banks was checked to have a selector")
  @check(Bus.write(selector.address, [u32(number)]) is :done)
  @bank = number
}

fn Wire.check(edit self, is_done: Bool) fails BusFailed {
  if is_done { return }
  @bank = none
  fail BusFailed {}
}
