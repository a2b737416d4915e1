// Makes the transfers. Nothing else in the cache uses the bus.
import ../bus { Bus }
import ./description { Register }

// A transfer didn't finish, so any part of it may have arrived.
pub data BusFailed {}

BusFailed is Shown {
  fn text(self) -> Text { "a transfer on the bus failed" }
}

pub type Wire {}

pub fn Wire.new() -> Wire { Wire {} }

pub fn Wire.read(edit self, first: Register, edit values: [u32]) fails BusFailed {
  if Bus.read(first.address, edit values) is not :done { fail BusFailed {} }
}

pub fn Wire.write(edit self, first: Register, values: [u32]) fails BusFailed {
  if Bus.write(first.address, values) is not :done { fail BusFailed {} }
}
