// Converts between a field's bits and the number that they are in two's complement.

// How many bits a wide value, or a field of one, has.
pub type WideWidth = Int where 1 <= it <= 64

// A number was refused because it doesn't fit. That changes nothing, and doesn't use the bus.
pub data OutOfRange { number: i128 }

OutOfRange is Shown {
  fn text(self) -> Text { "{@number} doesn't fit in the value or field" }
}

// Returns a number whose lowest bits are set.
pub fn ones(width: WideWidth) -> u64 { u64.max_value() >> (64 - width) }

pub fn to_signed(bits: u64, width: WideWidth) -> Int {
  require bits <= ones(width)
  claim result == if bits < 1 << (width - 1) { bits } else { bits - (1 << width) }

  if bits <= ones(width) >> 1 { Int(bits) } else { -1 - Int(ones(width) - bits) }
}

pub fn from_signed(number: Int, width: WideWidth) -> u64 fails OutOfRange {
  claim succeeds == (-(1 << (width - 1)) <= number < 1 << (width - 1))
  claim if succeeds { result <= ones(width) and to_signed(result, width) == number }

  largest = Int(ones(width) >> 1)
  if number > largest or number < -1 - largest { fail OutOfRange { number } }
  if number >= 0 { u64(number) } else { ones(width) - u64(-1 - number) }
}
