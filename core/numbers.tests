test to_signed {
  0, 1                      => 0
  1, 1                      => -1
  0x7f, 8                   => 127
  0x80, 8                   => -128
  4083, 12                  => -13
  0x7fff_ffff_ffff_ffff, 64 => Int.max_value()
  0x8000_0000_0000_0000, 64 => Int.min_value()
  0xffff_ffff_ffff_ffff, 64 => -1
}

test "a signed number fits from half the range below zero to just under half above" {
  width = each(1..64)
  half = 1 << (width - 1)
  expect from_signed(half - 1, width) == u64(half - 1) and from_signed(-half, width) == u64(half)
  number = each(half, -half - 1, Int.max_value(), Int.min_value())
  expect from_signed(number, width) fails OutOfRange { number }
}

test "every Int fits in 64 bits" (number: Int) {
  expect from_signed(number, 64) == u64.wrap(number)
}
