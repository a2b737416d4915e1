fn bits_of(parts: [(u32, Access)]) -> Bits {
  var bits = Bits.new()
  for (mask, access) in parts { bits.assign(mask, access) }
  bits
}

test "changing a setting leaves events pending and triggers idle" {
  bits =
    bits_of([(0x0f, :setting), (0x10, :clear_on_one), (0x20, :clear_on_zero), (0x40, :trigger)])
  word = bits.changing_word(0x03, 0x01, cached: 0xfe, current: 0xff)
  expect word == 0x2d
  expect bits.is_quiet(word)
  expect not bits.is_quiet(word | each(u32(0x10), 0x40)) and not bits.is_quiet(0x0d)
}

test "live bits are written back as they were read" {
  bits = bits_of([(0x0f, :setting), (0xf0, :live)])
  expect bits.must_read_to_change(0x0f) and not bits.must_read_to_change(0xf0)
  expect bits.changing_word(0x0f, 0x02, cached: 0x01, current: 0x91) == 0x92
}

test "a bit keeps the first access that it's given" {
  bits = bits_of([(0x01, :trigger), (0xff, :setting)])
  expect bits.trigger == 0x01 and bits.setting == 0xfe
}

test "some fields can't be changed without losing another's event" {
  expect not bits_of([(0x01, :live), (0x02, :clear_on_write)]).can_change_alone(0x01)

  bits = bits_of([(0x01, :trigger), (0x02, :live), (0x04, :clear_on_read)])
  expect not bits.can_change_alone(0x01)
  expect bits.can_change_alone(0x02)
}
