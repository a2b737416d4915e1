const control = Register { address: 0 }

test "a field is found in its register" {
  gain = Field { register: control, shift: 4, width: 3 }
  expect gain.mask() == 0x70
  expect gain.extract(0xd5) == 5
}

test "a field can reach the top bit" {
  expect Field { register: control, shift: 0, width: 32 }.mask() == 0xffff_ffff
  expect Field { register: control, shift: 31 }.extract(0x8000_0000) == 1
}
