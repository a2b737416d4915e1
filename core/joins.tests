import ./description { Access, BankSelector, Chip, Field, LockedGroup, Order, Wide }
import ./layout { Layout }

const low = Register { address: 1 }
const high = Register { address: 2 }
const next = Register { address: 3 }

fn wide(take registers: List<Register>) -> Wide {
  Wide { registers, order: :least_significant_first }
}

fn joined(registers: [Register], width: Width = 8, max_burst: BurstSize = 100) -> Layout {
  chip = Chip { width, registers, bank_selector: BankSelector { address: 0x7f } }
  Layout(chip, [wide(registers)], max_burst)
}

test "a wide value's slots are together, wherever its registers were described" {
  access = each(Access.setting, :live)
  top = Register { ..high, access }
  value = Wide { registers: [low, top], order: each(Order.all) }
  layout = Layout(Chip { registers: [top, Register { ..next, access }, low] }, [value])
  expect layout.find_wide(value) == 0 and [0, 1, 2].map(at => layout.span(at).end) == [2, 2, 3]
  expect layout.slots[0].can_wait() == (access is :setting)
  expect layout.slots[0].shift == if value.order is :most_significant_first { 8 } else { 0 }
}

test "only a wide value that was described is found" {
  layout = Layout(Chip { registers: [low, high, next] }, [wide([low, high])])
  registers: List<Register> = each([low], [next], [high, low], [high, next], [low, high, next])
  expect layout.find_wide(wide(registers)) is none
  expect layout.find_wide(Wide { registers: [low, high], order: :most_significant_first }) is none
}

test "a wide value has two or more listed registers, which are in no other" {
  expect joined([low]) fails BadJoin.only_register(low)
  expect Layout(Chip { registers: [low] }, [wide([low, high])]) fails :unlisted_register(high)
  chip = Chip { registers: [low, high, next] }
  expect Layout(chip, [wide([low, high]), wide([high, next])]) fails :in_two_values(high)
  expect Layout(chip, [wide([low, high]), wide([low, high])]) fails :in_two_values(low)
}

test "its addresses rise one at a time" {
  expect joined([low, next]) fails :not_consecutive(next)
  expect joined([high, low]) fails :not_consecutive(low)
  expect Layout(Chip { registers: [low] }, [wide([low, low])]) fails :not_consecutive(low)

  last = Register { address: u32.max_value() }
  expect joined([Register { address: last.address - 1 }, last]) succeeds
  expect joined([last, Register { address: 0 }]) fails :not_consecutive(_)
}

test "its registers share their bank, their group and whether they're ordered" {
  banked = Register { ..high, bank: 1 }
  expect joined([Register { ..low, bank: each(none, 0) }, banked]) fails :in_another_bank(banked)
  expect joined([Register { ..low, bank: 1 }, banked]) succeeds

  ordered = Register { ..high, is_ordered: true }
  expect joined([low, ordered]) fails :partly_ordered(ordered)
  expect joined([ordered, next]) fails :partly_ordered(next)
  expect joined([ordered, Register { ..next, is_ordered: true }]) succeeds

  group = LockedGroup { key_address: 0x70, keys: [1], registers: [low] }
  other = LockedGroup { key_address: 0x71, keys: [1], registers: [high] }
  chip = Chip { registers: [low, high], locked_groups: each([group], [other], [group, other]) }
  expect Layout(chip, [wide([low, high])]) fails :in_another_group(high)
}

test "it holds only settings, status and live bits" {
  access = each(Access.all)
  register = Register { ..high, access: :status }
  chip = Chip { registers: [low, register], fields: [Field { register, shift: 3, access }] }
  if access is :setting | :status | :live {
    expect Layout(chip, [wide([low, register])]) succeeds
  } else {
    expect Layout(chip, [wide([low, register])]) fails :has_side_effects(register)
  }
}

test "it fits in 64 bits, and in one burst" {
  width = each(1..=32)
  most = 64 / width
  registers = List.filled_by(most + 1, at => Register { address: u32(at) })
  (last, extra) = (registers[most - 1], registers[most])
  expect joined(registers[..most], width, max_burst: most) succeeds
  expect joined(registers, width) fails :over_64_bits(extra)
  expect joined(registers[..most], width, most - 1) fails :over_burst_limit(last)
}

test "a bad join says where it is" {
  expect "{BadJoin.in_two_values(high)}" == "register 0x02 is in two wide values"
}
