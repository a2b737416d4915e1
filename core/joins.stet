// Says which registers can be joined into a wide value.
import ./bursts { BurstSize }
import ./description { Register, Width }
import ./layout { Slot }

// What's wrong with a wide value. It isn't a Mistake, since a driver may match every case of that.
pub type BadJoin =
  | only_register(Register)
  | in_two_values(Register)
  | in_another_bank(Register)
  | not_consecutive(Register)
  | in_another_group(Register)
  | partly_ordered(Register)
  | has_side_effects(Register)
  | over_64_bits(Register)
  | over_burst_limit(Register)

BadJoin is Shown {
  fn text(self) -> Text {
    match self {
      :only_register(register) => "{register} is the only one in its wide value"
      :in_two_values(register) => "{register} is in two wide values"
      :in_another_bank(register) => "{register} isn't in the bank where its wide value starts"
      :not_consecutive(register) => "{register} doesn't follow the one before it in its wide value"
      :in_another_group(register) => "{register} isn't locked as the start of its wide value is"
      :partly_ordered(register) => "{register} isn't ordered as the start of its wide value is"
      :has_side_effects(register) =>
        "{register} is in a wide value, which can only have settings, status and live bits"
      :over_64_bits(register) => "{register} takes its wide value past 64 bits"
      :over_burst_limit(register) => "{register} takes its wide value past the link's max_burst"
    }
  }
}

pub fn check_join(parts: [Slot], width: Width, max_burst: BurstSize) fails BadJoin {
  first = parts[0]
  if parts.size == 1 { fail :only_register(first.register) }
  for i, part in parts {
    register = part.register
    if part.value.is_wide() { fail :in_two_values(register) }
    if register.bank != first.register.bank { fail :in_another_bank(register) }
    if register.address != first.register.address + i { fail :not_consecutive(register) }
    if part.group != first.group { fail :in_another_group(register) }
    if register.is_ordered != first.register.is_ordered { fail :partly_ordered(register) }
    if not part.bits.has_no_effects() { fail :has_side_effects(register) }
    if (i + 1) * width > 64 { fail :over_64_bits(register) }
    if i + 1 > max_burst { fail :over_burst_limit(register) }
  }
}
