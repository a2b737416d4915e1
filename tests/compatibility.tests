// Code that a driver may already have. It stops compiling if one of these types gains a case or a
// field, or one of these calls gains a failure.
import ../bus { Bus }
import ../regcache { BusFailed, Cache, Chip, Field, Mistake, ReadFailed, Refusal, Register }
import ../simulator { Simulator }

const control = Register { address: 0 }
const chip = Chip { registers: [control] }

fn open(described: Chip) -> Cache fails Mistake {
  Chip { width, registers, fields, bank_selector, locked_groups } = described
  Cache(Chip { width, registers, fields, bank_selector, locked_groups })
}

fn bump(edit cache: Cache) -> u32 fails Refusal | BusFailed {
  enable = Field { register: control, shift: 0 }
  cache.write(control, cache.read(control) + 2)
  cache.set(enable, cache.get(enable) + 1)
  cache.read(control)
}

fn poll(edit cache: Cache) -> List<u32> fails Refusal {
  cache.read_many([control]) catch ReadFailed { values } { values }
}

fn too_wide_value(refusal: Refusal) -> u32? {
  match refusal {
    :too_wide(value) => value
    :not_described(_) | :read_only(_) | :not_clearable(_) | :would_lose_events(_) => none
    :asleep | :not_asleep => none
  }
}

fn culprit(mistake: Mistake) -> Register {
  match mistake {
    :field_too_wide(field) | :fields_disagree(field) => field.register
    :address_taken(at) | :cannot_select_bank(at) | :default_too_wide(at) => at
    :unlisted_register(at) | :cannot_restore(at) | :bad_keys(at) => at
    :in_two_groups(at) | :keys_clash(at) => at
  }
}

test "a driver that knows nothing of wide values still works" with Bus = Simulator(chip) {
  var cache = open(chip)
  expect bump(edit cache) == 3 and poll(edit cache) == [3]
  expect too_wide_value(:too_wide(256)) == 256 and culprit(:bad_keys(control)) == control
}
