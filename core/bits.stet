// Works out the word that changes some bits of a register and disturbs none of the others.
import ./description { Access }

// The bits of one register, sorted by how they behave.
pub type Bits {
  pub readonly setting: u32 = 0,
  pub readonly status: u32 = 0,
  pub readonly live: u32 = 0,
  pub readonly clear_on_read: u32 = 0,
  pub readonly clear_on_one: u32 = 0,
  pub readonly clear_on_zero: u32 = 0,
  pub readonly clear_on_write: u32 = 0,
  pub readonly trigger: u32 = 0,
  pub readonly reset: u32 = 0,
  pub readonly queue: u32 = 0,
}
  // No bit behaves in two ways.
  claim every a: Access {
    every b: Access { a == b or @having(a) & @having(b) == 0 }
  }

pub fn Bits.new() -> Bits { Bits {} }

pub fn Bits.having(self, access: Access) -> u32 {
  match access {
    :setting => @setting
    :status => @status
    :live => @live
    :clear_on_read => @clear_on_read
    :clear_on_one => @clear_on_one
    :clear_on_zero => @clear_on_zero
    :clear_on_write => @clear_on_write
    :trigger => @trigger
    :reset => @reset
    :queue => @queue
  }
}

pub fn Bits.all(self) -> u32 { @setting | @volatile() }

// Returns the bits that the hardware can change.
pub fn Bits.volatile(self) -> u32 {
  claim (result != 0) == any access: Access { access != :setting and @having(access) != 0 }

  @status | @live | @clear_on_read | @clear_on_one | @clear_on_zero | @clear_on_write | @trigger
    | @reset | @queue
}

// Whether no read or write can clear an event, start an action or touch a queue.
pub fn Bits.has_no_effects(self) -> Bool {
  @clear_on_read | @clear_on_one | @clear_on_zero | @clear_on_write | @trigger | @reset | @queue
    == 0
}

pub fn Bits.writable(self) -> u32 { @all() & ~(@status | @clear_on_read) }

// Gives an access to those bits of the mask that don't have one yet.
pub fn Bits.assign(edit self, mask: u32, access: Access) {
  claim @having(access) == (old self).having(access) | (mask & ~(old self).all())
  claim @all() == (old self).all() | mask
  claim if mask & ~@having(access) == 0 { @having(access) == (old self).having(access) | mask }
  claim every other: Access {
    other == access or @having(other) == (old self).having(other)
  }

  free = mask & ~@all()
  match access {
    :setting => @setting |= free
    :status => @status |= free
    :live => @live |= free
    :clear_on_read => @clear_on_read |= free
    :clear_on_one => @clear_on_one |= free
    :clear_on_zero => @clear_on_zero |= free
    :clear_on_write => @clear_on_write |= free
    :trigger => @trigger |= free
    :reset => @reset |= free
    :queue => @queue |= free
  }
}

// Returns the word that keeps the settings in `value`, and asks the chip for nothing else.
pub fn Bits.quiet_word(self, value: u32) -> u32 {
  claim @disturbed_by_write(result) == @clear_on_write | @queue
  claim result & @setting == value & @setting
  claim @is_quiet(result)

  (value & @setting) | @clear_on_zero
}

// Whether none of the word's bits clears an event or starts an action.
pub fn Bits.is_quiet(self, word: u32) -> Bool {
  claim result == (@events_cleared(word) | @actions_started(word) == 0)

  word & (@clear_on_one | @clear_on_zero | @trigger | @reset) == @clear_on_zero
}

// Returns the word that writes `value` to the bits in `mask`. The other settings are taken from
// `cached`, and the other live bits from `current`, which was just read from the chip.
pub fn Bits.changing_word(self, mask: u32, value: u32, cached: u32, current: u32) -> u32 {
  claim result & mask == value & mask
  claim (result ^ cached) & @setting & ~mask == 0
  claim (result ^ current) & @live & ~mask == 0
  claim (@events_cleared(result) | @actions_started(result)) & ~mask == 0
  claim if @can_change_alone(mask) {
    @disturbed_by_write(result) == @disturbed_by_write(value) & mask
  }

  claim @quiet_word(result) == @with_settings(@quiet_word(cached), mask, value)

  (value & mask) | ((@quiet_word(cached) | (current & @live)) & ~mask)
}

// Whether the bits in the mask can be read without losing anything in the others.
pub fn Bits.can_read_alone(self, mask: u32) -> Bool { (@clear_on_read | @queue) & ~mask == 0 }

// Whether the register has to be read before the bits in the mask are changed.
pub fn Bits.must_read_to_change(self, mask: u32) -> Bool { @live & ~mask != 0 }

// Whether the bits in the mask can be changed without losing anything in the others.
pub fn Bits.can_change_alone(self, mask: u32) -> Bool {
  (@clear_on_write | @queue) & ~mask == 0 and (not @must_read_to_change(mask) or @can_read_alone(0))
}

// What the chip does with a word, in the datasheet's terms. Only claims use these.

pub spec fn Bits.events_cleared(self, word: u32) -> u32 {
  (word & @clear_on_one) | (~word & @clear_on_zero)
}

pub spec fn Bits.actions_started(self, word: u32) -> u32 { word & (@trigger | @reset) }

// The bits in which writing the word clears an event, starts an action or feeds a queue.
pub spec fn Bits.disturbed_by_write(self, word: u32) -> u32 {
  @events_cleared(word) | @actions_started(word) | @clear_on_write | @queue
}

pub spec fn Bits.disturbed_by_read(self) -> u32 { @clear_on_read | @queue }

// Returns the word with those of its settings that are in the mask taken from `value`.
pub spec fn Bits.with_settings(self, word: u32, mask: u32, value: u32) -> u32 {
  (word & ~(mask & @setting)) | (value & mask & @setting)
}

pub proof fn other_bits_do_nothing(bits: Bits, word: u32, value: u32) {
  spec whole = u32.max_value()
  claim bits.can_change_alone(bits.all())
  claim value & bits.all() & bits.reset == value & bits.reset
  claim bits.with_settings(word, bits.all(), value) == bits.with_settings(word, whole, value)
  claim bits.disturbed_by_write(value) & bits.all() == bits.disturbed_by_write(value) & whole
}

pub proof fn whole_word_replaces_settings(bits: Bits, word: u32, value: u32) {
  require word == bits.quiet_word(word)
  claim bits.with_settings(word, bits.all(), value) == bits.quiet_word(value)

  prove bits.having(:setting) & bits.having(:clear_on_zero) == 0
}

pub proof fn only_settings_are_stored(
  bits: Bits,
  access: Access,
  word: u32,
  mask: u32,
  value: u32,
) {
  require mask & ~bits.having(access) == 0
  claim access is :setting or bits.with_settings(word, mask, value) == word

  prove access is :setting or bits.having(access) & bits.having(:setting) == 0
}

pub proof fn resets_only_if_asked(bits: Bits, mask: u32, value: u32, cached: u32, current: u32) {
  spec word = bits.changing_word(mask, value, cached, current)
  claim word & bits.reset == value & mask & bits.reset
}

pub proof fn nothing_is_disturbed(bits: Bits, mask: u32, word: u32) {
  claim if bits.has_no_effects() {
    bits.disturbed_by_write(word) == 0
      and bits.disturbed_by_read() == 0
      and bits.reset == 0
      and bits.can_change_alone(mask)
  }
}

pub proof fn other_bits_store_nothing(bits: Bits, word: u32, mask: u32, value: u32) {
  claim bits.with_settings(word, mask & bits.all(), value) == bits.with_settings(word, mask, value)
}
