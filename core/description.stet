// What a driver's author copies from the datasheet. It's all plain data, so it can be constants.
import ./numbers { WideWidth, ones, to_signed }

// How a bit behaves.
pub type Access =
  | setting  // It keeps what's written, and only a write changes it.
  | status  // The hardware sets it, and writes are ignored.
  | live  // It can be written, and the hardware changes it too, as with a counter.
  | clear_on_read  // An event that any read of its register clears. Writes are ignored.
  | clear_on_one  // An event that's cleared by writing 1 to it.
  | clear_on_zero  // An event that's cleared by writing 0 to it.
  | clear_on_write  // An event that any write to its register clears.
  | trigger  // Writing 1 starts an action, and writing 0 does nothing.
  | reset  // A trigger that resets the chip or powers it down, so that it loses its settings.
  | queue  // Each read takes an item and each write adds one, as with a FIFO's data port.

// How many bits a register or a field has.
pub type Width = Int where 1 <= it <= 32

pub data Register {
  address: u32,
  // What the bank selector has to hold, or none if the register is there in every bank.
  bank: u16? = none,
  // What it holds when the chip powers up.
  default: u32 = 0,
  // How its bits behave, unless one of the chip's fields gives them another access.
  access: Access = :setting,
  // Whether it matters when it's written, as with an enable bit or a latch. Each write to it is
  // sent at once, and never as part of a burst. Unless it's direct, the pending changes go first.
  is_ordered: Bool = false,
}

pub Register is Shown {
  fn text(self) -> Text {
    name = "register 0x{@address.hex(2)}"
    if @bank is some(bank) { "{name} in bank {bank}" } else { name }
  }
}

// Whether a burst that reaches the other register goes on to this one.
pub fn Register.follows(self, other: Register) -> Bool {
  @bank == other.bank and Int(@address) == Int(other.address) + 1
}

// Neighboring bits of a register, of which `shift` is the lowest.
pub data Field {
  register: Register,
  shift: Size,
  width: Width = 1,
  // How its bits behave, or none if they behave as the register says.
  access: Access? = none,
} where shift + width <= 32

pub fn Field.actual_access(self) -> Access { @access else @register.access }

pub Field is Shown {
  fn text(self) -> Text { "field {@shift + @width - 1}:{@shift} of {@register}" }
}

// Returns a word whose lowest bits are set.
pub fn low_bits(width: Width) -> u32 { u32.max_value() >> (32 - width) }

// Returns the field's bits, where they are in the register.
pub fn Field.mask(self) -> u32 {
  claim every bit in 0..32 {
    ((result >> bit) & 1 == 1) == (@shift <= bit < @shift + @width)
  }

  low_bits(@width) << @shift
}

// Returns the field's part of a value that was read from its register.
pub fn Field.extract(self, word: u32) -> u32 {
  claim result << @shift == word & @mask()

  (word >> @shift) & low_bits(@width)
}

// The same, in two's complement.
pub fn Field.extract_signed(self, word: u32) -> Int { to_signed(@extract(word), @width) }

// Which end of a wide value is at its lowest address.
pub type Order = most_significant_first | least_significant_first

// Two or more registers that hold one number of up to 64 bits, and always cross the bus together.
// They're listed from the lowest address up.
pub data Wide { registers: List<Register>, order: Order } where not registers.is_empty()

// Returns where the lowest bit of the register at this position is in the number.
pub fn Wide.shift_of(self, position: Size, width: Width) -> Int {
  match @order {
    :most_significant_first => (@registers.size - 1 - position) * width
    :least_significant_first => position * width
  }
}

// Returns an ordinary field as bits of the wide value, or none if it isn't in one of its registers.
pub fn Wide.locate(self, field: Field, chip: Chip) -> WideField? {
  shift = @shift_of(try @registers.find(field.register), chip.width) + field.shift
  if field.shift + field.width > chip.width or shift + field.width > 64 { return none }
  WideField { value: self, shift, width: field.width }
}

// Neighboring bits of a wide value that have one access, even across its registers. `shift` is the
// lowest, counting from the number's least significant bit.
pub data WideField { value: Wide, shift: Size, width: WideWidth = 1 } where shift + width <= 64

// Returns the field's bits, where they are in the number.
pub fn WideField.mask(self) -> u64 {
  claim every bit in 0..64 {
    ((result >> bit) & 1 == 1) == (@shift <= bit < @shift + @width)
  }

  ones(@width) << @shift
}

// Returns the field's part of a number that was read from its wide value.
pub fn WideField.extract(self, number: u64) -> u64 {
  claim result << @shift == number & @mask()

  (number >> @shift) & ones(@width)
}

// The same, in two's complement.
pub fn WideField.extract_signed(self, number: u64) -> Int { to_signed(@extract(number), @width) }

// The register that chooses a bank. It's there in every bank, and only the cache writes it, so it
// isn't listed with the others.
pub data BankSelector { address: u32, default: u16 = 0 }

// Registers that ignore writes until their keys are written. They're locked at power-up, can always
// be read, and stay unlocked until `relock` is written.
pub data LockedGroup {
  // Where the keys go. Only the cache writes that register, so it isn't listed with the others.
  // Several groups may share it, if what one writes there can't unlock another.
  key_address: u32,
  key_bank: u16? = none,
  keys: List<u32>,
  relock: u32 = 0,
  registers: List<Register>,
}

pub fn LockedGroup.key_register(self) -> Register {
  Register { address: @key_address, bank: @key_bank }
}

pub data Chip {
  // How many bits each register has.
  width: Width = 8,
  registers: List<Register>,
  // A field that behaves as its register says doesn't have to be listed.
  fields: List<Field> = [],
  bank_selector: BankSelector? = none,
  locked_groups: List<LockedGroup> = [],
}

// What a description means. Only claims use the rest.

// Returns the bits of a register that the description gives this access.
pub spec fn Chip.bits_having(self, register: Register, access: Access) -> u32 {
  unlisted = low_bits(@width) & ~listed_bits(@fields, register)
  listed_as(@fields, register, access) | if register.access == access { unlisted } else { 0 }
}

pub spec fn listed_bits(fields: [Field], register: Register) -> u32 {
  last = fields.last() else return 0
  earlier = listed_bits(fields[..fields.size - 1], register)
  if last.register == register { earlier | last.mask() } else { earlier }
}

pub spec fn listed_as(fields: [Field], register: Register, access: Access) -> u32 {
  last = fields.last() else return 0
  earlier = listed_as(fields[..fields.size - 1], register, access)
  has_access = last.access == access or (last.access is none and register.access == access)
  if last.register == register and has_access { earlier | last.mask() } else { earlier }
}

// Whether the register has a bit that's anything but a setting.
pub spec fn Chip.is_volatile(self, register: Register) -> Bool {
  any access: Access { access != :setting and @bits_having(register, access) != 0 }
}

// Returns the bits of the number that go in the register at this position, with others above them.
pub spec fn Wide.word_at(self, position: Size, width: Width, number: u64) -> u32 {
  shift = @shift_of(position, width)
  if 0 <= shift < 64 { u32.wrap(number >> shift) } else { 0 }
}

// Whether one transfer could reach both.
pub spec fn Register.overlaps(self, other: Register) -> Bool {
  @address == other.address and (@bank is none or other.bank is none or @bank == other.bank)
}

// Whether no transfer could mean two things: two registers, a register and a key, and so on.
pub spec fn Chip.has_distinct_addresses(self) -> Bool {
  (every j in 0..@registers.size {
    every i in 0..j { not @registers[i].overlaps(@registers[j]) }
  })
    and (every register in @registers { @bank_selector?.address != register.address })
    and every group in @locked_groups {
      key = group.key_register()
      @bank_selector?.address != key.address
        and (every register in @registers { not key.overlaps(register) })
    }
}
