// A driver with no cache, which makes each write singly, on a simulated chip of its own. It's the
// measure of the cache, so it uses none of the cache's code. Its chip never loses its settings.
import ../bus { Bus }
import ../regcache { Chip, Field, Register, Wide }
import ../simulator { Simulator }
import ./invented { word_of }

pub data Driver { chip: Chip, wide_values: List<Wide>, simulator: Simulator }

pub fn Driver.wide_of(self, register: Register) -> Wide? {
  @wide_values.first_where(wide => wide.registers.has(register))
}

// Returns the registers that behave as one with this one.
pub fn Driver.parts(self, register: Register) -> List<Register> {
  if @wide_of(register) is some(wide) { wide.registers } else { [register] }
}

// Returns whichever of them was described first, which stands for them all.
pub fn Driver.leader(self, register: Register) -> Register {
  wide = @wide_of(register) else return register
  @chip.registers.first_where(other => wide.registers.has(other)) else panic("they're described")
}

pub fn Driver.leaders(self) -> List<Register> {
  @chip.registers.filter(register => @leader(register) == register)
}

// Returns each of their bits as a field, from the least significant up.
pub fn Driver.bits_of(self, wide: Wide) -> List<Field> {
  is_rising = wide.order is :least_significant_first
  registers = if is_rising { wide.registers } else { wide.registers.reversed() }
  registers.flat_map(register => List.filled_by(@chip.width, shift => {
    field =
      @own_fields(register).first_where(field => field.shift <= shift < field.shift + field.width)
    Field { register, shift, access: field?.access }
  }))
}

pub fn Driver.fields_of(self, register: Register) -> List<Field> {
  @parts(register).flat_map(part => @own_fields(part))
}

fn Driver.own_fields(self, register: Register) -> List<Field> {
  @chip.fields.filter(field => field.register == register)
}

pub fn value_in(field: Field, word: u32) -> u32 { word_of(field.width, word >> field.shift) }

pub fn Driver.has_settings(self, register: Register) -> Bool {
  @fields_of(register).any(field => field.access is :setting)
}

// Whether the settings of the register's parts are those in the words.
pub fn Driver.has_settings_of(self, register: Register, words: [u32]) -> Bool {
  parts = @parts(register)
  every i, part in parts { @agree_on_settings(part, @simulator.peek(part), words[i]) }
}

pub fn Driver.words_of(self, register: Register) -> List<u32> {
  @parts(register).map(part => @simulator.peek(part))
}

// Gives the register's parts the settings in the words, as if they had never had any others.
pub fn Driver.put_settings(edit self, register: Register, words: [u32]) {
  for i, part in @parts(register) {
    for field in @own_fields(part) {
      if field.access is :setting { @simulator.poke(field, value_in(field, words[i])) }
    }
  }
}

// Returns the words that each leader's parts have at power-up.
pub fn Driver.defaults(self) -> Map<Register, List<u32>> {
  Map.of(@leaders(), leader => (leader, @parts(leader).map(part => part.default)))
}

pub fn Driver.are_defaults(self, register: Register, words: [u32]) -> Bool {
  parts = @parts(register)
  every i, part in parts { @agree_on_settings(part, part.default, words[i]) }
}

fn Driver.agree_on_settings(self, part: Register, a: u32, b: u32) -> Bool {
  @own_fields(part).all(field => field.access is not :setting or value_in(field, a ^ b) == 0)
}

pub fn Driver.differs_from_default(self, register: Register) -> Bool {
  not @has_settings_of(register, @parts(register).map(part => part.default))
}

// Returns the number in these bits of a wide value, which no read disturbs.
pub fn Driver.read_bits(self, bits: [Field]) -> u64 {
  var number: u64 = 0
  for bit in bits.reversed() {
    number = number * 2 + value_in(bit, @simulator.peek(bit.register))
  }

  number
}

pub fn Driver.write_bits(edit self, bits: [Field], number: u64) {
  for i, bit in bits { @write(bit.register, @word_for(bit, u32((number >> i) % 2))) }
}

pub fn Driver.read(edit self, register: Register) -> u32 {
  @select(register.bank)
  var values = [u32(0)]
  with Bus = edit @simulator { expect Bus.read(register.address, edit values) == :done }
  values[0]
}

// Returns the word that changes one field and leaves the rest as they are.
pub fn Driver.word_for(self, changed: Field, value: u32) -> u32 {
  var word = value << changed.shift
  for field in @own_fields(changed.register) {
    part = match field.access {
      :setting | :live => value_in(field, @simulator.peek(field.register))
      :clear_on_zero => word_of(field.width, u32.max_value())
      else => 0
    }

    word += (part << field.shift) & ~changed.mask()
  }

  word
}

pub fn Driver.write(edit self, register: Register, word: u32) {
  before = copy @simulator
  group = @chip.locked_groups.first_where(group => group.registers.has(register))
  if group is some(lock) {
    for key in lock.keys { @send(lock.key_bank, lock.key_address, key) }
  }

  @send(register.bank, register.address, word)
  if group is some(lock) { @send(lock.key_bank, lock.key_address, lock.relock) }

  if @resets(register, word) { @keep_settings_of(before) }
}

pub fn Driver.resets(self, register: Register, word: u32) -> Bool {
  @fields_of(register).any(field => field.access is :reset and value_in(field, word) != 0)
}

pub fn Driver.cycle_power(edit self) {
  before = copy @simulator
  @simulator.cycle_power()
  @keep_settings_of(before)
}

fn Driver.keep_settings_of(edit self, other: Simulator) {
  for field in @chip.fields {
    if field.access is :setting {
      @simulator.poke(field, value_in(field, other.peek(field.register)))
    }
  }
}

fn Driver.send(edit self, bank: u16?, address: u32, word: u32) {
  @select(bank)
  with Bus = edit @simulator { expect Bus.write(address, [word]) == :done }
}

fn Driver.select(edit self, bank: u16?) {
  number = bank else return
  with Bus = edit @simulator {
    expect Bus.write(invented.first_control, [u32(number)]) == :done
  }
}
