// The steps of a run in model.tests, and what each asks of an invented chip.
import ../regcache { Field, Refusal, Register, WideField }
import ./invented { word_of }
import ./plain { Driver }

pub type Action =
  | set
  | clear
  | write
  | get
  | read
  | read_many
  | read_direct
  | write_direct
  | flush
  | drop
  | hardware
  | sleep
  | wake
  | rewrite
  | fault
  | power_cut

pub data Step { action: Action, pick: u8, value: u32 }

// A step, with what it picks on one chip.
pub data Request {
  action: Action,
  value: u32,
  field: Field,
  // The register that stands for the one that the step uses.
  own: Register,
  is_reset: Bool,
  wide_field: WideField?,
  listed: List<Register>,
}

pub type Outcome = answered(List<u64>) | refused(Refusal) | bus_failed(List<u64>)

pub fn Request.new(step: Step, plain: Driver) -> Request {
  field = plain.chip.fields[step.pick % plain.chip.fields.size]
  Request {
    action: step.action,
    value: step.value,
    field,
    own: plain.leader(field.register),
    is_reset: is_reset(plain, field, step),
    wide_field: wide_field(plain, field, step),
    listed: listed(plain, field, step),
  }
}

pub fn Request.is_direct(self) -> Bool { @action is :read_direct | :write_direct }

// Whether it's an ordinary call that writes a register of its own.
pub fn Request.is_change(self) -> Bool { @action is :set | :clear | :write }

pub fn Request.number_for(self, field: WideField) -> u64 {
  (u64(@value) *% 0x9e37_79b9_7f4a_7c15) >> (64 - field.width)
}

// Whether the step asks for a reset, whether or not that gets as far as the bus.
fn is_reset(plain: Driver, field: Field, step: Step) -> Bool {
  match step.action {
    :set => field.access is :reset and word_of(field.width, step.value) != 0
    :write | :write_direct => plain.resets(field.register, step.value)
    else => false
  }
}

// Returns the bits of a wide value that the step uses. For a `get` or a `set`, that's a run around
// its field, or none if it uses the ordinary field.
fn wide_field(plain: Driver, field: Field, step: Step) -> WideField? {
  value = try plain.wide_of(field.register)
  bits = plain.bits_of(value)
  if step.action is :read | :write { return WideField { value, shift: 0, width: bits.size } }
  if step.action is not :get | :set or step.value % 3 == 0 { return none }

  var start =
    try bits.find_where(bit => bit.register == field.register and bit.shift == field.shift)
  var end = start + 1
  for _ in 0..step.value % 37 {
    if start > 0 and bits[start - 1].access == field.access { start -= 1 }
  }

  for _ in 0..step.value % 41 {
    if end < bits.size and bits[end].access == field.access { end += 1 }
  }

  WideField { value, shift: start, width: end - start }
}

// Returns what to read together. If it's two stretches, they may overlap or be in different banks.
fn listed(plain: Driver, field: Field, step: Step) -> List<Register> {
  stretch = neighbors(plain, field.register)
  if step.value % 2 == 0 { return stretch }
  stretch + neighbors(plain, plain.chip.registers[step.value / 2 % plain.chip.registers.size])
}

fn neighbors(plain: Driver, first: Register) -> List<Register> {
  var leaders = plain.chip.registers
    .filter(
      other => other.bank == first.bank and first.address <= other.address < first.address + 3
    )
    .sorted_by(other => other.address)
    .map(other => plain.leader(other))
  leaders.dedup()
  leaders
}
