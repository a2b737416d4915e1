// What each call should answer or be refused with, worked out on the plain driver.
import ../regcache { Field, Register, WideField }
import ../simulator { Simulator }
import ./invented { as_written, word_of }
import ./plain { Driver, value_in }
import ./steps { Outcome, Request }

pub data Reference { plain: Driver, is_asleep: Bool = false }

// `chip` is the cache's, which answers a direct read. `held_back` has what a drop goes back to.
pub fn Reference.run(
  edit self,
  request: Request,
  chip: Simulator,
  held_back: Map<Register, List<u32>>,
) -> Outcome {
  if request.wide_field is some(part) { return @run_wide(part, request) }
  field = request.field
  fields = @plain.fields_of(field.register)
  others = fields.filter(other => other != field).map(other => other.access)
  match request.action {
    :get => {
      if others.has(:clear_on_read) or others.has(:queue) {
        return :refused(:would_lose_events(as_written(field)))
      }

      outcome = @read([field.register])
      :answered(words) = outcome else return outcome
      is_part = @plain.wide_of(field.register) is not none
      word = if is_part { @plain.simulator.peek(field.register) } else { u32(words[0]) }
      return :answered([value_in(field, word)])
    }
    :read => return @read([field.register])
    :read_many => return @read(request.listed)
    :set => return @set(field, request.value)
    :clear => {
      if field.access is not :clear_on_one | :clear_on_zero | :clear_on_write {
        return :refused(:not_clearable(as_written(field)))
      }

      return @set(field, if field.access is :clear_on_one { u32.max_value() } else { 0 })
    }
    :write => return @write(fields, word_of(@plain.chip.width, request.value))
    :read_direct | :write_direct => return @run_direct(request, chip)
    :flush => if @is_asleep { return :refused(:asleep) }
    :drop => for register, words in held_back { @plain.put_settings(register, words) }
    :sleep => {
      @plain.cycle_power()
      @is_asleep = true
    }
    :wake => if not replace(edit @is_asleep, false) { return :refused(:not_asleep) }
    :rewrite => @is_asleep = false
    :hardware | :fault | :power_cut => {}
  }

  :answered([])
}

fn Reference.run_direct(edit self, request: Request, chip: Simulator) -> Outcome {
  register = request.field.register
  if @plain.wide_of(register) is not none { return :refused(:not_described(register)) }
  if request.action is :write_direct {
    word = word_of(@plain.chip.width, request.value)
    return @write(@plain.fields_of(register), word, is_direct: true)
  }

  if @is_asleep { return :refused(:asleep) }

  // The plain driver's chip has the changes that are pending, so it only gives the side effects.
  _ = @plain.read(register)
  :answered([chip.peek(register)])
}

fn Reference.run_wide(edit self, part: WideField, request: Request) -> Outcome {
  first = part.value.registers[0]
  all = @plain.bits_of(part.value)
  bits = all[part.shift..part.shift + part.width]
  if request.action is :get | :read {
    if @is_asleep and all.any(bit => bit.access is not :setting) { return :refused(:asleep) }
    return :answered([@plain.read_bits(bits)])
  }

  if bits.all(bit => bit.access is :status) { return :refused(:read_only(first)) }
  needs_chip = first.is_ordered or all.any(bit => bit.access is :live)
  if @is_asleep and needs_chip { return :refused(:asleep) }
  @plain.write_bits(bits, request.number_for(part))
  :answered([])
}

fn Reference.read(edit self, registers: [Register]) -> Outcome {
  fields = registers.flat_map(register => @plain.fields_of(register))
  if @is_asleep and fields.any(field => field.access is not :setting) { return :refused(:asleep) }
  :answered(registers.map(register => {
    wide = @plain.wide_of(register) else return u64(@plain.read(register))
    @plain.read_bits(@plain.bits_of(wide))
  }))
}

fn Reference.set(edit self, field: Field, value: u32) -> Outcome {
  fields = @plain.fields_of(field.register)
  others = fields.filter(other => other != field).map(other => other.access)
  read_loses = others.has(:live) and fields.any(any => any.access is :clear_on_read | :queue)
  if read_loses or others.has(:clear_on_write) or others.has(:queue) {
    return :refused(:would_lose_events(as_written(field)))
  }

  @write([field], @plain.word_for(field, word_of(field.width, value)))
}

fn Reference.write(edit self, written: [Field], word: u32, is_direct: Bool = false) -> Outcome {
  register = written[0].register
  if written.all(field => field.access is :status | :clear_on_read) {
    return :refused(:read_only(register))
  }

  needs_chip = register.is_ordered or @plain.fields_of(register).any(field => acts(field, word))
  if @is_asleep and (needs_chip or is_direct) { return :refused(:asleep) }
  @plain.write(register, word)
  if @plain.resets(register, word) { @is_asleep = true }
  :answered([])
}

// Whether writing this word to the field's register does more to the field than store a setting.
fn acts(field: Field, word: u32) -> Bool {
  match field.actual_access() {
    :setting | :status | :clear_on_read => false
    :live | :clear_on_write | :queue => true
    :clear_on_one | :trigger | :reset => value_in(field, word) != 0
    :clear_on_zero => value_in(field, ~word) != 0
  }
}

// Takes every bit that isn't a setting from the cache's chip, where a failed call may have done a
// part.
pub fn Reference.copy_hardware_state(edit self, chip: Simulator) {
  for field in @plain.chip.fields {
    if field.access is :setting { continue }
    @plain.simulator.poke(field, value_in(field, chip.peek(field.register)))
  }
}
