// Runs the cache beside the plain driver, on invented chips, with events, sleeps and bus faults.
import random
import ../bus { Bus }
import ../regcache {
  BusFailed, Cache, EntriesFailed, Entry, Field, Link, OutOfRange, ReadFailed, Refusal, Register,
  WideField,
}
import ../simulator { Effect, Simulator, Transfer }
import ./invented { as_written, word_of }
import ./plain { Driver, value_in }

type Action =
  | set
  | clear
  | write
  | get
  | read
  | read_many
  | read_direct
  | write_direct
  | flush
  | drop
  | hardware
  | sleep
  | wake
  | rewrite
  | fault
  | power_cut

data Step { action: Action, pick: u8, value: u32 }

// What a transfer sent to a register, or to the wide value that it's the leader of.
data Write { register: Register, words: List<u32>, is_alone: Bool, is_done: Bool }
type Outcome = answered(List<u64>) | refused(Refusal) | bus_failed(List<u64>)

// Why an ordered register has to be given its settings again.
type Debt = taking_back | repair

type Bench {
  cache: Cache,
  simulator: Simulator,
  plain: Driver,
  link: Link,
  is_asleep: Bool = false,
  // The bank that the cache last asked for, or none if it hasn't since the chip powered up.
  bank: u16? = none,
  // The registers that a failed call may have changed, since the chip's state was last known.
  in_doubt: List<Register> = [],
  debts: Map<Register, Debt> = Map(),
  is_repairing: Bool = false,
  // What each register had before the first of its changes that are still held back.
  held_back: Map<Register, List<u32>> = Map(),
  // The words of each register whose settings are sure, by the transfers so far.
  known: Map<Register, List<u32>>,
}

fn Bench.new(seed: Int, is_wide: Bool) -> Bench {
  var rng = random.new(seed)
  var chip = invented.chip(edit rng)
  link = Link { transfer_cost: u32(rng.below(6)), max_burst: 1 + rng.below(7) }
  wide_values = if is_wide { invented.wide_values(edit chip, link.max_burst, edit rng) } else { [] }
  plain = Driver { chip, wide_values, simulator: Simulator(chip) }
  described = invented.shortened(chip, edit rng)
  cache = Cache.with_wide_values(described, wide_values, link)
  Bench { cache, simulator: Simulator(described), known: plain.defaults(), plain, link }
}

fn Bench.field(self, step: Step) -> Field {
  @plain.chip.fields[step.pick % @plain.chip.fields.size]
}

// Returns the register that stands for the one that the step uses.
fn Bench.own(self, step: Step) -> Register { @plain.leader(@field(step).register) }

// Whether the step asks for a reset, whether or not that gets as far as the bus.
fn Bench.is_reset(self, step: Step) -> Bool {
  field = @field(step)
  match step.action {
    :set => field.access is :reset and word_of(field.width, step.value) != 0
    :write | :write_direct => @plain.resets(field.register, step.value)
    else => false
  }
}

// Returns the bits of a wide value that the step uses. For a `get` or a `set`, that's a run around
// its field, or none if it uses the ordinary field.
fn Bench.wide_field(self, step: Step) -> WideField? {
  field = @field(step)
  value = try @plain.wide_of(field.register)
  bits = @plain.bits_of(value)
  if step.action is :read | :write { return WideField { value, shift: 0, width: bits.size } }
  if step.action is not :get | :set or step.value % 3 == 0 { return none }

  var start =
    try bits.find_where(bit => bit.register == field.register and bit.shift == field.shift)
  var end = start + 1
  for _ in 0..step.value % 37 {
    if start > 0 and bits[start - 1].access == field.access { start -= 1 }
  }

  for _ in 0..step.value % 41 {
    if end < bits.size and bits[end].access == field.access { end += 1 }
  }

  WideField { value, shift: start, width: end - start }
}

fn number_for(field: WideField, step: Step) -> u64 {
  (u64(step.value) *% 0x9e37_79b9_7f4a_7c15) >> (64 - field.width)
}

// Returns what to read together. If it's two stretches, they may overlap or be in different banks.
fn Bench.listed(self, step: Step) -> List<Register> {
  stretch = @neighbors(@field(step).register)
  if step.value % 2 == 0 { return stretch }
  stretch + @neighbors(@plain.chip.registers[step.value / 2 % @plain.chip.registers.size])
}

fn Bench.neighbors(self, first: Register) -> List<Register> {
  var leaders = @plain.chip.registers
    .filter(
      other => other.bank == first.bank and first.address <= other.address < first.address + 3
    )
    .sorted_by(other => other.address)
    .map(other => @plain.leader(other))
  leaders.dedup()
  leaders
}

fn Bench.run(edit self, step: Step) {
  field = @field(step)
  if step.action is :hardware and field.access is not :setting {
    @simulator.poke(field, step.value)
    @plain.simulator.poke(field, step.value)
  }

  if step.action is :fault { @simulator.fail_after(step.pick % 12) }
  if step.action is :sleep { @simulator.cycle_power() }
  if step.action is :power_cut and @is_asleep {
    @simulator.cycle_power()
    @plain.cycle_power()
  }

  if @is_asleep { @bank = none }
  plain_before = copy @plain
  was_asleep = @is_asleep
  expected = @run_plain(step)
  outcome = @run_cache(step)
  (effects, expected_effects) = (@simulator.take_effects(), @plain.simulator.take_effects())
  transfers = @simulator.take_transfers()
  _ = @plain.simulator.take_transfers()
  writes = @writes_in(transfers, has_failed: outcome is :bus_failed(_))
  @expect_none_needless(writes, step)

  // Nothing that was dropped is sent, even by a transfer that fails or by a bridge.
  for write in writes {
    expect plain_before.has_settings_of(write.register, write.words)
      or @plain.has_settings_of(write.register, write.words)
      or @plain.resets(write.register, write.words[0])
  }

  // A reset never switches an output back on first.
  for write in writes {
    if @is_reset(step) and write.register.is_ordered {
      expect @plain.resets(write.register, write.words[0])
    }
  }

  is_direct = step.action is :read_direct | :write_direct
  if is_direct {
    expect_banks_selected_anew(transfers)
    @follow_direct(writes, step, plain_before, is_done: outcome is :answered(_))
  } else if transfers != []
      or (outcome is :answered(_) and step.action is :flush | :wake | :rewrite) {
    @follow_writes(writes, step, plain_before)
  } else if outcome is :answered(_) and step.action is :set | :write {
    _ = @held_back.get_or_insert(@own(step), plain_before.words_of(@own(step)))
  }

  if outcome is :answered(_) { @expect_order_kept(writes, step) }
  if not was_asleep and not is_direct and (transfers != [] or step.action is :flush) {
    @expect_debts_paid(writes, step, plain_before, has_failed: outcome is :bus_failed(_))
  }

  if step.action is :rewrite and outcome is :answered(_) {
    settings = @plain.chip.fields.filter(other => other.access is :setting)
    expect settings.all(
      setting => writes.any(write => write.register == @plain.leader(setting.register))
    )
  }

  expect transfers.all(transfer => size_of(transfer) <= @link.max_burst)
  expect effects.all(effect => @was_asked_for(effect, step))
  if step.action is :read_many and outcome is :answered(_) {
    sizes = transfers.filter(transfer => transfer is :read(_, _)).map(read => Int(size_of(read)))
    bursts = @read_bursts(@listed(step))
    expect sizes.last_items(bursts.size) == bursts
  }

  if step.action is :clear and outcome is :answered(_) {
    expect value_in(field, @simulator.peek(field.register)) == 0
  }

  if outcome is :bus_failed(values) {
    if step.action is :read_many and expected is :answered(all) {
      expect values == all[..@count_answered(@listed(step), transfers)]
    }

    // Part of the call may have happened, but nothing else, and its settings are taken back.
    expect expected is :answered(_) and effects == expected_effects.first_items(effects.size)
    (@plain, @is_asleep) = (plain_before, was_asleep)
    @in_doubt.extend(writes.map(write => write.register))
    if step.action is :rewrite
        or writes.any(write => @plain.resets(write.register, write.words[0])) {
      @in_doubt = @plain.chip.registers
    }

    if @is_asleep {
      @known.retain((register, words) => @plain.are_defaults(register, words))
    }

    @copy_hardware_state()
  } else {
    expect outcome == expected and effects == expected_effects
    if outcome is :refused(_) or step.action is :sleep | :drop {
      expect transfers == []
    } else if is_direct {
      expect @simulator.is_all_locked()
    } else if not @is_asleep and (transfers != [] or step.action is :flush | :wake | :rewrite) {
      @expect_same_chips()
      @in_doubt.clear()
      expect @held_back.is_empty()
    }

    if step.action is :sleep or (@is_asleep and not was_asleep) {
      @in_doubt.clear()
      @known = @plain.defaults()
    }
  }

  if @is_asleep {
    @debts.clear()
    @is_repairing = false
  }

  expect @cache.is_asleep == @is_asleep
}

// A change is held back until a finished transfer carries it, or the chip is sure to have every
// setting that the call's flush owes it.
fn Bench.follow_writes(edit self, writes: [Write], step: Step, before: Driver) {
  if step.action is :rewrite { @begin_repair() }
  for register, _ in @debts { _ = @known.swap_remove(register) }
  @follow_flush(step, before)
  for write in writes {
    if write.is_done {
      @known[write.register] = write.words
      _ = @held_back.swap_remove(write.register)
    } else {
      _ = @known.swap_remove(write.register)
    }

    if @plain.resets(write.register, write.words[0]) {
      @begin_repair()
    } else {
      @follow_flush(step, before)
    }
  }
}

fn Bench.begin_repair(edit self) {
  @known.clear()
  @is_repairing = true
}

fn Bench.follow_flush(edit self, step: Step, before: Driver) {
  if (@held_back.is_empty() and not @is_repairing) or not @is_flushed(step, before) { return }
  @held_back.clear()
  if not @is_reset(step) or @debts.is_empty() { @is_repairing = false }
}

// A direct call writes at most its own word, and only settles its register if all of it succeeds.
fn Bench.follow_direct(edit self, writes: [Write], step: Step, before: Driver, is_done: Bool) {
  if step.action is :read_direct or (writes.is_empty() and not is_done) {
    expect writes == []
    return
  }

  own = @own(step)
  words = [word_of(@plain.chip.width, step.value)].list()
  expect writes.map(write => (write.register, write.words)) == [(own, words)]
  if @is_reset(step) {
    @begin_repair()
    @owe_repairs()
  } else if is_done {
    expect @simulator.peek(own) == @plain.simulator.peek(own)
    @known[own] = words
    _ = @held_back.swap_remove(own)
    _ = @debts.swap_remove(own)
    @in_doubt.retain(register => register != own)
  } else {
    was_settled =
      not @debts.has(own) and @known.get(own) is some(known) and before.has_settings_of(own, known)
    is_sure = was_settled and writes[0].is_done
    if is_sure { @known[own] = words } else { _ = @known.swap_remove(own) }
    may_differ = not is_sure or not before.has_settings_of(own, words)
    if may_differ and own.is_ordered and @plain.has_settings(own) {
      @debts[own] = if @is_repairing { :repair } else { :taking_back }
    }
  }
}

// Nothing in a bank is reached before the call has selected one, not even a key register.
fn expect_banks_selected_anew(transfers: [Transfer]) {
  for transfer in transfers {
    (:read(address, _) | :write(address, _)) = transfer
    if address == invented.first_control { return }
    expect not invented.is_banked(address)
  }
}

fn Bench.is_flushed(self, step: Step, before: Driver) -> Bool {
  own = @own(step)
  is_replacing = step.action is :set | :clear | :write and @debts.get(own) == :taking_back
  before.leaders().all(register => {
    (@known.get(register) is some(words) and before.has_settings_of(register, words))
      or not before.has_settings(register)
      or (is_replacing and register == own)
      or (register.is_ordered and @is_reset(step))
  })
}

// Returns the sizes of the bursts that read these, each with as many whole entries as fit.
fn Bench.read_bursts(self, listed: [Register]) -> List<Int> {
  var sizes = List<Int>(), previous: Register? = none
  for register in listed {
    parts = @plain.parts(register)
    if @plain.fields_of(register).all(field => field.access is :setting) {
      previous = none
      continue
    }

    is_next =
      previous is some(last) and last.bank == register.bank and last.address + 1 == parts[0].address
    if is_next and sizes[sizes.size - 1] + parts.size <= @link.max_burst {
      sizes[sizes.size - 1] += parts.size
    } else {
      sizes.push(parts.size)
    }

    previous = parts.last()
  }

  sizes
}

// Returns how many entries come before the first that needs the bus and wasn't read by a finished
// transfer. The last of the transfers failed.
fn Bench.count_answered(self, registers: [Register], transfers: [Transfer]) -> Size {
  var unclaimed = 0
  for at, transfer in transfers {
    match transfer {
      :read(_, size) => if at < transfers.size - 1 { unclaimed += size }
      // Any read so far was part of the flush, to keep a register's live bits.
      :write(address, _) => if address < invented.first_control { unclaimed = 0 }
    }
  }

  for at, register in registers {
    if @plain.fields_of(register).all(field => field.access is :setting) { continue }
    if unclaimed == 0 { return at }
    unclaimed -= @plain.parts(register).size
  }

  panic("a read failed after it had read everything")
}

// This doesn't rely on the plain driver, which could share a mistake with the cache.
fn Bench.was_asked_for(self, effect: Effect, step: Step) -> Bool {
  field = @field(step)
  match step.action {
    :set | :clear | :get => match effect {
      :cleared(register, bits) | :started(register, bits) =>
        register == field.register and bits == value_in(field, bits) << field.shift
      :added(register, _) | :taken(register) =>
        register == field.register and field.access is :queue
      :reset => field.access is :reset
    }
    :write | :write_direct => match effect {
      :cleared(register, _) | :started(register, _) | :added(register, _) =>
        register == field.register
      :taken(_) => false
      :reset => @plain.resets(field.register, step.value)
    }
    :read | :read_direct =>
      effect is :cleared(register, _) | :taken(register) and register == field.register
    :read_many => effect is :cleared(register, _) | :taken(register) and @listed(step).has(register)
    :flush | :drop | :sleep | :wake | :rewrite | :hardware | :fault | :power_cut => false
  }
}

fn Bench.run_cache(edit self, step: Step) -> Outcome {
  field = as_written(@field(step))
  listed = @listed(step)
  entries = listed.map(register => {
    if @plain.wide_of(register) is some(wide) { Entry.wide(wide) } else { Entry.register(register) }
  })

  wide_field = @wide_field(step)
  width = @plain.chip.width
  with Bus = edit @simulator {
    {
      if wide_field is some(part) {
        match step.action {
          :get => return :answered([@cache.get_wide(part)])
          :read => return :answered([@cache.read_wide(part.value)])
          :set => @cache.set_wide(part, number_for(part, step))
          else => @cache.write_wide(part.value, number_for(part, step))
        }

        return :answered([])
      }

      match step.action {
        :get => return :answered([@cache.get(field)])
        :read => return :answered([@cache.read(field.register)])
        :read_many if @plain.wide_values != [] => return :answered(@cache.read_entries(entries))
        :read_many => return :answered(@cache.read_many(listed).map(word => u64(word)))
        :read_direct => return :answered([@cache.read_direct(field.register)])
        :write_direct => @cache.write_direct(field.register, word_of(width, step.value))
        :set => @cache.set(field, word_of(field.width, step.value))
        :clear => @cache.clear(field)
        :write => @cache.write(field.register, word_of(width, step.value))
        :flush => @cache.flush()
        :drop => @cache.drop_changes()
        :sleep => @cache.sleep()
        :wake => @cache.wake()
        :rewrite => @cache.rewrite_all()
        :hardware | :fault | :power_cut => {}
      }
    } catch failure {
      return match failure {
        Refusal(refusal) => :refused(refusal)
        BusFailed(_) => :bus_failed([])
        ReadFailed(partial) => :bus_failed(partial.values.map(word => u64(word)))
        EntriesFailed(partial) => :bus_failed(partial.values)
        OutOfRange(_) => panic("a number that fits was refused")
      }
    }
  }

  :answered([])
}

fn Bench.run_plain(edit self, step: Step) -> Outcome {
  if @wide_field(step) is some(part) { return @run_plain_wide(part, step) }
  field = @field(step)
  fields = @plain.fields_of(field.register)
  others = fields.filter(other => other != field).map(other => other.access)
  match step.action {
    :get => {
      if others.has(:clear_on_read) or others.has(:queue) {
        return :refused(:would_lose_events(as_written(field)))
      }

      outcome = @read_plain([field.register])
      :answered(words) = outcome else return outcome
      is_part = @plain.wide_of(field.register) is not none
      word = if is_part { @plain.simulator.peek(field.register) } else { u32(words[0]) }
      return :answered([value_in(field, word)])
    }
    :read => return @read_plain([field.register])
    :read_many => return @read_plain(@listed(step))
    :set => return @set_plain(field, step.value)
    :clear => {
      if field.access is not :clear_on_one | :clear_on_zero | :clear_on_write {
        return :refused(:not_clearable(as_written(field)))
      }

      return @set_plain(field, if field.access is :clear_on_one { u32.max_value() } else { 0 })
    }
    :write => return @write_plain(fields, word_of(@plain.chip.width, step.value))
    :read_direct | :write_direct => return @run_plain_direct(step)
    :flush => if @is_asleep { return :refused(:asleep) }
    :drop => {
      for register, words in @held_back { @plain.put_settings(register, words) }
      @held_back.clear()
    }
    :sleep => {
      @plain.cycle_power()
      @is_asleep = true
    }
    :wake => if not replace(edit @is_asleep, false) { return :refused(:not_asleep) }
    :rewrite => @is_asleep = false
    :hardware | :fault | :power_cut => {}
  }

  :answered([])
}

fn Bench.run_plain_direct(edit self, step: Step) -> Outcome {
  register = @field(step).register
  if @plain.wide_of(register) is not none { return :refused(:not_described(register)) }
  if step.action is :write_direct {
    word = word_of(@plain.chip.width, step.value)
    return @write_plain(@plain.fields_of(register), word, is_direct: true)
  }

  if @is_asleep { return :refused(:asleep) }

  // The plain driver's chip has the changes that are pending, so it only gives the side effects.
  _ = @plain.read(register)
  :answered([@simulator.peek(register)])
}

fn Bench.run_plain_wide(edit self, part: WideField, step: Step) -> Outcome {
  first = part.value.registers[0]
  all = @plain.bits_of(part.value)
  bits = all[part.shift..part.shift + part.width]
  if step.action is :get | :read {
    if @is_asleep and all.any(bit => bit.access is not :setting) { return :refused(:asleep) }
    return :answered([@plain.read_bits(bits)])
  }

  if bits.all(bit => bit.access is :status) { return :refused(:read_only(first)) }
  needs_chip = first.is_ordered or all.any(bit => bit.access is :live)
  if @is_asleep and needs_chip { return :refused(:asleep) }
  @plain.write_bits(bits, number_for(part, step))
  :answered([])
}

fn Bench.read_plain(edit self, registers: [Register]) -> Outcome {
  fields = registers.flat_map(register => @plain.fields_of(register))
  if @is_asleep and fields.any(field => field.access is not :setting) { return :refused(:asleep) }
  :answered(registers.map(register => {
    wide = @plain.wide_of(register) else return u64(@plain.read(register))
    @plain.read_bits(@plain.bits_of(wide))
  }))
}

fn Bench.set_plain(edit self, field: Field, value: u32) -> Outcome {
  fields = @plain.fields_of(field.register)
  others = fields.filter(other => other != field).map(other => other.access)
  read_loses = others.has(:live) and fields.any(any => any.access is :clear_on_read | :queue)
  if read_loses or others.has(:clear_on_write) or others.has(:queue) {
    return :refused(:would_lose_events(as_written(field)))
  }

  @write_plain([field], @plain.word_for(field, word_of(field.width, value)))
}

fn Bench.write_plain(edit self, written: [Field], word: u32, is_direct: Bool = false) -> Outcome {
  register = written[0].register
  if written.all(field => field.access is :status | :clear_on_read) {
    return :refused(:read_only(register))
  }

  needs_chip = register.is_ordered or @plain.fields_of(register).any(field => acts(field, word))
  if @is_asleep and (needs_chip or is_direct) { return :refused(:asleep) }
  @plain.write(register, word)
  if @plain.resets(register, word) { @is_asleep = true }
  :answered([])
}

// Whether writing this word to the field's register does more to the field than store a setting.
fn acts(field: Field, word: u32) -> Bool {
  match field.actual_access() {
    :setting | :status | :clear_on_read => false
    :live | :clear_on_write | :queue => true
    :clear_on_one | :trigger | :reset => value_in(field, word) != 0
    :clear_on_zero => value_in(field, ~word) != 0
  }
}

fn size_of(transfer: Transfer) -> Size {
  match transfer {
    :read(_, size) => size
    :write(_, values) => values.size
  }
}

fn Bench.copy_hardware_state(edit self) {
  for field in @plain.chip.fields {
    if field.access is :setting { continue }
    @plain.simulator.poke(field, value_in(field, @simulator.peek(field.register)))
  }
}

fn Bench.expect_same_chips(self) {
  for register in @plain.chip.registers {
    expect @simulator.peek(register) == @plain.simulator.peek(register)
  }

  expect @simulator.is_all_locked()
}

// Returns what the transfers sent to described registers, whether or not it arrived. It also checks
// that no read or write cut a wide value.
fn Bench.writes_in(edit self, transfers: [Transfer], has_failed: Bool) -> List<Write> {
  var writes = List<Write>()
  for at, transfer in transfers {
    (:read(address, _) | :write(address, _)) = transfer
    if transfer is :write(_, words) and address == invented.first_control { @bank = u16(words[0]) }
    if address >= invented.first_control { continue }
    reached = List.filled_by(size_of(transfer), i => @register_at(address + i))
    expect reached.all(register => @plain.parts(register).all(part => reached.has(part)))

    :write(_, words) = transfer else continue
    is_done = not has_failed or at < transfers.size - 1
    for i, register in reached {
      parts = @plain.parts(register)
      if register != parts[0] { continue }
      writes.push(Write {
        register: @plain.leader(register),
        words: words[i..i + parts.size],
        is_alone: reached == parts,
        is_done,
      })
    }
  }

  writes
}

fn Bench.register_at(self, address: Int) -> Register {
  bank = @bank else @plain.chip.bank_selector?.default
  @plain.chip.registers.first_where(register => {
    register.address == address and (register.bank is none or register.bank == bank)
  }) else panic("a transfer went to an address that wasn't described")
}

// A wake writes no default, and no call writes an ordered register unasked. The one exception is
// to put right what a failed call may have changed.
fn Bench.expect_none_needless(self, writes: [Write], step: Step) {
  for register in writes.map(write => write.register) {
    if step.action is not :wake and not register.is_ordered { continue }
    repairs = if @in_doubt.has(register) { 1 } else { 0 }
    allowed = match step.action {
      :set | :clear | :write if register == @own(step) => repairs + 1
      :write_direct if register == @own(step) => 1
      :wake if @plain.differs_from_default(register) => 1
      :rewrite => 1
      else => repairs
    }

    expect writes.count(write => write.register == register) <= allowed
  }
}

// An ordered register is written alone and after the rest. If the call was to write it, it comes
// last of all, and otherwise in the order of the description. One with live bits is written alone.
fn Bench.expect_order_kept(self, writes: [Write], step: Step) {
  expect writes.all(write => write.is_alone or not @goes_at_once(write.register))

  var flushed = writes.map(write => write.register)
  if step.action is :set | :clear | :write {
    own = @own(step)
    last = flushed.pop()
    expect last == own or (last is none and not @goes_at_once(own))
  }

  rest = flushed.filter(register => not register.is_ordered)
  ordered = @plain.chip.registers.filter(register => register.is_ordered and flushed.has(register))
  expect flushed == rest + ordered
}

fn Bench.goes_at_once(self, register: Register) -> Bool {
  register.is_ordered or @plain.fields_of(register).any(field => field.access is :live)
}

// Says exactly what a call sends to ordered registers, or sends until it fails. It pays the debts
// in the order of the description, and then makes its own write, which replaces a taking back. A
// reset pays none.
fn Bench.expect_debts_paid(
  edit self,
  writes: [Write],
  step: Step,
  before: Driver,
  has_failed: Bool,
) {
  if step.action is :rewrite { @owe_repairs() }
  own = if step.action is :set | :clear | :write { some(@own(step)) } else { none }
  due = @plain.chip.registers.filter(register => {
    @debts.get(register) is some(debt)
      and (debt is :repair or register != own)
      and not @is_reset(step)
  })

  sent = writes.filter(write => write.register.is_ordered)
  var expected = copy due
  if own is some(register) and register.is_ordered { expected.push(register) }
  if has_failed { expected.truncate(sent.size) }
  expect sent.map(write => write.register) == expected

  for write in sent.first_items(due.size) {
    expect before.has_settings_of(write.register, write.words)
    if write.is_done { _ = @debts.swap_remove(write.register) }
  }

  if sent.get(due.size) is some(write) {
    expect @plain.resets(write.register, write.words[0])
      or @plain.has_settings_of(write.register, write.words)
    may_differ = not write.is_done or not before.has_settings_of(write.register, write.words)
    if may_differ and @plain.has_settings(write.register) { @debts[write.register] = :taking_back }
  }

  if not has_failed { @debts.clear() }
  if writes.any(write => @plain.resets(write.register, write.words[0])) { @owe_repairs() }
}

fn Bench.owe_repairs(edit self) {
  for register in @plain.chip.registers {
    if register != @plain.leader(register) { continue }
    if register.is_ordered and @plain.has_settings(register) { @debts[register] = :repair }
  }
}

// A fault may still be waiting, so this tries twice.
fn Bench.finish(edit self) {
  for _ in 0..2 {
    for action in [Action.wake, :flush] { @run(Step { action, pick: 0, value: 0 }) }
  }

  @expect_same_chips()
}

test "the cache agrees with a plain driver" (seed: Int, steps: List<Step>) {
  var bench = Bench(seed, is_wide: each(false, true))
  for step in steps { bench.run(step) }
  bench.finish()
}

// Generated lists are short and evenly mixed. These runs are long, and lean one way or another.
type Mix = large_flushes | broken_restores | retries | broken_reads | drops | direct_calls

table weight_of(mix: Mix, action: Action) -> F64 {
  :large_flushes   | :set                          => 30.0
  :large_flushes   | :sleep                        => 1.0
  :large_flushes   | :rewrite                      => 0.5
  :broken_restores | :fault or :power_cut or :wake => 15.0
  :retries         | :fault                        => 30.0
  :broken_reads    | :fault or :read_many          => 30.0
  :drops           | :set or :fault                => 30.0
  :drops           | :drop or :sleep               => 10.0
  :direct_calls    | :fault or :write_direct       => 30.0
  :direct_calls    | :set or :read_direct or :drop => 10.0
  _                | :write                        => 15.0
  _                | :hardware or :clear           => 10.0
  _                | :wake                         => 8.0
  _                | _                             => 3.0
}

// How many of the steps are moved to an ordered register.
table ordered_share(mix: Mix) -> F64 {
  :retries      => 0.7
  :direct_calls => 0.4
  else          => 0.0
}

fn Bench.ordered_picks(self) -> List<u8> {
  picks = List.filled_by(@plain.chip.fields.size, at => u8(at))
  picks.filter(pick => @plain.chip.fields[pick].register.is_ordered)
}

test "the cache agrees with a plain driver over long runs" {
  set_time_limit(120s)
  (mix, is_wide) = (each(Mix.all), each(false, true))
  weights = Action.all.map(action => weight_of(mix, action))
  for seed in 0..60 {
    var bench = Bench(seed, is_wide), rng = random.stream(seed, 1)
    ordered = bench.ordered_picks()
    for _ in 0..300 {
      action = Action.all[rng.weighted(weights) else panic("the weights are positive")]
      var step = Step { action, pick: u8.wrap(rng.next()), value: u32.wrap(rng.next()) }
      if action is not :fault and ordered.size > 0 and rng.chance(ordered_share(mix)) {
        step.pick = ordered[rng.below(ordered.size)]
      }

      bench.run(step)
    }

    bench.finish()
  }
}
