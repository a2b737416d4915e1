// What model.tests expects of each call. The numbers are those of the rules in NOTES.md. A check
// changes nothing, and passes over a call that its rule isn't about.
import ../regcache { Link, Register }
import ../simulator { Effect, Simulator, Transfer }
import ./calls { Call, size_of }
import ./invented { word_of }
import ./ledger { Ledger }
import ./plain { Driver, value_in }
import ./steps { Request }

// `ledger` is from before the call, and `chip` is the cache's chip after it.
pub fn expect_every_rule(call: Call, ledger: Ledger, chip: Simulator, link: Link) {
  expect_no_value_cut(call)               // Rule 10
  expect_plain_answer(call)               // Rules 1 and 2, and which calls are refused
  expect_only_asked_effects(call)         // Rules 2 and 5
  expect_flush_complete(call, chip)       // Rules 3 and 6
  expect_no_needless_write(call, ledger)  // Rules 4 and 5
  expect_debts_paid(call, ledger)         // Rule 7
  expect_reset_before_ordered(call)       // Rule 8
  expect_values_handed_over(call)         // Rule 9
  expect_nothing_dropped_sent(call)       // Rule 11
  expect_direct_call_alone(call, chip)    // Rules 6 and 12

  // These rules have no number.
  expect_bus_left_alone(call)
  expect_event_cleared(call, chip)
  expect_order_kept(call)
  expect_banks_selected_anew(call)
  expect_everything_rewritten(call)
  expect_bursts_sized(call, link)
}

fn expect_no_value_cut(call: Call) {
  for reached in call.reached {
    expect reached.all(register => call.before.parts(register).all(part => reached.has(part)))
  }
}

// If the bus failed, part of the call may have happened, but nothing else.
fn expect_plain_answer(call: Call) {
  if call.has_failed() {
    expect call.expected is :answered(_)
    expect call.effects == call.expected_effects.first_items(call.effects.size)
  } else {
    expect call.outcome == call.expected and call.effects == call.expected_effects
  }
}

fn expect_only_asked_effects(call: Call) {
  expect call.effects.all(effect => was_asked_for(call.before, effect, call.request))
}

// This doesn't rely on the plain driver, which could share a mistake with the cache.
fn was_asked_for(plain: Driver, effect: Effect, request: Request) -> Bool {
  field = request.field
  match request.action {
    :set | :clear | :get => match effect {
      :cleared(register, bits) | :started(register, bits) =>
        register == field.register and bits == value_in(field, bits) << field.shift
      :added(register, _) | :taken(register) =>
        register == field.register and field.access is :queue
      :reset => field.access is :reset
    }
    :write | :write_direct => match effect {
      :cleared(register, _) | :started(register, _) | :added(register, _) =>
        register == field.register
      :taken(_) => false
      :reset => plain.resets(field.register, request.value)
    }
    :read | :read_direct =>
      effect is :cleared(register, _) | :taken(register) and register == field.register
    :read_many =>
      effect is :cleared(register, _) | :taken(register) and request.listed.has(register)
    :flush | :drop | :sleep | :wake | :rewrite | :hardware | :fault | :power_cut => false
  }
}

fn expect_flush_complete(call: Call, chip: Simulator) {
  if call.finished_flush() { expect_same_chips(chip, call.after) }
}

pub fn expect_same_chips(chip: Simulator, plain: Driver) {
  for register in plain.chip.registers {
    expect chip.peek(register) == plain.simulator.peek(register)
  }

  expect chip.is_all_locked()
}

// A wake writes no default, and no call writes an ordered register unasked. The one exception is
// to put right what a failed call may have changed.
fn expect_no_needless_write(call: Call, ledger: Ledger) {
  (request, written) = (call.request, call.writes().map(write => write.register))
  for register in written {
    if request.action is not :wake and not register.is_ordered { continue }
    repairs = if ledger.in_doubt.has(register) { 1 } else { 0 }
    allowed = match request.action {
      :set | :clear | :write if register == request.own => repairs + 1
      :write_direct if register == request.own => 1
      :wake if call.after.differs_from_default(register) => 1
      :rewrite => 1
      else => repairs
    }

    expect written.count(other => other == register) <= allowed
  }
}

// Says exactly what a call sends to ordered registers, or sends until it fails: their old settings
// for the debts that are due, and then its own write.
fn expect_debts_paid(call: Call, ledger: Ledger) {
  if not call.pays_debts() { return }
  (due, sent) = (ledger.due(call), call.ordered_writes())
  var expected = copy due
  if call.request.is_change() and call.request.own.is_ordered { expected.push(call.request.own) }
  if call.has_failed() { expected.truncate(sent.size) }
  expect sent.map(write => write.register) == expected

  for write in sent.first_items(due.size) {
    expect call.before.has_settings_of(write.register, write.words)
  }

  if sent.get(due.size) is some(write) {
    expect call.resets(write) or call.after.has_settings_of(write.register, write.words)
  }
}

// A reset never switches an output back on first.
fn expect_reset_before_ordered(call: Call) {
  if call.request.is_reset {
    expect call.ordered_writes().all(write => call.resets(write))
  }
}

fn expect_values_handed_over(call: Call) {
  if call.request.action is :read_many
      and call.outcome is :bus_failed(values)
      and call.expected is :answered(all) {
    expect values == all[..count_answered(call.before, call.request.listed, call.transfers)]
  }
}

// Returns how many entries come before the first that needs the bus and wasn't read by a finished
// transfer. The last of the transfers failed.
fn count_answered(plain: Driver, registers: [Register], transfers: [Transfer]) -> Size {
  var unclaimed = 0
  for at, transfer in transfers {
    match transfer {
      :read(_, size) => if at < transfers.size - 1 { unclaimed += size }
      // Any read so far was part of the flush, to keep a register's live bits.
      :write(address, _) => if address < invented.first_control { unclaimed = 0 }
    }
  }

  for at, register in registers {
    if plain.fields_of(register).all(field => field.access is :setting) { continue }
    if unclaimed == 0 { return at }
    unclaimed -= plain.parts(register).size
  }

  panic("a read failed after it had read everything")
}

// That holds even for a transfer that fails, and for a bridge.
fn expect_nothing_dropped_sent(call: Call) {
  for write in call.writes() {
    expect call.before.has_settings_of(write.register, write.words)
      or call.after.has_settings_of(write.register, write.words)
      or call.resets(write)
  }
}

// A direct call writes at most its own word. If it succeeds, that has arrived, and all is locked.
fn expect_direct_call_alone(call: Call, chip: Simulator) {
  request = call.request
  if not request.is_direct() { return }
  if call.has_succeeded() { expect chip.is_all_locked() }
  written = call.writes().map(write => (write.register, write.words))
  if request.action is :read_direct or (written.is_empty() and not call.has_succeeded()) {
    expect written == []
    return
  }

  expect written == [(request.own, [word_of(call.before.chip.width, request.value)].list())]
  if call.has_succeeded() and not request.is_reset {
    expect chip.peek(request.own) == call.after.simulator.peek(request.own)
  }
}

fn expect_bus_left_alone(call: Call) {
  if call.outcome is :refused(_) or call.request.action is :sleep | :drop {
    expect call.transfers == []
  }
}

fn expect_event_cleared(call: Call, chip: Simulator) {
  field = call.request.field
  if call.request.action is :clear and call.has_succeeded() {
    expect value_in(field, chip.peek(field.register)) == 0
  }
}

// An ordered register is written alone and after the rest. If the call was to write it, it comes
// last of all, and otherwise in the order of the description. One with live bits is written alone.
fn expect_order_kept(call: Call) {
  if not call.has_succeeded() { return }
  (plain, writes, own) = (call.before, call.writes(), call.request.own)
  expect writes.all(write => write.is_alone or not goes_at_once(plain, write.register))

  var flushed = writes.map(write => write.register)
  if call.request.is_change() {
    last = flushed.pop()
    expect last == own or (last is none and not goes_at_once(plain, own))
  }

  rest = flushed.filter(register => not register.is_ordered)
  ordered = plain.chip.registers.filter(register => register.is_ordered and flushed.has(register))
  expect flushed == rest + ordered
}

fn goes_at_once(plain: Driver, register: Register) -> Bool {
  register.is_ordered or plain.fields_of(register).any(field => field.access is :live)
}

// A direct call reaches nothing in a bank before it has selected one, not even a key register.
fn expect_banks_selected_anew(call: Call) {
  if not call.request.is_direct() { return }
  for transfer in call.transfers {
    (:read(address, _) | :write(address, _)) = transfer
    if address == invented.first_control { return }
    expect not invented.is_banked(address)
  }
}

fn expect_everything_rewritten(call: Call) {
  if call.request.action is not :rewrite or not call.has_succeeded() { return }
  written = call.writes().map(write => write.register)
  settings = call.before.chip.fields.filter(field => field.access is :setting)
  expect settings.all(setting => written.has(call.before.leader(setting.register)))
}

// No burst is over the link's limit, and those of a list are as long as they can be.
fn expect_bursts_sized(call: Call, link: Link) {
  expect call.transfers.all(transfer => size_of(transfer) <= link.max_burst)
  if call.request.action is :read_many and call.has_succeeded() {
    sizes =
      call.transfers.filter(transfer => transfer is :read(_, _)).map(read => Int(size_of(read)))
    bursts = read_bursts(call.before, call.request.listed, link)
    expect sizes.last_items(bursts.size) == bursts
  }
}

// Returns the sizes of the bursts that read these, each with as many whole entries as fit.
fn read_bursts(plain: Driver, listed: [Register], link: Link) -> List<Int> {
  var sizes = List<Int>(), previous: Register? = none
  for register in listed {
    parts = plain.parts(register)
    if plain.fields_of(register).all(field => field.access is :setting) {
      previous = none
      continue
    }

    is_next =
      previous is some(last) and last.bank == register.bank and last.address + 1 == parts[0].address
    if is_next and sizes[sizes.size - 1] + parts.size <= link.max_burst {
      sizes[sizes.size - 1] += parts.size
    } else {
      sizes.push(parts.size)
    }

    previous = parts.last()
  }

  sizes
}
