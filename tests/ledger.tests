// What the cache should hold back and owe, worked out from its calls and their transfers. It checks
// nothing, and only `record` changes it.
import ../regcache { Register }
import ./calls { Call }
import ./plain { Driver }

// Why an ordered register has to be given its settings again.
type Debt = taking_back | repair

pub type Ledger {
  // The registers that a failed call may have changed, since the chip's state was last known.
  pub readonly in_doubt: List<Register> = [],
  // What each register had before the first of its changes that are still held back.
  pub readonly held_back: Map<Register, List<u32>> = Map(),
  debts: Map<Register, Debt> = Map(),
  is_repairing: Bool = false,
  // The words of each register whose settings are sure, by the transfers so far.
  known: Map<Register, List<u32>>,
}

pub fn Ledger.new(plain: Driver) -> Ledger { Ledger { known: plain.defaults() } }

// Returns the ordered registers whose debts this call has to pay, in the order of the description.
// Its own write replaces a taking back, and a reset pays none.
pub fn Ledger.due(self, call: Call) -> List<Register> {
  request = call.request
  if request.is_reset { return [] }
  if request.action is :rewrite { return repairable(call.before) }
  call.before.chip.registers.filter(register => {
    @debts.get(register) is some(debt)
      and (debt is :repair or not request.is_change() or register != request.own)
  })
}

pub fn Ledger.record(edit self, call: Call) {
  request = call.request
  if request.action is :write_direct {
    @record_direct_write(call)
  } else if call.began_flush() {
    @record_flush(call)
  } else if call.has_succeeded() and request.action is :set | :write {
    _ = @held_back.get_or_insert(request.own, call.before.words_of(request.own))
  } else if request.action is :drop {
    @held_back.clear()
  }

  if call.pays_debts() { @record_payments(call) }
  if call.has_failed() { @record_failure(call) }
  if call.finished_flush() { @in_doubt.clear() }
  if call.is_asleep { @record_sleep(call) }
}

// A direct write only settles its register if all of it succeeds.
fn Ledger.record_direct_write(edit self, call: Call) {
  write = call.writes().first() else return
  own = call.request.own
  if call.request.is_reset {
    @begin_repair()
    @owe_repairs(call.before)
  } else if call.has_succeeded() {
    @known[own] = write.words
    _ = @held_back.swap_remove(own)
    _ = @debts.swap_remove(own)
    @in_doubt.retain(register => register != own)
  } else {
    is_sure = write.is_done and not @debts.has(own) and @is_settled(own, call.before)
    if is_sure { @known[own] = write.words } else { _ = @known.swap_remove(own) }
    may_differ = not is_sure or not call.before.has_settings_of(own, write.words)
    if may_differ and own.is_ordered and call.before.has_settings(own) {
      @debts[own] = if @is_repairing { :repair } else { :taking_back }
    }
  }
}

// A change is held back until a finished transfer carries it, or the chip is sure to have every
// setting that the call's flush owes it.
fn Ledger.record_flush(edit self, call: Call) {
  if call.request.action is :rewrite { @begin_repair() }
  for register, _ in @debts { _ = @known.swap_remove(register) }
  @record_end_of_flush(call)
  for write in call.writes() {
    if write.is_done {
      @known[write.register] = write.words
      _ = @held_back.swap_remove(write.register)
    } else {
      _ = @known.swap_remove(write.register)
    }

    if call.resets(write) { @begin_repair() } else { @record_end_of_flush(call) }
  }
}

// This does nothing if the flush has more to send.
fn Ledger.record_end_of_flush(edit self, call: Call) {
  if (@held_back.is_empty() and not @is_repairing) or not @is_flushed(call) { return }
  @held_back.clear()
  if not call.request.is_reset or @debts.is_empty() { @is_repairing = false }
}

// The debts that were due go first, and the call's own write may leave a new one.
fn Ledger.record_payments(edit self, call: Call) {
  (due, sent) = (@due(call), call.ordered_writes())
  if call.request.action is :rewrite { @owe_repairs(call.before) }
  for write in sent.first_items(due.size) {
    if write.is_done { _ = @debts.swap_remove(write.register) }
  }

  if sent.get(due.size) is some(write) {
    may_differ = not write.is_done or not call.before.has_settings_of(write.register, write.words)
    if may_differ and call.before.has_settings(write.register) {
      @debts[write.register] = :taking_back
    }
  }

  if not call.has_failed() { @debts.clear() }
  if call.sent_reset() { @owe_repairs(call.before) }
}

fn Ledger.record_failure(edit self, call: Call) {
  @in_doubt.extend(call.writes().map(write => write.register))
  if call.request.action is :rewrite or call.sent_reset() { @in_doubt = call.before.chip.registers }
}

// The call has put the cache to sleep, or has left it asleep.
fn Ledger.record_sleep(edit self, call: Call) {
  @debts.clear()
  @is_repairing = false
  if call.has_failed() {
    @known.retain((register, words) => call.before.are_defaults(register, words))
  } else if call.request.action is :sleep or not call.was_asleep {
    @in_doubt.clear()
    @known = call.before.defaults()
  }
}

fn Ledger.begin_repair(edit self) {
  @known.clear()
  @is_repairing = true
}

fn Ledger.owe_repairs(edit self, plain: Driver) {
  for register in repairable(plain) { @debts[register] = :repair }
}

// Returns the ordered registers that a repair writes.
fn repairable(plain: Driver) -> List<Register> {
  plain.leaders().filter(register => register.is_ordered and plain.has_settings(register))
}

fn Ledger.is_flushed(self, call: Call) -> Bool {
  request = call.request
  is_replacing = request.is_change() and @debts.get(request.own) == :taking_back
  call.before.leaders().all(register => {
    @is_settled(register, call.before)
      or not call.before.has_settings(register)
      or (is_replacing and register == request.own)
      or (register.is_ordered and request.is_reset)
  })
}

fn Ledger.is_settled(self, register: Register, plain: Driver) -> Bool {
  @known.get(register) is some(words) and plain.has_settings_of(register, words)
}
