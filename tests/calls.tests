// All that was seen of one call in model.tests, for the ledger to record and the checks to judge.
import ../regcache { Register }
import ../simulator { Effect, Transfer }
import ./plain { Driver }
import ./steps { Outcome, Request }

pub data Call {
  request: Request,
  // The plain driver before the call and after it, where it never fails.
  before: Driver,
  after: Driver,
  expected: Outcome,
  expected_effects: List<Effect>,
  // Whether the cache should have been asleep before the call, and should be after it.
  was_asleep: Bool,
  is_asleep: Bool,
  // What the cache did.
  outcome: Outcome,
  effects: List<Effect>,
  transfers: List<Transfer>,
  // The described registers that each of the transfers went to.
  reached: List<List<Register>>,
}

// What a transfer sent to a register, or to the wide value that it's the leader of.
pub data Write { register: Register, words: List<u32>, is_alone: Bool, is_done: Bool }

pub fn Call.has_succeeded(self) -> Bool { @outcome is :answered(_) }

pub fn Call.has_failed(self) -> Bool { @outcome is :bus_failed(_) }

// Whether it set about sending what's pending, even if nothing was.
pub fn Call.began_flush(self) -> Bool {
  not @request.is_direct()
    and (@transfers != [] or (@has_succeeded() and @request.action is :flush | :wake | :rewrite))
}

// Whether it has to have left the chip with every setting.
pub fn Call.finished_flush(self) -> Bool { @began_flush() and @has_succeeded() and not @is_asleep }

// Whether it has to pay the debts of ordered registers, which a sleeping cache has none of.
pub fn Call.pays_debts(self) -> Bool {
  not @was_asleep and not @request.is_direct() and (@transfers != [] or @request.action is :flush)
}

pub fn Call.resets(self, write: Write) -> Bool { @before.resets(write.register, write.words[0]) }

pub fn Call.sent_reset(self) -> Bool { @writes().any(write => @resets(write)) }

// Returns what the transfers sent to described registers, whether or not it arrived.
pub fn Call.writes(self) -> List<Write> {
  var writes = List<Write>()
  for at, transfer in @transfers {
    :write(_, words) = transfer else continue
    for i, register in @reached[at] {
      parts = @before.parts(register)
      if register != parts[0] { continue }
      writes.push(Write {
        register: @before.leader(register),
        words: words[i..i + parts.size],
        is_alone: @reached[at] == parts,
        is_done: not @has_failed() or at < @transfers.size - 1,
      })
    }
  }

  writes
}

pub fn Call.ordered_writes(self) -> List<Write> {
  @writes().filter(write => write.register.is_ordered)
}

pub fn size_of(transfer: Transfer) -> Size {
  match transfer {
    :read(_, size) => size
    :write(_, values) => values.size
  }
}
