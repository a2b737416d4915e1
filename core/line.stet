// The only code that uses the bus. For proofs, it keeps a model of what the transfers so far are
// sure to have done to the chip, and what they may have done. The model is never built or run.
import ../bus { Bus }
import ./bits { Bits }
import ./description { Chip, Register, Wide }
import ./layout { Layout, Slot }

pub type Line { pub readonly model: ProofOnly<Model> }
  claim @model.is_whole()

// There's a cell for each slot, and a lock for each group. `bank` is none if it isn't known.
pub spec data Model {
  chip: Chip,
  wide_values: List<Wide>,
  slots: List<Slot>,
  bank: u32?,
  cells: List<Cell>,
  locks: List<Lock>,
}

pub spec data Cell {
  // The latest word that the register took, or its default, or none if that isn't known.
  word: u32?,
  // How many writes may have reached it.
  writes: Int,
  // The settings in each of those writes, as a quiet word.
  sent: List<u32>,
  // For each transfer that may have had a side effect here, the bits that it may have cleared,
  // started or queued.
  effects: List<u32>,
  // What the bus has returned for this register, with its bank selected.
  answers: List<u32>,
}

pub spec data Lock {
  // The latest words that are sure to have reached the key register, with none between them.
  recent: List<u32>,
  // Whether the group's relock has arrived, or the power was cut, since its last key was sent.
  is_shut: Bool,
}

// Returns the line to a chip that has just powered up.
pub fn Line.new(checked: Layout) -> Line {
  claim result.model == blank_model(checked).powered_up()

  Line { model: proof_only(blank_model(checked).powered_up()) }
}

// Returns whether the transfer finished.
pub fn Line.write(edit self, address: u32, values: [u32]) -> Bool {
  proved require every i, value in values { @model.may_write(address + i, value) }
  proved require @model.cuts_no_value(address, values.size)

  // The model counts a write's side effects, which a locked register would ignore.
  proved require every slot in @model.slots {
    if @model.may_reach(slot.register, address, values.size) { @model.is_unlocked(slot.group) }
  }

  claim @model == (old @model).after_write(address, values, result)
  claim Bus.write.calls.size == 1 and Bus.read never called
  claim every Bus.write(to, sent) returned answer {
    to == address and sent == values and result == (answer is :done)
  }

  is_done = Bus.write(address, values) is :done
  @model = proof_only(@model.after_write(address, values, is_done))
  is_done
}

// Returns whether the transfer finished.
pub fn Line.read(edit self, address: u32, edit values: [u32]) -> Bool {
  proved require every i in 0..values.size { @model.is_described(address + i) }
  proved require @model.cuts_no_value(address, values.size)
  claim @model == (old @model).after_read(address, values, result)
  claim Bus.read.calls.size == 1 and Bus.write never called
  claim every Bus.read(from, received) returned answer {
    from == address and received == values and result == (answer is :done)
  }

  is_done = Bus.read(address, edit values) is :done
  @model = proof_only(@model.after_read(address, values, is_done))
  is_done
}

pub fn Line.assume_power_up(edit self) { @model = proof_only(@model.powered_up()) }

pub fn Line.assume_nothing(edit self) { @model = proof_only(@model.forgotten()) }

// A key can't be written until this has been called.
pub fn Line.begin_unlock(edit self, number: Size) { @model = proof_only(@model.opening(number)) }

pub spec fn blank_model(checked: Layout) -> Model {
  Model {
    chip: checked.chip,
    wide_values: checked.wide_values,
    slots: checked.slots,
    bank: none,
    cells: checked.slots.map(_ => Cell {
      word: none,
      writes: 0,
      sent: [],
      effects: [],
      answers: [],
    }),
    locks: checked.chip.locked_groups.map(_ => Lock { recent: [], is_shut: false }),
  }
}

pub spec fn Model.is_whole(self) -> Bool {
  @cells.size == @slots.size and @locks.size == @chip.locked_groups.size
}

pub spec fn Model.powered_up(self) -> Model {
  require @is_whole()

  Model {
    ..self,
    bank: if @chip.bank_selector is some(selector) { some(u32(selector.default)) } else { none },
    cells: range_list(0, @cells.size)
      .map(at => Cell { ..@cells[at], word: @slots[at].register.default }),
    locks: @locks.map(_ => Lock { recent: [], is_shut: true }),
  }
}

pub spec fn Model.forgotten(self) -> Model {
  Model {
    ..self,
    bank: none,
    cells: @cells.map(cell => Cell { ..cell, word: none }),
    locks: @locks.map(_ => Lock { recent: [], is_shut: false }),
  }
}

pub spec fn Model.opening(self, number: Size) -> Model {
  if number >= @locks.size { return self }
  Model { ..self, locks: @locks.with_item_at(number, Lock { recent: [], is_shut: false }) }
}

pub spec fn Model.after_write(self, address: u32, values: [u32], is_done: Bool) -> Model {
  require @is_whole()

  Model {
    ..self,
    bank: if @chip.bank_selector is some(selector)
        and 0 <= selector.address - address < values.size {
      if is_done { some(values[selector.address - address]) } else { none }
    } else {
      @bank
    },
    cells: range_list(0, @cells.size).map(at => @cell_after_write(at, address, values, is_done)),
    locks: range_list(0, @locks.size)
      .map(number => @lock_after_write(number, address, values, is_done)),
  }
}

pub spec fn Model.cell_after_write(
  self,
  at: Int,
  address: u32,
  values: [u32],
  is_done: Bool,
) -> Cell {
  require @is_whole(), 0 <= at < @cells.size

  slot = @slots[at]
  if not @may_reach(slot.register, address, values.size) { return @cells[at] }
  word = values[slot.register.address - address]
  is_taken = is_done and @can_see(slot.register) and @is_unlocked(slot.group)
  Cell {
    ..@cells[at],
    word: if is_taken { some(word) } else { none },
    writes: @cells[at].writes + 1,
    sent: @cells[at].sent + [slot.bits.quiet_word(word)],
    effects: with_effect(@cells[at].effects, slot.bits.disturbed_by_write(word)),
  }
}

pub spec fn Model.lock_after_write(
  self,
  number: Int,
  address: u32,
  values: [u32],
  is_done: Bool,
) -> Lock {
  require @is_whole(), 0 <= number < @locks.size

  group = @chip.locked_groups[number]
  lock = @locks[number]
  if not @may_reach(group.key_register(), address, values.size) { return lock }
  if not is_done or not @can_see(group.key_register()) { return Lock { ..lock, recent: [] } }
  word = values[group.key_address - address]
  Lock { recent: lock.recent + [word], is_shut: lock.is_shut or word == group.relock }
}

pub spec fn Model.after_read(self, address: u32, values: [u32], is_done: Bool) -> Model {
  require @is_whole()

  Model {
    ..self,
    cells: range_list(0, @cells.size).map(at => @cell_after_read(at, address, values, is_done)),
  }
}

pub spec fn Model.cell_after_read(
  self,
  at: Int,
  address: u32,
  values: [u32],
  is_done: Bool,
) -> Cell {
  require @is_whole(), 0 <= at < @cells.size

  slot = @slots[at]
  cell = @cells[at]
  if not @may_reach(slot.register, address, values.size) { return cell }
  is_answered = is_done and @can_see(slot.register)
  Cell {
    ..cell,
    effects: with_effect(cell.effects, slot.bits.disturbed_by_read()),
    answers: if is_answered {
      cell.answers + [values[slot.register.address - address]]
    } else {
      cell.answers
    },
  }
}

pub spec fn with_effect(effects: [u32], bits: u32) -> [u32] {
  if bits == 0 { effects } else { effects + [bits] }
}

// Whether the register's address is sure to mean that register.
pub spec fn Model.can_see(self, register: Register) -> Bool {
  register.bank is not some(bank) or @bank == u32(bank)
}

pub spec fn Model.may_reach(self, register: Register, address: u32, size: Int) -> Bool {
  0 <= register.address - address < size and (@bank is none or @can_see(register))
}

// Whether a transfer reaches all of each wide value's registers, or none of them.
pub spec fn Model.cuts_no_value(self, address: u32, size: Int) -> Bool {
  every wide in @wide_values {
    every part in wide.registers {
      @may_reach(part, address, size) == @may_reach(wide.registers[0], address, size)
    }
  }
}

// Whether the registers of this group, or of no group, are sure to take a write.
pub spec fn Model.is_unlocked(self, group: Size?) -> Bool {
  require @is_whole()

  group is not some(number)
    or (number < @locks.size and @locks[number].recent == @chip.locked_groups[number].keys)
}

pub spec fn Model.is_described(self, address: Int) -> Bool {
  any slot in @slots { slot.register.address == address and @can_see(slot.register) }
}

pub spec fn Model.may_write(self, address: Int, word: u32) -> Bool {
  require @is_whole()

  @is_described(address)
    or (@chip.bank_selector is some(selector) and selector.address == address)
    or any number, group in @chip.locked_groups {
      group.key_address == address
        and @can_see(group.key_register())
        and (word == group.relock or (group.keys.has(word) and not @locks[number].is_shut))
    }
}

pub spec fn Model.knows_nothing(self) -> Bool {
  @bank is none
    and (every cell in @cells { cell.word is none })
    and every lock in @locks { lock.recent.is_empty() and not lock.is_shut }
}

pub spec fn Model.is_all_shut(self) -> Bool {
  every lock in @locks { lock.is_shut }
}

// Whether the register is sure to have the settings in this word.
pub spec fn Cell.has_settings(self, word: u32, bits: Bits) -> Bool {
  bits.setting == 0 or (@word is some(taken) and taken & bits.setting == word & bits.setting)
}

pub spec fn Cell.answered_since(self, earlier: Cell, value: u32) -> Bool {
  any i in earlier.answers.size..@answers.size { @answers[i] == value }
}

// Whether each write since then, even one that failed, had the settings in one of these two words.
pub spec fn Cell.was_only_sent_since(self, earlier: Cell, kept: u32, asked: u32) -> Bool {
  every word: u32 {
    word == kept or word == asked or @times_sent(word) == earlier.times_sent(word)
  }
}

// Whether it has had just one write since then, which had the settings in this word.
pub spec fn Cell.was_written_once_since(self, earlier: Cell, word: u32) -> Bool {
  @writes == earlier.writes + 1 and @sent == earlier.sent + [word]
}

pub spec fn Cell.times_sent(self, word: u32) -> Int { @sent.count(other => other == word) }
