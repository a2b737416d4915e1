// A chip in software, for trying a driver without the hardware. It provides the Bus.
//
// It follows a description one bit at a time, and shares none of the cache's logic, so that it can
// judge the cache. It panics if it's sent to an address that wasn't described.

pub module

import ./bus { Bus }
import ./regcache { Access, Chip, Field, LockedGroup, Register }

// A transfer's first address, and its size or its values.
pub type Transfer = read(u32, Size) | write(u32, List<u32>)

// What a transfer did, apart from storing settings. The numbers are bits of the register.
pub type Effect =
  | cleared(Register, u32)
  | started(Register, u32)
  | added(Register, u32)
  | taken(Register)
  | reset

type Cell { register: Register, accesses: List<Access>, value: u32 }

// `recent` has the latest values that were written to the group's key register.
type Lock { group: LockedGroup, recent: List<u32> = [], is_open: Bool = false }

pub type Simulator {
  chip: Chip,
  cells: List<Cell>,
  locks: List<Lock>,
  bank: u32,
  // How many more registers the bus will move before a transfer fails.
  until_fault: Size? = none,
  transfers: List<Transfer> = [],
  effects: List<Effect> = [],
}

// Returns a chip that has just powered up.
pub fn Simulator.new(chip: Chip) -> Simulator {
  cells = chip.registers.map(register => Cell {
    register,
    accesses: List.filled_by(chip.width, bit => access_of(chip, register, bit)),
    value: register.default,
  })

  locks = chip.locked_groups.map(group => Lock { group })
  Simulator { chip, cells, locks, bank: chip.bank_selector?.default else 0 }
}

fn access_of(chip: Chip, register: Register, bit: Int) -> Access {
  for field in chip.fields {
    if field.register == register and field.shift <= bit < field.shift + field.width {
      return field.access else register.access
    }
  }

  register.access
}

// Returns the registers, the bank and the locks to how they are at power-up.
pub fn Simulator.cycle_power(edit self) {
  fresh = Simulator(@chip)
  @cells = fresh.cells
  @locks = fresh.locks
  @bank = fresh.bank
}

// Returns what a register holds, without a transfer or an effect.
pub fn Simulator.peek(self, register: Register) -> u32 { @cells[@position_of(register)].value }

pub fn Simulator.is_all_locked(self) -> Bool { @locks.all(lock => not lock.is_open) }

// Changes a field as the hardware would, such as to raise an event.
pub fn Simulator.poke(edit self, field: Field, value: u32) {
  edit cell = @cells[@position_of(field.register)]
  cell.value = (cell.value & ~field.mask()) | ((value <<% field.shift) & field.mask())
}

// Makes one transfer fail, once the bus has moved this many more registers. If that's exactly the
// end of a transfer, all of it arrives and it still fails, as when an acknowledgment is lost.
pub fn Simulator.fail_after(edit self, registers: Size) { @until_fault = registers }

// Returns the transfers since the last call, including those that failed.
pub fn Simulator.take_transfers(edit self) -> List<Transfer> { replace(edit @transfers, []) }

// Returns the effects since the last call.
pub fn Simulator.take_effects(edit self) -> List<Effect> { replace(edit @effects, []) }

pub Simulator is Bus {
  fn read(edit self, address: u32, edit values: [u32]) -> Bus.read {
    @transfers.push(:read(address, values.size))
    cut = @cut_point(values.size)
    for i in 0..(cut else values.size) { values[i] = @read_one(address + u32(i)) }
    if cut is none { :done } else { :failed }
  }

  fn write(edit self, address: u32, values: [u32]) -> Bus.write {
    @transfers.push(:write(address, copy values))
    cut = @cut_point(values.size)
    for i in 0..(cut else values.size) { @write_one(address + u32(i), values[i]) }
    if cut is none { :done } else { :failed }
  }
}

// If this transfer is to fail, returns how many of its registers are moved first.
fn Simulator.cut_point(edit self, size: Size) -> Size? {
  left = try @until_fault.take()
  if left <= size { return left }
  @until_fault = left - size
  none
}

fn Simulator.read_one(edit self, address: u32) -> u32 {
  edit cell = @cells[@position_at(address)]
  value = cell.value
  var cleared: u32 = 0
  for bit, access in cell.accesses {
    if access is :clear_on_read { cleared |= value & (1 << bit) }
  }

  cell.value &= ~cleared
  if cleared != 0 { @effects.push(:cleared(cell.register, cleared)) }
  if cell.accesses.has(:queue) { @effects.push(:taken(cell.register)) }
  value
}

fn Simulator.write_one(edit self, address: u32, word: u32) {
  if @chip.bank_selector?.address == address {
    @bank = word
    return
  }

  var is_key = false
  for i in 0..@locks.size {
    if @is_at(@locks[i].group.key_register(), address) {
      @locks[i].turn(word)
      is_key = true
    }
  }

  if is_key { return }
  at = @position_at(address)
  register = @cells[at].register
  if @locks.all(lock => lock.is_open or not lock.group.registers.has(register)) { @store(at, word) }
}

fn Lock.turn(edit self, word: u32) {
  @recent.push(word)
  if @recent.size > @group.keys.size { _ = @recent.remove(0) }
  if @recent == @group.keys { @is_open = true }
  if word == @group.relock { @is_open = false }
}

fn Simulator.store(edit self, at: Size, word: u32) {
  edit cell = @cells[at]
  var cleared: u32 = 0, started: u32 = 0, added: u32 = 0, is_reset = false
  for bit, access in cell.accesses {
    mask: u32 = 1 << bit
    written = word & mask
    match access {
      :setting | :live => cell.value = (cell.value & ~mask) | written
      :status | :clear_on_read => {}
      :clear_on_one => if written != 0 { cleared |= cell.value & mask }
      :clear_on_zero => if written == 0 { cleared |= cell.value & mask }
      :clear_on_write => cleared |= cell.value & mask
      :trigger => started |= written
      :reset => if written != 0 { is_reset = true }
      :queue => added |= written
    }
  }

  cell.value &= ~cleared
  if cleared != 0 { @effects.push(:cleared(cell.register, cleared)) }
  if started != 0 { @effects.push(:started(cell.register, started)) }
  if cell.accesses.has(:queue) { @effects.push(:added(cell.register, added)) }
  if is_reset {
    @effects.push(:reset)
    @cycle_power()
  }
}

fn Simulator.position_of(self, register: Register) -> Size {
  @cells.find_where(cell => cell.register == register) else panic("no such register was described")
}

fn Simulator.position_at(self, address: u32) -> Size {
  @cells.find_where(cell => @is_at(cell.register, address))
    else panic("a transfer reached an address that wasn't described")
}

fn Simulator.is_at(self, register: Register, address: u32) -> Bool {
  register.address == address and (register.bank is not some(bank) or bank == @bank)
}
