// A register cache for chips on slow buses.
//
// Describe the chip, make a Cache of it, and provide the Bus around your calls. A change to a
// setting waits in the cache until a flush. Anything else that needs the chip flushes first, so the
// chip never acts or answers on settings that are out of date.

pub module

import ./bus { Bus }
import ./core/bursts { Burst, is_covered, is_rising }
import ./core/description { low_bits }
import ./core/layout { Layout }
import ./core/line { Line }
import ./core/wire { Wire, are_described }

// So every transfer is in the model that the other claims speak of.
claim never uses Bus except [Line.read, Line.write]

pub type Access = description.Access
pub type Width = description.Width
pub type Register = description.Register
pub type Field = description.Field
pub type BankSelector = description.BankSelector
pub type LockedGroup = description.LockedGroup
pub type Chip = description.Chip
pub type Link = bursts.Link
pub type BurstSize = bursts.BurstSize
pub type Mistake = layout.Mistake
pub type BusFailed = wire.BusFailed

// Why a call was refused. A call that's refused changes nothing, and doesn't use the bus.
pub type Refusal =
  | not_described(Register)
  | too_wide(u32)
  | read_only(Register)
  | not_clearable(Field)
  | would_lose_events(Field)
  | asleep
  | not_asleep

Refusal is Shown {
  fn text(self) -> Text {
    match self {
      :not_described(register) => "that doesn't match the chip's description of {register}"
      :too_wide(value) => "0x{value.hex(2)} doesn't fit in the register or field"
      :read_only(register) => "those bits of {register} can't be written"
      :not_clearable(field) => "{field} isn't an event that a write clears"
      :would_lose_events(field) => "using {field} alone would lose what's in another field"
      :asleep => "that needs the chip, which is asleep"
      :not_asleep => "the cache wasn't told that the chip went to sleep"
    }
  }
}

// The lists are indexed by slot. A Cache is unique, as a copy wouldn't know what the other sent.
pub unique type Cache {
  layout: Layout,
  link: Link,
  wire: Wire,
  // The quiet word that gives each register the settings that the driver wants. A run of these can
  // go straight to the bus.
  wanted: List<u32>,
  // The same for the settings that the chip holds, or none if that isn't known.
  held: List<u32?>,
  // Every slot in which those two may differ, once each and in no order.
  pending: List<Size>,
  is_pending: List<Bool>,
  pub readonly is_asleep: Bool = false,
}
  claim @wire.model().slots == @layout.slots and @wire.model().chip == @layout.chip
  claim @is_pending.size == @layout.slots.size and every at in @pending { at < @is_pending.size }

// Returns a cache for a chip that has just powered up or been reset. It doesn't use the bus.
pub fn Cache.new(chip: Chip, link: Link = Link {}) -> Cache fails Mistake {
  checked = Layout(chip)
  wanted = checked.slots.map(slot => slot.default_word())
  Cache {
    held: wanted.map(word => some(word)),
    pending: [],
    is_pending: List.filled(wanted.size, false),
    wanted,
    link,
    wire: Wire(chip, checked),
    layout: checked,
  }
}

// Returns a register's value, which comes from the cache only if every bit of it is a setting.
pub fn Cache.read(edit self, register: Register) -> u32 fails Refusal | BusFailed uses Bus {
  claim if succeeds and (old self).is_volatile(register) {
    last Bus.read(address, _) returned :done and address == register.address
  }

  claim if not (old self).is_volatile(register) { Bus.read never called and Bus.write never called }
  claim if old @is_asleep { Bus.read never called and Bus.write never called }

  @read_slot(@slot_of(register))
}

// Reads registers in the order given. Those that need the bus are read in one burst wherever their
// addresses are consecutive, up to the link's limit.
pub fn Cache.read_many(edit self, registers: [Register]) -> List<u32> fails Refusal | BusFailed
    uses Bus {
  slots = registers.map(register => @slot_of(register))
  var values = slots.map(at => @wanted[at]), start = 0
  is_volatile = slots.map(at => @layout.slots[at].bits.volatile() != 0)
  if is_volatile.has(true) { @flush() }

  while start < slots.size {
    invariant start >= 0

    var end = start + 1
    if is_volatile[start] {
      while end < slots.size
          and end - start < @link.max_burst
          and is_volatile[end]
          and registers[end].follows(registers[end - 1]) {
        invariant start < end <= slots.size
        invariant every i in start..end {
          registers[i].bank == registers[start].bank
            and registers[i].address == registers[start].address + i - start
        }

        invariant are_described(@layout.slots, registers[start], end - start)

        prove @layout.slots[slots[end]].register == registers[end]
        end += 1
      }

      @wire.read(registers[start], edit values[start..end])
    }

    start = end
  }

  values
}

// Writes a whole register. Its event and trigger bits do what the datasheet says.
pub fn Cache.write(edit self, register: Register, value: u32) fails Refusal | BusFailed uses Bus {
  claim if fails { @wanted == old @wanted }
  claim if old @is_asleep { Bus.read never called and Bus.write never called }

  at = @slot_of(register)
  all = @layout.slots[at].bits.all()
  if value > all { fail Refusal.too_wide(value) }
  @change(at, all, value)
}

// Returns one field, by reading its register. If that would clear another field, it's refused, so
// read the register and extract each of its fields.
pub fn Cache.get(edit self, field: Field) -> u32 fails Refusal | BusFailed uses Bus {
  claim if succeeds and (old self).is_volatile(field.register) {
    last Bus.read(address, _) returned :done and address == field.register.address
  }

  claim if old @is_asleep { Bus.read never called and Bus.write never called }

  at = @slot_of_field(field)
  if not @layout.slots[at].bits.can_read_alone(field.mask()) {
    fail Refusal.would_lose_events(field)
  }

  field.extract(@read_slot(at))
}

// Writes one field. The register's other settings are kept, and its other events stay pending.
pub fn Cache.set(edit self, field: Field, value: u32) fails Refusal | BusFailed uses Bus {
  claim if fails { @wanted == old @wanted }
  claim if old @is_asleep { Bus.read never called and Bus.write never called }

  at = @slot_of_field(field)
  if value > low_bits(field.width) { fail Refusal.too_wide(value) }
  if not @layout.slots[at].bits.can_change_alone(field.mask()) {
    fail Refusal.would_lose_events(field)
  }

  @change(at, field.mask(), value << field.shift)
}

// Clears the events in one field, by whichever write does that.
pub fn Cache.clear(edit self, field: Field) fails Refusal | BusFailed uses Bus {
  match field.access {
    :clear_on_one => @set(field, low_bits(field.width))
    :clear_on_zero | :clear_on_write => @set(field, 0)
    else => fail Refusal.not_clearable(field)
  }
}

// Sends the pending changes. If it fails, those that may not have arrived stay pending.
pub fn Cache.flush(edit self) fails Refusal | BusFailed uses Bus {
  claim @wanted == old @wanted
  claim if old @is_asleep { Bus.read never called and Bus.write never called }
  claim (fails Refusal) == old @is_asleep

  @check_awake()
  @send_pending(@link)
  @wire.lock_all()
}

// Records that the chip has lost its settings, or is about to. It doesn't use the bus. Until the
// chip wakes, settings can still be read and changed, and whatever needs the chip is refused.
pub fn Cache.sleep(edit self) {
  claim @is_asleep and @wanted == old @wanted

  @is_asleep = true
  @wire.assume_power_up()
  for at, slot in @layout.slots { @held[at] = slot.default_word() }
  for at in 0..@held.size {
    if @held[at] != @wanted[at] { @mark_pending(at) }
  }
}

// Writes the registers whose settings differ from their defaults, once the chip is back. Ordered
// registers go last, as they were described. If it fails, the cache is still asleep, so call it
// again. The chip may lose its power in between.
pub fn Cache.wake(edit self) fails Refusal | BusFailed uses Bus {
  claim @wanted == old @wanted

  if not @is_asleep { fail Refusal.not_asleep }

  // With free transfers no gap is worth bridging, so no default is written.
  @restore(Link { ..@link, transfer_cost: 0 })
}

// Writes every setting, selects the bank anew and locks every group, for a chip whose state isn't
// known, as after a brownout or a restart of the driver. It wakes a cache that's asleep.
pub fn Cache.rewrite_all(edit self) fails BusFailed uses Bus {
  @assume_nothing()
  @restore(@link)
}

// Sends the pending changes, and leaves the cache awake. If that fails, it sleeps on if it slept.
fn Cache.restore(edit self, link: Link) fails BusFailed {
  was_asleep = replace(edit @is_asleep, false)
  {
    @send_pending(link)
    @wire.lock_all()
  } catch failure {
    if was_asleep { @resume_sleep() }
    fail failure
  }
}

// A sleeping chip may lose its power at any time, so what was restored may or may not stay.
fn Cache.resume_sleep(edit self) {
  for at in 0..@held.size {
    if @held[at] != @layout.slots[at].default_word() { @mark_unknown(at) }
  }

  @is_asleep = true
}

fn Cache.assume_nothing(edit self) {
  @wire.assume_nothing()
  for at in 0..@held.size { @mark_unknown(at) }
}

fn Cache.check_awake(self) fails Refusal {
  if @is_asleep { fail :asleep }
}

fn Cache.slot_of(self, register: Register) -> Size fails Refusal {
  @layout.find(register) else fail :not_described(register)
}

// A field that disagrees with the description may be an event that was left out of it.
fn Cache.slot_of_field(self, field: Field) -> Size fails Refusal {
  at = @slot_of(field.register)
  if field.mask() & ~@layout.slots[at].bits.having(field.access) != 0 {
    fail :not_described(field.register)
  }

  at
}

fn Cache.read_slot(edit self, at: Size) -> u32 fails Refusal | BusFailed {
  require at < @layout.slots.size
  spec slot = (old @layout).slots[at]
  claim if slot.bits.volatile() == 0 { Bus.read never called and Bus.write never called }
  claim if succeeds and slot.bits.volatile() != 0 {
    last Bus.read(address, _) returned :done and address == slot.register.address
  }

  claim if old @is_asleep { Bus.read never called and Bus.write never called }

  if @layout.slots[at].bits.volatile() == 0 { return @wanted[at] }
  @flush()
  @fetch(at)
}

fn Cache.fetch(edit self, at: Size) -> u32 fails BusFailed {
  var values = [u32(0)]
  @wire.read(@layout.slots[at].register, edit values)
  values[0]
}

// Writes `value` to the bits in `mask`. If that fails, the wanted settings are as they were.
fn Cache.change(edit self, at: Size, mask: u32, value: u32) fails Refusal | BusFailed {
  slot = @layout.slots[at]
  if mask & slot.bits.writable() == 0 { fail Refusal.read_only(slot.register) }

  word = slot.bits.changing_word(mask, value, cached: @wanted[at], current: 0)
  if slot.can_wait() and slot.bits.is_quiet(word) {
    @wanted[at] = slot.bits.quiet_word(word)
    @mark_pending(at)
    return
  }

  @check_awake()
  @send_pending(@link)
  if word & slot.bits.reset == 0 {
    @send_change(at, mask, value)
    @wire.lock_all()
    @wanted[at] = slot.bits.quiet_word(word)
    return
  }

  // The chip may be gone as soon as this arrives, so nothing is sent after it.
  @send_change(at, mask, value) catch failure {
    @assume_nothing()
    fail failure
  }

  @wanted[at] = slot.bits.quiet_word(word)
  @sleep()
}

fn Cache.send_pending(edit self, link: Link) fails BusFailed {
  @drop_settled()
  if @pending.is_empty() { return }

  @pending.sort()
  planned = @plan_pending(link)
  for burst in planned { @send_burst(burst) }
  @drop_settled()
}

// Returns the bursts for the pending slots, in the order in which to send them.
fn Cache.plan_pending(self, link: Link) -> List<Burst> {
  proved require is_rising(@pending)
  claim every at in @pending { is_covered(at, result) }
  claim every burst in result {
    burst.suits(@pending, link) and @layout.can_burst(burst.start, burst.end)
  }

  var planned = List<Burst>(), from = 0
  while from < @pending.size {
    invariant 0 <= from <= @pending.size
    invariant every at in @pending[..from] { is_covered(at, planned) }
    invariant every burst in planned {
      burst.suits(@pending, link) and @layout.can_burst(burst.start, burst.end)
    }

    end = @end_of_run(from)
    spec earlier = planned
    bursts.plan(@pending[from..end], link, edit planned)
    prove every burst in planned {
      if not earlier.has(burst) { @layout.can_burst(burst.start, burst.end) }
    } by {
      layout.runs_can_burst(@layout, burst.start, burst.end)
    }

    from = end
  }

  if planned.size > 1 { planned.sort_by(burst => @turn_of(burst)) }
  planned
}

// Returns where the pending list leaves the run that it's in at `from`.
fn Cache.end_of_run(self, from: Size) -> Size {
  claim from < result <= @pending.size
  claim every at in @pending[from..result] {
    @layout.slots[at].run == @layout.slots[@pending[from]].run
  }

  run = @layout.slots[@pending[from]].run
  var end = from + 1
  while end < @pending.size and @layout.slots[@pending[end]].run == run { end += 1 }
  end
}

// Starting with the bank that's already selected saves selecting it again. Otherwise bursts keep
// the order of their slots.
fn Cache.turn_of(self, burst: Burst) -> Int {
  first = @layout.slots[burst.start]
  if first.can_wait() and first.group is none and @wire.can_see(first.register) { 0 } else { 1 }
}

fn Cache.send_burst(edit self, burst: Burst) fails BusFailed {
  proved require @layout.can_burst(burst.start, burst.end)

  first = @layout.slots[burst.start]
  if not first.can_wait() {
    @send_change(burst.start, first.bits.setting, @wanted[burst.start])
    return
  }

  @wire.unlock_only(first.group)
  proof wire.burst_is_these_slots(@layout, burst.start, burst.end)
  @wire.write(first.register, @wanted[burst.start..burst.end]) catch failure {
    for at in burst.start..burst.end { @mark_unknown(at) }
    fail failure
  }

  for at in burst.start..burst.end { @held[at] = @wanted[at] }
}

// Writes the bits in `mask` by a transfer of their own, and keeps the register's other bits.
fn Cache.send_change(edit self, at: Size, mask: u32, value: u32) fails BusFailed {
  slot = @layout.slots[at]
  @wire.unlock_only(slot.group)
  current = if slot.bits.must_read_to_change(mask) { @fetch(at) } else { 0 }
  word = slot.bits.changing_word(mask, value, cached: @wanted[at], current)
  @mark_unknown(at)
  @wire.write(slot.register, [word])
  @held[at] = slot.bits.quiet_word(word)
}

fn Cache.mark_pending(edit self, at: Size) {
  if @is_pending[at] { return }
  @is_pending[at] = true
  @pending.push(at)
}

// A register without settings has nothing to put right, and writing it again could have an effect.
fn Cache.mark_unknown(edit self, at: Size) {
  if @layout.slots[at].bits.setting == 0 { return }
  @held[at] = none
  @mark_pending(at)
}

// Takes the slots off the pending list in which the chip already holds what's wanted.
fn Cache.drop_settled(edit self) {
  for at in @pending { @is_pending[at] = @held[at] != @wanted[at] }
  @pending.retain(at => @is_pending[at])
}

// Whether the register has a bit that's anything but a setting. Only claims use this.
pub spec fn Cache.is_volatile(self, register: Register) -> Bool {
  @layout.find(register) is some(at) and any access: Access {
    access != :setting and @layout.slots[at].bits.having(access) != 0
  }
}
