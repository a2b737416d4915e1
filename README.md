# regcache
A register cache for chips on slow buses such as I2C and SPI. You describe the chip. It answers reads of settings from its own copy, sends your changes as the cheapest bursts, selects banks, works locks, and puts the settings back after the chip sleeps.

Add it with `stet add DIR chips/regcache`. It needs no permissions, as it only reaches the bus that you provide.

```
import chips/regcache { Cache, Chip, Field, Register }
import chips/regcache/bus { Bus }
import chips/regcache/simulator { Simulator }

const control = Register { address: 0x00, default: 0x04 }
const gain = Field { register: control, shift: 0, width: 3 }
const threshold = Register { address: 0x01 }
const interrupts = Register { address: 0x02 }
const enabled = Field { register: interrupts, shift: 0 }
const ready = Field { register: interrupts, shift: 7, access: :clear_on_one }
const chip = Chip { registers: [control, threshold, interrupts], fields: [ready] }

fn main() {
  var cache = Cache(chip)  // The chip has just powered up.
  with Bus = Simulator(chip) {
    cache.set(gain, 2)
    cache.set(enabled, 1)  // This leaves `ready` pending.
    cache.flush()  // One burst, which bridges `threshold`.
    Console.print("gain {cache.get(gain)}, ready {cache.get(ready)}")  // Only `ready` is read.

    cache.sleep()  // Cut the chip's power here, and restore it.
    cache.wake()
  }
}
```

For real hardware, replace the Simulator with your own provider of the two operations in bus.stet. demo/main.stet is a longer driver that prints its transfers. Build it with `stet build demo/main.stet -o tmp/demo`.

## Describing a chip
A `Chip` has registers of one `width`, from 1 to 32 bits, and may have a `bank_selector` and `locked_groups`. core/description.stet explains each part. A register holds settings unless you give it another `access`, and a field behaves as its register does unless you give it its own. **List every field that differs from its register in the chip's `fields`.**

| Access | The bit |
|-|-|
| `setting` | keeps what's written |
| `status` | is set by the hardware, and ignores writes |
| `live` | is changed by both writes and the hardware, like a counter |
| `clear_on_read`, `clear_on_write` | is an event that any read, or any write, of its register clears |
| `clear_on_one`, `clear_on_zero` | is an event that writing 1, or 0, clears |
| `trigger` | starts an action when 1 is written |
| `reset` | is a trigger that makes the chip lose its settings |
| `queue` | is part of a FIFO's data port |

Locked groups may share a key register, but are refused with `:keys_clash` if what one writes there could unlock another.

A flush sends changes in whatever order is cheap. Give a register `is_ordered: true` if it has to come after the rest, like an enable bit, or if it mustn't be written in a burst or to bridge a gap.

`Cache(chip, Link { transfer_cost: 2, register_cost: 1, max_burst: 32 })` says what the bus charges. Those costs are the defaults. Bursts have no limit by default, so give `max_burst: 1` for a chip that doesn't step through its addresses.

## Wide values
A threshold, a counter or a sample that spans registers is a `Wide`, of up to 64 bits. List its registers from the lowest address up, and give it to `Cache.with_wide_values`.

```
import chips/regcache { Cache, Chip, Register, Wide, WideField }
import chips/regcache/bus { Bus }
import chips/regcache/simulator { Simulator }

const limit = Wide {
  registers: [Register { address: 0x01, default: 0x01 }, Register { address: 0x02 }],
  order: :most_significant_first,
}

const flags = Register { address: 0x04, access: :status }
const x = Wide {
  registers: [Register { address: 0x05, access: :status }, Register { address: 0x06, access: :status }],
  order: :least_significant_first,
}

const tilt = WideField { value: x, shift: 4, width: 12 }
const chip = Chip { registers: limit.registers + [flags] + x.registers }

fn main() {
  var cache = Cache.with_wide_values(chip, [limit, x])
  with Bus = Simulator(chip) {
    cache.write_wide(limit, 0x0134)
    cache.flush()  // This sends both bytes, though only one has changed.

    sample = cache.read_entries([:register(flags), :wide(x)])  // One transfer.
    Console.print("flags {sample[0]}, tilt {tilt.extract_signed(sample[1])}")
  }
}
```

A wide value behaves as one register that has all of its registers' bits, and no transfer ever cuts it. So **a chip that doesn't step through its addresses can't have one.** Costs and `max_burst` still count single registers.

It's refused with a `BadJoin`, which names a register at fault, unless it has two or more registers that:
- are at consecutive addresses, and in no other wide value;
- share their bank, their locked group, and whether they're ordered;
- hold only `setting`, `status` and `live` bits;
- fit in 64 bits, and in `max_burst`.

A `WideField` is any run of its bits that have one access, where bit 0 is the number's least significant. An ordinary `Field` in one of its registers works too, and moves the whole value. Reading, listing or writing one of those registers alone is refused with `:not_described`.

## Calls
| Call | What it does |
|-|-|
| `read(register)`, `get(field)` | Answers from the cache if every bit of the register is a setting. Otherwise it flushes and reads the chip. |
| `read_many(registers)` | The same, in bursts. If the bus fails, you still get the values so far. |
| `write(register, value)`, `set(field, value)` | Holds a change of settings until the next flush. A write that does more, or is to a register that's ordered or has `live`, `clear_on_write` or `queue` bits, flushes and goes at once. |
| `read_wide`, `write_wide`, `get_wide`, `set_wide` | The same as `read`, `write`, `get` and `set`, for a `Wide` or a `WideField`, as a u64. |
| `read_entries(entries)` | The same as `read_many`, for a list of wide values and ordinary registers. Each burst takes as many whole entries as fit. |
| `get_signed`, `set_signed`, `get_wide_signed`, `set_wide_signed` | The same as those without `_signed`, in two's complement. |
| `clear(field)` | Clears that field's events and no others. |
| `flush()` | Sends the pending changes. |
| `drop_changes()` | Drops the changes that are held back, so each setting is as it was before the first of them. Those that any call has sent stay. It doesn't use the bus and can't fail, even while the cache is asleep. |
| `sleep()`, `wake()` | Records that the chip loses its settings, and later writes those that differ from the defaults. In between, reads that the cache answers and changes that it holds back still work, and the rest are refused. |
| `rewrite_all()` | Writes every setting, for a chip whose state isn't known, as when your program restarts and the chip doesn't. |

To take either kind of field out of a value that you've already read, use `field.extract(value)` or `field.extract_signed(value)`. For an ordinary field of a wide value, `wide.locate(field, chip)` first gives the `WideField` that it is.

Writing a `reset` bit counts as a `sleep`. It changes none of the cache's settings, not even those in its own word, so `wake` brings back the settings from before it. To start from the defaults, make a new Cache after the reset.

A bad description fails with a `Mistake`, a bad call with a `Refusal`, and a bad transfer with `BusFailed`. A signed or wide number that doesn't fit is refused with `OutOfRange`. After a bad transfer, a group may be left unlocked until you flush again. A write that failed is taken back by the next flush, but if you retry one to an ordered register, the chip doesn't see the old value in between, except in the repair after a failed reset or `rewrite_all`.

If you call `drop_changes` after a bad transfer, **the changes that earlier transfers carried stay,** even those of the same flush. The rest are dropped. Those in the bad transfer may have arrived, so the next flush writes their old settings.

In `read_many`, a bad transfer is a `ReadFailed` instead. Its `values` are those of the listed registers, in order, up to but not including the first one that needs the bus and wasn't read by a finished transfer. Those answered from the cache count, and there may be none at all. Nothing of the failed transfer is handed over, so **the events or queued items that it cleared may be lost.** `read_entries` does the same with an `EntriesFailed`, whose `values` are the numbers of the entries so far.

NOTES.md has the finer rules.

## What's proved, and what's tested
The proofs are about a model of the chip, in core/line.stet, which follows every transfer. There a write only counts if it finished, with its bank selected and its group unlocked, while one that failed may still have had its side effects. They take on trust that your chip behaves as you described it, that nothing else writes to it, and that it loses its settings when you call `sleep` or write a `reset` bit, and never while the cache is awake.

Proved, for every description that's accepted and whichever transfers fail, by the numbers of the rules in NOTES.md. A wide value counts as one register:
1. If you described a register with a bit that isn't a setting, `read`, `get` and `read_many` answer with what the bus gave for it during that call, in its bank. Any other register is answered with your settings, and a `read` of it uses no bus. So it is with `read_wide` and `get_wide`, and each register's bits are in their described place in the number.
2. `set` and `clear` clear no event, start no action and touch no queue outside their field, and nor does `get`. The exception is a `reset`, which loses every event. If a `write`, `set` or `clear` succeeds, the side effects of its own bits happened exactly once. `read_many` disturbs a register at most once for each time that you list it, and so does `read_entries`. `read_wide`, `write_wide`, `get_wide` and `set_wide` disturb nothing.
3. A `write`, `set`, `write_wide` or `set_wide` that succeeds records its value and keeps every other setting. One that fails or has a `reset` bit changes none of the cache's settings, and nor does any other call but `drop_changes`. After a `flush` that succeeds, the chip has them all.
4. So it does after a `wake` or a `rewrite_all` that succeeds. The first attempt to restore the chip after a `sleep`, if it's a `wake`, writes no register whose settings are at their defaults. A power cut makes nothing false that a sleeping cache believes, and reads, changes and flushes don't use the bus while it sleeps. A `write` or `set` that succeeds puts the cache to sleep just if it has a `reset` bit.
5. No `flush`, `wake` or `rewrite_all` clears an event, starts an action or touches a queue, even in a bridge. Every transfer goes to described registers, the bank selector or a key register, and no register is written while it's locked.
6. When a call that used the bus succeeds, each group that the cache began to unlock has had its relock, or has lost its power or been reset.
7. All of that still holds after any bus failures, so the next flush that succeeds puts the chip right. After a reset that may or may not have arrived, no setting, bank or lock is trusted.
8. A `write`, `set`, `clear`, `write_wide` or `set_wide` of an ordered register writes it at most once, except during a repair. Only a `rewrite_all` or a reset that fails leaves a repair to be done, and it's over once a call that uses the bus succeeds. That a retry which fails sent its own word, and not the old one, is only tested.
9. A `write` or `set` with a `reset` bit changes none of the cache's settings, whether it succeeds or fails.
10. A `read_many` that fails on the bus has right answers for the first of the listed registers, and stops at one that needs the bus. Whether it succeeds or fails, it hands over every value that its finished transfers read from a register that needs the bus, in order. That last part is only tested for a register with both settings and `live` bits, which a flush may read for itself. `read_entries` reads its registers by the same proved code, but putting their words together into its numbers is only tested.
11. Every read and write on the bus reaches all of a wide value's registers or none of them, whichever call makes it.
12. `set_wide` and `set_wide_signed` change none of the cache's settings outside their field, and by rule 3 nor does a `set` of an ordinary field in a wide value.
13. Every write to a described register, even a bridge or one that fails, has the settings that the cache had when the call began, or those with the call's own change. `drop_changes` puts the cache's settings back, and no later drop undoes that. It doesn't use the bus, can't panic, and changes nothing that the cache knows of the chip. Holding a change back, or a `sleep`, doesn't move what a drop goes back to, and there's nothing to drop once a `flush` or a call that used the bus has succeeded. Which changes stay after a call that fails on the bus is only tested.

A call that's refused is also proved to change nothing. The signed calls only convert a number and make the unsigned call. That conversion is proved to be two's complement, and to refuse just the numbers that don't fit.

The proofs about wide values rely on the cache having laid out each one's registers together, with bits that don't overlap. That's checked whenever a cache is made.

The rest is only tested:
- Which calls and descriptions are refused, and that the others succeed if the bus works.
- Which register each `order` makes the most significant, since the code and the claims share that rule.
- That one group's keys and relock never unlock another that shares its key register. Every pair of small locks is tried, with two bus faults.
- That `live` bits are kept, that ordered registers keep their order and are written only when asked or to undo a failure, that a reset is sent with the rest of its word, that `rewrite_all` writes everything, and that a repeated `wake` writes no needless default.
- That bursts are the cheapest, of those that cut no wide value, within each stretch of harmless registers that share a bank and a group. That each burst of a list takes as many entries as fit. The planner is compared with a plain search.

On invented chips with and without wide values, and with events, sleeps, drops, power cuts and bus faults, the cache is compared with a driver that makes each write singly. They have to give the same answers and side effects, and leave the same registers after each flush, with every group locked. Each write to an ordered register has to be just the one that's due, and a failed `read_many` or `read_entries` has to hand over just what it read. The simulated chip is written apart from the proofs' model. Nothing has run on real hardware.

The cache's own indexes are checked at run time, and its calls aren't proved to end.

## Speed
bench/main.stet uses a chip of 65,536 registers, in 12 MB. A cached read took about 20 ns, a write in a large flush 180 ns, and a write with a flush of its own 330 ns. One byte of 400 kHz I2C takes 22,500 ns. The time of a flush or a drop depends on what changed, and not on the size of the chip.
