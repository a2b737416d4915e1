# regcache
A register cache for chips on slow buses such as I2C and SPI. You describe the chip. It answers reads of settings from its own copy, sends your changes as the cheapest bursts, selects banks, works locks, and puts the settings back after the chip sleeps.

Add it with `stet add DIR chips/regcache`. It needs no permissions, as it only reaches the bus that you provide.

```
import chips/regcache { Cache, Chip, Field, Register }
import chips/regcache/bus { Bus }
import chips/regcache/simulator { Simulator }

const control = Register { address: 0x00, default: 0x04 }
const gain = Field { register: control, shift: 0, width: 3 }
const threshold = Register { address: 0x01 }
const interrupts = Register { address: 0x02 }
const enabled = Field { register: interrupts, shift: 0 }
const ready = Field { register: interrupts, shift: 7, access: :clear_on_one }
const chip = Chip { registers: [control, threshold, interrupts], fields: [ready] }

fn main() {
  var cache = Cache(chip)  // The chip has just powered up.
  with Bus = Simulator(chip) {
    cache.set(gain, 2)
    cache.set(enabled, 1)  // This leaves `ready` pending.
    cache.flush()  // One burst, which bridges `threshold`.
    Console.print("gain {cache.get(gain)}, ready {cache.get(ready)}")  // Only `ready` is read.

    cache.sleep()  // Cut the chip's power here, and restore it.
    cache.wake()
  }
}
```

For real hardware, replace the Simulator with your own provider of the two operations in bus.stet. demo/main.stet is a longer driver that prints its transfers. Build it with `stet build demo/main.stet -o tmp/demo`.

## Describing a chip
A `Chip` has registers of one `width`, from 1 to 32 bits, and may have a `bank_selector` and `locked_groups`. core/description.stet explains each part. A register holds settings unless you give it another `access`, and a field behaves as its register does unless you give it its own. **List every field that differs from its register in the chip's `fields`.**

| Access | The bit |
|-|-|
| `setting` | keeps what's written |
| `status` | is set by the hardware, and ignores writes |
| `live` | is changed by both writes and the hardware, like a counter |
| `clear_on_read`, `clear_on_write` | is an event that any read, or any write, of its register clears |
| `clear_on_one`, `clear_on_zero` | is an event that writing 1, or 0, clears |
| `trigger` | starts an action when 1 is written |
| `reset` | is a trigger that makes the chip lose its settings |
| `queue` | is part of a FIFO's data port |

Locked groups may share a key register, but are refused with `:keys_clash` if what one writes there could unlock another.

A flush sends changes in whatever order is cheap. Give a register `is_ordered: true` if it has to come after the rest, like an enable bit, or if it mustn't be written in a burst or to bridge a gap.

`Cache(chip, Link { transfer_cost: 2, register_cost: 1, max_burst: 32 })` says what the bus charges. Those costs are the defaults. Bursts have no limit by default, so give `max_burst: 1` for a chip that doesn't step through its addresses.

## Wide values
A threshold, a counter or a sample that spans registers is a `Wide`, of up to 64 bits. List its registers from the lowest address up, and give it to `Cache.with_wide_values`.

```
import chips/regcache { Cache, Chip, Register, Wide, WideField }
import chips/regcache/bus { Bus }
import chips/regcache/simulator { Simulator }

const limit = Wide {
  registers: [Register { address: 0x01, default: 0x01 }, Register { address: 0x02 }],
  order: :most_significant_first,
}

const flags = Register { address: 0x04, access: :status }
const x = Wide {
  registers: [Register { address: 0x05, access: :status }, Register { address: 0x06, access: :status }],
  order: :least_significant_first,
}

const tilt = WideField { value: x, shift: 4, width: 12 }
const chip = Chip { registers: limit.registers + [flags] + x.registers }

fn main() {
  var cache = Cache.with_wide_values(chip, [limit, x])
  with Bus = Simulator(chip) {
    cache.write_wide(limit, 0x0134)
    cache.flush()  // This sends both bytes, though only one has changed.

    sample = cache.read_entries([:register(flags), :wide(x)])  // One transfer.
    Console.print("flags {sample[0]}, tilt {tilt.extract_signed(sample[1])}")
  }
}
```

A wide value behaves as one register that has all of its registers' bits, and no transfer ever cuts it. So **a chip that doesn't step through its addresses can't have one.** Costs and `max_burst` still count single registers.

It's refused with a `BadJoin`, which names a register at fault, unless it has two or more registers that:
- are at consecutive addresses, and in no other wide value;
- share their bank, their locked group, and whether they're ordered;
- hold only `setting`, `status` and `live` bits;
- fit in 64 bits, and in `max_burst`.

A `WideField` is any run of its bits that have one access, where bit 0 is the number's least significant. An ordinary `Field` in one of its registers works too, and moves the whole value. Reading, listing or writing one of those registers alone is refused with `:not_described`.

## Calls
| Call | What it does |
|-|-|
| `read(register)`, `get(field)` | Answers from the cache if every bit of the register is a setting. Otherwise it flushes and reads the chip. |
| `read_many(registers)` | The same, in bursts. If the bus fails, you still get the values so far. |
| `write(register, value)`, `set(field, value)` | Holds a change of settings until the next flush. A write that does more, or is to a register that's ordered or has `live`, `clear_on_write` or `queue` bits, flushes and goes at once. |
| `read_wide`, `write_wide`, `get_wide`, `set_wide` | The same as `read`, `write`, `get` and `set`, for a `Wide` or a `WideField`, as a u64. |
| `read_entries(entries)` | The same as `read_many`, for a list of wide values and ordinary registers. Each burst takes as many whole entries as fit. |
| `get_signed`, `set_signed`, `get_wide_signed`, `set_wide_signed` | The same as those without `_signed`, in two's complement. |
| `clear(field)` | Clears that field's events and no others. |
| `flush()` | Sends the pending changes. |
| `drop_changes()` | Drops the changes that are held back, so each setting is as it was before the first of them. Those that any call has sent stay. It doesn't use the bus and can't fail, even while the cache is asleep. |
| `sleep()`, `wake()` | Records that the chip loses its settings, and later writes those that differ from the defaults. In between, reads that the cache answers and changes that it holds back still work, and the rest are refused. |
| `rewrite_all()` | Writes every setting, for a chip whose state isn't known, as when your program restarts and the chip doesn't. |
| `read_direct(register)` | Reads the chip without a flush, even for a register of settings. It changes none of your settings. |
| `write_direct(register, value)` | Writes at once without a flush, even if that changes nothing. It replaces whatever is held back or owed for that register, and a later drop doesn't undo it. |

To take either kind of field out of a value that you've already read, use `field.extract(value)` or `field.extract_signed(value)`. For an ordinary field of a wide value, `wide.locate(field, chip)` first gives the `WideField` that it is.

Writing a `reset` bit counts as a `sleep`. It changes none of the cache's settings, not even those in its own word, so `wake` brings back the settings from before it. To start from the defaults, make a new Cache after the reset. A reset never restores or takes back an ordered register first, so it won't switch an output back on. `wake` brings those back, and if the reset fails, they're still owed.

A bad description fails with a `Mistake`, a bad call with a `Refusal`, and a bad transfer with `BusFailed`. A signed or wide number that doesn't fit is refused with `OutOfRange`. After a bad transfer, a group may be left unlocked until you flush again. A write that failed is taken back by the next flush, but if you retry one to an ordered register, the chip doesn't see the old value in between, except in the repair after a failed reset or `rewrite_all`.

If you call `drop_changes` after a bad transfer, **the changes that earlier transfers carried stay,** even those of the same flush. The rest are dropped. Those in the bad transfer may have arrived, so the next flush writes their old settings.

In `read_many`, a bad transfer is a `ReadFailed` instead. Its `values` are those of the listed registers, in order, up to but not including the first one that needs the bus and wasn't read by a finished transfer. Those answered from the cache count, and there may be none at all. Nothing of the failed transfer is handed over, so **the events or queued items that it cleared may be lost.** `read_entries` does the same with an `EntriesFailed`, whose `values` are the numbers of the entries so far.

NOTES.md has the finer rules.

## Direct calls
After a bad transfer, **an ordinary call that uses the bus still sends what's owed first.** So a status read can switch an output back on, by taking back a switch-off that failed, and one write that the chip keeps refusing blocks the rest. In an error handler, use `read_direct` to look and `write_direct` to switch off.

Both leave what's held back or owed for other registers until the next flush, and the read does so for its own too. They lock any group that may be open, and always select their register's bank anew. They're refused while the cache is asleep, and for a register of a wide value. A direct write that fails is taken back as any write is, and a change that was held back there is still held back. One with a `reset` bit changes none of your settings, and counts as a `sleep`.

**The cache doesn't notice a brownout by itself.** It goes on answering with your settings, and an ordinary write may land in the wrong bank. To check, compare `read_direct` with a setting that you've flushed and that isn't its default. If they differ, call `rewrite_all`.

## What's proved, and what's tested
The proofs hold for every description that's accepted, whichever transfers fail. They're about a model of the chip, in core/line.stet, and take three things on trust:
- Your chip behaves as you described it.
- Nothing else writes to it.
- It goes back to its defaults and locks itself whenever you call `sleep` or write a `reset` bit, and never while the cache is awake. So they say nothing of a brownout.

These are proved. They're numbered as the rules in NOTES.md are, and a wide value counts as one register.
1. If a register has any bit that isn't a setting, `read`, `get`, `read_many`, `read_wide` and `get_wide` answer with what the chip gave for it during that call. Any other register is answered with your settings, and a `read` or `read_wide` of it doesn't use the bus.
2. `get`, `set` and `clear` have no side effect outside their field: they clear no event, start no action and touch no queue. The exception is a `reset`, which loses every event. A `write`, `set` or `clear` that succeeds has its own side effects exactly once. `read_many` and `read_entries` cause a register's side effects at most once for each time that you list it. `read_wide`, `write_wide`, `get_wide` and `set_wide` have none. `write_direct` has the side effects of a `write`, and `read_direct` those of at most one read. Setting a field of a wide value changes none of its other settings.
3. A `write`, `write_direct`, `set`, `write_wide` or `set_wide` that succeeds stores your value and keeps every other setting, unless it's a reset. One that fails changes no setting in the cache. Only those calls, their signed forms and `drop_changes` change your settings. After a `flush` that succeeds, the chip has them all, whatever bus failures or direct calls came before it. If a reset may or may not have arrived, the cache assumes nothing about the chip's settings, bank or locks.
4. After a `wake` or a `rewrite_all` that succeeds, the chip has all your settings, even if its power was cut again while it slept. On the first try after a `sleep`, `wake` writes no register whose settings are at their defaults. Reads, changes and flushes don't use the bus while the cache is asleep. A `write`, `write_direct` or `set` that succeeds puts the cache to sleep if it has a `reset` bit, and not otherwise.
5. `flush`, `wake` and `rewrite_all` have no side effects, even when they bridge a gap. Every transfer goes to described registers, the bank selector or a key register, and no register is written while it's locked.
6. When a call that used the bus succeeds, every group that the cache began to unlock is locked again.
7. A call that changes an ordered register writes it at most once, so a retry can't send the old value and then the new one. The exception is the repair after a failed reset or `rewrite_all`, which is over once an ordinary call that uses the bus succeeds.
8. A `write`, `write_direct` or `set` with a `reset` bit changes none of your settings, whether it succeeds or fails. It writes no ordered register, except by the reset's own word.
9. `read_many` hands over every value that its finished transfers read for you, in order. If the bus fails, the values so far are right, and they stop at a register that needs the bus. That no value is lost is only tested for a register that has both settings and `live` bits.
10. Every transfer reaches all of a wide value's registers or none of them.
11. A dropped change is never sent, even in a bridge or a transfer that fails, since a call sends only your current settings and its own change. `drop_changes` puts back the settings from before the changes that are held back, even across a `sleep`, and no later drop undoes that. It doesn't use the bus and can't panic. There's nothing to drop after a `flush` that succeeds, or any other ordinary call that uses the bus and succeeds. Which changes a drop keeps after an ordinary call fails is only tested.
12. `read_direct` writes none of your registers, and `write_direct` writes only its own, at most once and with your value's settings. So all else that they write is the bank selector and key registers.

Also proved:
- A call that's refused changes nothing.
- `read_direct` answers with what the chip gave during that call, and leaves all that's held back or owed as it is.
- A `write_direct` that succeeds has written its register. Unless it's a reset, nothing is then owed there or can be dropped, and what's owed to other registers is as it was. It leaves their changes held back, and its own register's too if it fails or is a reset.
- Signed numbers are converted as two's complement, and the conversion refuses just those that don't fit.

The proofs about wide values rely on each one's registers being laid out together, with bits that don't overlap. That's checked whenever a cache is made.

The rest is only tested:
- **Which writes are held back, and so can be dropped.** The proofs would allow an awake cache to send every write at once.
- That pending changes reach the chip before a read, a command or an ordered write, and not just by the end of that call.
- Which calls and descriptions are refused, and that the others succeed if the bus works.
- That each signed call is its unsigned call with that conversion, and that `read_entries` puts its words together into the right numbers.
- Which register each `order` makes the most significant.
- That one group's keys and relock never unlock another that shares its key register. Every pair of small locks is tried, with two bus faults.
- That a direct call selects its bank anew, and so works after a brownout.
- That `live` bits are kept.
- That ordered registers keep their order, and are written only when asked or to undo a failure. That a retry which fails sent the new value, and not the old one.
- That a reset is sent with the rest of its word, that `rewrite_all` writes everything, and that a repeated `wake` writes no needless default.
- That bursts are the cheapest that cut no wide value, wherever harmless registers of one bank and group lie together. The planner is compared with a plain search. That each burst of a list takes as many entries as fit.

The tests also compare the cache with a driver that makes each write singly, on invented chips with and without wide values, and with events, sleeps, drops, direct calls, power cuts and bus faults. The two have to give the same answers and side effects, and leave the same registers after each flush, with every group locked. A direct read has to give what the chip holds. Each write to an ordered register has to be just the one that's due, and a failed `read_many` or `read_entries` has to hand over just what it read. The simulated chip shares no logic with the proofs' model. Nothing has run on real hardware.

slow/release_drivers.sh releases the two examples above and a driver that makes every call, each as a separate program. A driver's first `stet release` takes a few minutes, as it proves the claims that it needs again.

Apart from `drop_changes`, calls aren't proved never to panic, as the cache's own indexes are checked at run time. Nor are calls proved to end.

## Speed
bench/main.stet uses a chip of 65,536 registers, in 12 MB. A cached read took about 20 ns, a write in a large flush 180 ns, and a write with a flush of its own 330 ns. One byte of 400 kHz I2C takes 22,500 ns. The time of a flush or a drop depends on what changed, and not on the size of the chip.
