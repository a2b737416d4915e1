# regcache
This is a Stet package for people who write drivers for chips on slow buses, such as I2C and SPI, where every transfer is expensive. You describe the chip's registers. The cache then answers reads of settings from its own copy, sends your changes as the cheapest bursts, selects banks, works locks, and puts the settings back after the chip sleeps. It needs no permissions, as it only reaches the bus that you provide.

## Try it
Set `REGCACHE` to the full path of this package's folder, and run these commands in an empty folder. They make a program that drives a simulated chip.

```sh
stet new . tool empty
stet add "$REGCACHE" chips/regcache
cat > src/main.stet <<'END'
import chips/regcache { Cache, Chip, Field, Register }
import chips/regcache/bus { Bus }
import chips/regcache/simulator { Simulator }

const control = Register { address: 0x00, default: 0x04 }
const gain = Field { register: control, shift: 0, width: 3 }
const threshold = Register { address: 0x01 }
const interrupts = Register { address: 0x02 }
const enabled = Field { register: interrupts, shift: 0 }
const ready = Field { register: interrupts, shift: 7, access: :clear_on_one }
const chip = Chip { registers: [control, threshold, interrupts], fields: [ready] }

fn main() {
  var cache = Cache(chip)  // The chip has just powered up.
  with Bus = Simulator(chip) {
    cache.set(gain, 2)
    cache.set(enabled, 1)  // This leaves `ready` pending.
    cache.flush()  // One burst, which bridges `threshold`.
    Console.print("gain {cache.get(gain)}, ready {cache.get(ready)}")  // Only `ready` is read.

    cache.sleep()  // Cut the chip's power here, and restore it.
    cache.wake()
  }
}
END
stet run
```

The program prints `gain 2, ready 0`.

For real hardware, replace the Simulator with your own provider of the `read` and `write` operations in bus.stet. Ship your driver with `stet release`, which takes a few minutes the first time, as it proves the claims that it needs again.

## Everyday calls
A change to a setting is *held back* in the cache until a flush. Any ordinary call that needs the chip flushes first, so the chip never acts or answers on settings that are out of date.

| Call | What it does |
|-|-|
| `read(register)`, `get(field)` | It answers from the cache if every bit of the register is a setting. Otherwise it flushes and reads the chip. |
| `read_many(registers)` | It does the same for a list, and reads neighbors in one burst. |
| `write(register, value)`, `set(field, value)` | It holds a change of settings back. A write that does more, or is to a register that's ordered or has `live`, `clear_on_write` or `queue` bits, flushes and goes at once. |
| `get_signed`, `set_signed` | They are `get` and `set` in two's complement. |
| `clear(field)` | It clears that field's events and no others. |
| `flush()` | It sends the changes that are held back. |
| `drop_changes()` | It drops the changes that are held back, so each setting is as it was before the first of them. Those that any call has sent stay. It doesn't use the bus and can't fail, even while the cache is asleep. |

To take a field out of a value that you've already read, use `field.extract(value)` or `field.extract_signed(value)`.

A bad description fails with a `Mistake`, a bad call with a `Refusal`, and a bad transfer with `BusFailed`. A signed or wide number that doesn't fit is refused with `OutOfRange`. A call that's refused changes nothing, and doesn't use the bus.

## Describing a chip
A `Chip` has registers of one `width`, from 1 to 32 bits, and may have a `bank_selector` and `locked_groups`. core/description.stet explains each part. A register holds settings unless you give it another `access`, and a field behaves as its register does unless you give it its own. **List every field that differs from its register in the chip's `fields`.**

| Access | Such a bit |
|-|-|
| `setting` | keeps what's written |
| `status` | is set by the hardware, and ignores writes |
| `live` | is changed by both writes and the hardware, like a counter |
| `clear_on_read`, `clear_on_write` | is an event that any read, or any write, of its register clears |
| `clear_on_one`, `clear_on_zero` | is an event that writing 1, or 0, clears |
| `trigger` | starts an action when 1 is written |
| `reset` | is a trigger that makes the chip lose its settings |
| `queue` | is part of a FIFO's data port |

Locked groups may share a key register, but are refused with `:keys_clash` if what one writes there could unlock another.

A flush sends changes in whatever order is cheap. Give a register `is_ordered: true` if it has to come after the rest, like an enable bit, or if it mustn't be written in a burst or to bridge a gap.

`Cache(chip, Link { transfer_cost: 2, register_cost: 1, max_burst: 32 })` says what the bus charges. Those costs are the defaults. Bursts have no limit by default, so give `max_burst: 1` for a chip that doesn't step through its addresses.

## Sleep and resets
Call `sleep()` when the chip loses its settings, and `wake()` once it's back. The wake writes the settings that differ from their defaults. In between, reads that the cache answers and changes that it holds back still work, and the rest are refused.

Writing a `reset` bit counts as a `sleep`. It changes none of the cache's settings, not even those in its own word, so `wake` brings back the settings from before it. To start from the defaults, make a new Cache after the reset. A reset never restores an ordered register first, so it won't switch an output back on.

`rewrite_all()` writes every setting, and wakes a cache that's asleep. Use it when the chip's state isn't known, as when your program restarts and the chip doesn't.

## Wide values
A threshold, a counter or a sample that spans registers is a `Wide`, of up to 64 bits. List its registers from the lowest address up, and give it to `Cache.with_wide_values`.

```
import chips/regcache { Cache, Chip, Register, Wide, WideField }
import chips/regcache/bus { Bus }
import chips/regcache/simulator { Simulator }

const limit = Wide {
  registers: [Register { address: 0x01, default: 0x01 }, Register { address: 0x02 }],
  order: :most_significant_first,
}

const flags = Register { address: 0x04, access: :status }
const x = Wide {
  registers: [Register { address: 0x05, access: :status }, Register { address: 0x06, access: :status }],
  order: :least_significant_first,
}

const tilt = WideField { value: x, shift: 4, width: 12 }
const chip = Chip { registers: limit.registers + [flags] + x.registers }

fn main() {
  var cache = Cache.with_wide_values(chip, [limit, x])
  with Bus = Simulator(chip) {
    cache.write_wide(limit, 0x0134)
    cache.flush()  // This sends both bytes, though only one has changed.

    sample = cache.read_entries([:register(flags), :wide(x)])  // One transfer.
    Console.print("flags {sample[0]}, tilt {tilt.extract_signed(sample[1])}")
  }
}
```

This program prints `flags 0, tilt 0`.

The calls `read_wide`, `write_wide`, `get_wide`, `set_wide`, `get_wide_signed` and `set_wide_signed` do for a `Wide` or a `WideField` what the everyday calls do for a register or a field. `read_entries` is `read_many` for a list of wide values and ordinary registers, and each of its bursts takes as many whole entries as fit.

A wide value behaves as one register that has all of its registers' bits, and no transfer ever cuts it. So **a chip that doesn't step through its addresses can't have one.** Costs and `max_burst` still count single registers.

It's refused with a `BadJoin`, which names a register at fault, unless it has two or more registers that:
- are at consecutive addresses, and in no other wide value;
- share their bank, their locked group, and whether they're ordered;
- hold only `setting`, `status` and `live` bits;
- fit in 64 bits, and in `max_burst`.

A `WideField` is any run of its bits that have one access, where bit 0 is the number's least significant. An ordinary `Field` in one of its registers works too, and moves the whole value. Reading, listing or writing one of those registers alone is refused with `:not_described`. To extract an ordinary field from a number that you've read, first turn it into a `WideField` with `wide.locate(field, chip)`.

## After a bus failure
Any part of a failed transfer may have arrived, and a group may be left unlocked. **The usual cure is to call `flush` until it succeeds.** The chip then has all your settings, and is locked again. That includes the changes that a failed flush was sending. But if a `write` or a `set` itself failed, its value wasn't kept, so make it again if you still want it.

Until then, the cache *owes* the chip the writes that put it right. A write that failed is *taken back*, which means that its register gets its old settings again. After a failed reset or `rewrite_all`, a *repair* writes every setting. If you retry a write to an ordered register without a flush, the chip doesn't see the old value in between, except in a repair.

A flush doesn't cure everything:
- **A failed write to `live` bits isn't taken back, so write it again.** A wide counter may be left at a number that nobody wrote.
- **A command may have run though its call failed,** as when only the relock failed. The cache never sends a command or the clearing of an event again, but your retry would.
- **A failed read may lose the events or queued items that it cleared.** `read_many` fails with a `ReadFailed`, whose `values` are those of the listed registers up to the first one that needs the bus and wasn't read by a finished transfer. Those answered from the cache count, and there may be none at all. `read_entries` does the same with an `EntriesFailed`.
- **A drop keeps the changes that earlier transfers carried,** even those of the flush that failed. The rest are dropped. Those in the failed transfer may have arrived, so the next flush writes their old settings.
- **A `wake` that fails leaves the cache asleep, so call it again.** The power may be cut in between.
- **`wake` writes ordered registers in the order of the description,** and not in the order in which you wrote them. So does a repair. List them in the order that the chip needs.
- **Use `rewrite_all` in place of `wake` if a `sleep` may not have cut the power,** as when you give up on a failed wake and sleep again. Otherwise the chip may keep wrong settings and an open lock.

### Looking and switching off in an error handler
**An ordinary call that uses the bus still sends what's owed first.** So a status read can switch an output back on, by taking back a switch-off that failed, and one write that the chip keeps refusing blocks the rest. The two direct calls don't flush:

| Call | What it does |
|-|-|
| `read_direct(register)` | It reads the chip, even for a register of settings, and changes none of your settings. |
| `write_direct(register, value)` | It writes at once, even if that changes nothing. It replaces whatever is held back or owed for that register, and a later drop doesn't undo it. |

Both leave what's held back or owed for other registers until the next flush, and the read does so for its own too. They lock any group that may be open, and always select their register's bank anew. They're refused while the cache is asleep, and for a register of a wide value. A direct write that fails is taken back as any write is, and a change that was held back there is still held back. One with a `reset` bit changes none of your settings, and counts as a `sleep`.

### Brownouts
**The cache doesn't notice a brownout by itself.** It goes on answering with your settings, and an ordinary write may land in the wrong bank. To check, compare `read_direct` with a setting that you've flushed and that isn't its default. If they differ, call `rewrite_all`.

## What's proved, and what's tested
The proofs hold for every description that's accepted, whichever transfers fail. They're about a model of the chip, in core/line.stet, and take three things on trust:
- Your chip behaves as you described it.
- Nothing else writes to it.
- It goes back to its defaults and locks itself whenever you call `sleep` or write a `reset` bit, and never while the cache is awake. So they say nothing of a brownout.

These are proved. They're numbered as the rules in NOTES.md are, and a wide value counts as one register.
1. If a register has any bit that isn't a setting, `read`, `get`, `read_many`, `read_wide` and `get_wide` answer with what the chip gave for it during that call. Any other register is answered with your settings, and a `read` or `read_wide` of it doesn't use the bus.
2. `get`, `set` and `clear` have no side effect outside their field: they clear no event, start no action and touch no queue. The exception is a `reset`, which loses every event. A `write`, `set` or `clear` that succeeds has its own side effects exactly once. `read_many` and `read_entries` cause a register's side effects at most once for each time that you list it. `read_wide`, `write_wide`, `get_wide` and `set_wide` have none. `write_direct` has the side effects of a `write`, and `read_direct` those of at most one read. Setting a field of a wide value changes none of its other settings.
3. A `write`, `write_direct`, `set`, `write_wide` or `set_wide` that succeeds stores your value and keeps every other setting, unless it's a reset. One that fails changes no setting in the cache. Only those calls, their signed forms and `drop_changes` change your settings. After a `flush` that succeeds, the chip has them all, whatever bus failures or direct calls came before it. If a reset may or may not have arrived, the cache assumes nothing about the chip's settings, bank or locks.
4. After a `wake` or a `rewrite_all` that succeeds, the chip has all your settings, even if its power was cut again while it slept. On the first try after a `sleep`, `wake` writes no register whose settings are at their defaults. Reads, changes and flushes don't use the bus while the cache is asleep. A `write`, `write_direct` or `set` that succeeds puts the cache to sleep if it has a `reset` bit, and not otherwise.
5. `flush`, `wake` and `rewrite_all` have no side effects, even when they bridge a gap. Every transfer goes to described registers, the bank selector or a key register, and no register is written while it's locked.
6. When a call that used the bus succeeds, every group that the cache began to unlock is locked again.
7. A call that changes an ordered register writes it at most once, so a retry can't send the old value and then the new one. The exception is the repair after a failed reset or `rewrite_all`, which is over once an ordinary call that uses the bus succeeds.
8. A `write`, `write_direct` or `set` with a `reset` bit changes none of your settings, whether it succeeds or fails. It writes no ordered register, except by the reset's own word.
9. `read_many` hands over every value that its finished transfers read for you, in order. If the bus fails, the values so far are right, and they stop at a register that needs the bus. That no value is lost is only tested for a register that has both settings and `live` bits.
10. Every transfer reaches all of a wide value's registers or none of them.
11. A dropped change is never sent, even in a bridge or a transfer that fails, since a call sends only your current settings and its own change. `drop_changes` puts back the settings from before the changes that are held back, even across a `sleep`, and no later drop undoes that. It doesn't use the bus and can't panic. There's nothing to drop after a `flush` that succeeds, or any other ordinary call that uses the bus and succeeds. Which changes a drop keeps after an ordinary call fails is only tested.
12. `read_direct` writes none of your registers, and `write_direct` writes only its own, at most once and with your value's settings. So all else that they write is the bank selector and key registers.

These are proved too:
- A call that's refused changes nothing.
- `read_direct` answers with what the chip gave during that call, and leaves all that's held back or owed as it is.
- A `write_direct` that succeeds has written its register. Unless it's a reset, nothing is then owed there or can be dropped, and what's owed to other registers is as it was. It leaves their changes held back, and its own register's too if it fails or is a reset.
- Signed numbers are converted as two's complement, and the conversion refuses just those that don't fit.

The proofs about wide values rely on each one's registers being laid out together, with bits that don't overlap. That's checked whenever a cache is made.

The rest is only tested:
- **The tests alone show which writes are held back, and so can be dropped.** The proofs would allow an awake cache to send every write at once.
- Pending changes reach the chip before a read, a command or an ordered write, and not just by the end of that call.
- The right calls and descriptions are refused, and the others succeed if the bus works.
- Each signed call is its unsigned call with that conversion, and `read_entries` puts its words together into the right numbers.
- Each `order` makes the right register the most significant.
- One group's keys and relock never unlock another that shares its key register. Every pair of small locks is tried, with two bus faults.
- A direct call selects its bank anew, and so works after a brownout.
- A change keeps the `live` bits beside it.
- Ordered registers keep their order, and are written only when asked or to undo a failure. A retry that fails has sent the new value, and not the old one.
- A reset is sent with the rest of its word, `rewrite_all` writes everything, and a repeated `wake` writes no needless default.
- Bursts are the cheapest that cut no wide value, wherever harmless registers of one bank and group lie together. The planner is compared with a plain search. Each burst of a list takes as many entries as fit.

The tests also compare the cache with a driver that makes each write singly, on invented chips with and without wide values, and with events, sleeps, drops, direct calls, power cuts and bus faults. The two have to give the same answers and side effects, and leave the same registers after each flush, with every group locked. A direct read has to give what the chip holds. Each write to an ordered register has to be just the one that's due, and a failed `read_many` or `read_entries` has to hand over just what it read. The simulated chip shares no logic with the proofs' model. Nothing has run on real hardware.

Apart from `drop_changes`, calls aren't proved never to panic, as the cache's own indexes are checked at run time. Nor are calls proved to end.

## Speed
bench/main.stet uses a chip of 65,536 registers, in 12 MB. A cached read took about 20 ns, a write in a large flush 180 ns, and a write with a flush of its own 330 ns. One byte of 400 kHz I2C takes 22,500 ns. The time of a flush or a drop depends on what changed, and not on the size of the chip.

## Working on the package
NOTES.md has the rules that must always hold, and the finer ones that this page leaves out.

| Where | What's there |
|-|-|
| regcache.stet | It has the public calls and their claims. |
| cache/ | Each part does one job for those calls. Start with books.stet, which says how the cache keeps track of the settings. rules.stet defines the terms of the claims. |
| core/ | These modules check a description, work out words and bursts, and make the transfers. |
| tests/ | The tests are filed by subject. model.tests is the comparison with a plain driver. |
| demo/main.stet | This longer driver prints its transfers. Run it with `stet run demo/main.stet`. |

Check a change with `stet prove --thorough` and `stet test --thorough --scripts`, which also runs the commands under "Try it". After you change a claim or a proof, run slow/release_drivers.sh as well. It releases this page's two examples and three more drivers, one of which makes every call, each as a separate program. That takes about ten minutes.
