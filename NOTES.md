# Notes

## Open questions
None.

## Rules that must always hold
A wide value counts as one register, here and below.
1. A register that the hardware can change is never answered from the cache.
2. Changing one field never clears a pending event in another. Setting a field of a wide value changes none of its other settings.
3. After a flush that succeeds, the chip's settings equal those that my accepted writes made singly would leave, whatever bus failures or direct calls came before it.
4. After the chip sleeps, my settings come back, and only those that differ from the defaults are written.
5. Nothing happens on the chip that I didn't ask for. No flush, bridge or restore clears an event, starts an action, feeds a queue or touches an address that I didn't describe.
6. Every locked group is locked again by the end of any call that uses the bus and succeeds.
7. Retrying a failed write to an ordered register never sends its old value in between, except in the repair after a failed reset or `rewrite_all`.
8. A call that resets the chip changes none of my settings, and writes no ordered register before the reset's own word.
9. Every value that `read_many` or `read_entries` got from a finished transfer for something that I listed reaches me, even if the call then fails.
10. The bus is never asked to read or write only some of a wide value's registers.
11. A change that I've dropped counts as never made, and is never sent afterwards unless I make it again.
12. A direct call writes nothing but its own word, the bank selector and key registers.

## Other rules

### Changes and reads
- A change is held back, and can be dropped, until a finished transfer has carried it or a direct write has replaced it. One that needs no transfer, such as one back to a default while the chip sleeps, is held back until a call has sent everything else that's pending. Neither a `sleep` nor a failed transfer ends that. A drop never takes away what the cache owes the chip: a restore, a repair, a taking back or a relock.
- A write to an ordered register, or to one with `live` bits, is sent even if it changes nothing. Any other ordinary change of settings that comes to nothing isn't sent.
- `get` is refused if the read would clear another field. `set` is refused if the write, or the read that it needs, would. Read or write the whole register instead.
- To change or restore a field beside `live` bits, the register is read and written back. What the hardware does to those bits between the two is lost, so an event shouldn't be described as `live`. Such a read clears nothing, and isn't one of the answers of a `read_many`, which reads a listed register after its flush.
- What a direct read finds isn't remembered. If it differs from the settings, no flush puts that right unless it was already owed.
- A signed field of one bit holds 0 or -1.

### Bursts, banks and locks
- A bridge may cross settings, status bits, triggers, resets, and events other than `clear_on_write`. It never crosses an ordered register, `live` or `queue` bits, or an address that wasn't described. A gap that costs the same either way isn't bridged.
- A burst stays in one bank, or among the registers that are in every bank. A burst of writes also stays in one locked group or none, and only one group is unlocked at a time. A read needs no key, so it may cross groups.
- A direct write selects the bank of its group's key register anew, as it does its own register's.

### Failures and resets
- After a failed transfer, nothing more is sent in that call. The next call that uses the bus selects its bank anew, and locks whatever may be open. A direct call does that before its own transfer, so it fails if that relock does.
- A failed write is owed a taking back, unless its register was sent nothing. A failed `rewrite_all`, or a failure of the transfer that carries a reset bit, is owed a repair. The next ordinary call that uses the bus sends what's owed with its pending changes, then the ordered registers in the order of the description, and then its own write. Three calls differ, and if one fails at any point, even in its relock, what it would have replaced or left is still owed, and a repair is still a repair:
  - A `write`, `set` or `clear` of an ordered register replaces that register's taking back, whatever its value, but not its part in a repair. It writes the last accepted settings with the new change.
  - An ordinary reset leaves every ordered register to `wake`, even its own. Any reset's word is sent as it was given, and the chip is trusted to lock itself.
  - A direct write replaces its register's taking back, its part in a repair and its held-back change, unless it's a reset. It doesn't end a repair, so if it fails during one, its taking back is part of the repair.

### Sleep
- `sleep` doesn't flush, and takes every register to be lost. `wake` is refused if the cache isn't asleep.
- A restore writes ordered registers last, and doesn't restore `live` bits. An ordered wide value takes the turn of whichever of its registers comes first in the chip's `registers`.
- A restore by `wake` never bridges a gap, since that would rewrite a default, so it can cost a little more than a flush of the same registers.
- A `wake` that follows a failed one starts from the beginning. It writes a default only where the failed one may have left something else, or after a `rewrite_all` that failed.

### Descriptions
- A description is refused if a register's settings couldn't be restored harmlessly: they share it with `clear_on_write` or `queue` bits, or with both `live` and `clear_on_read` bits. Describe such settings as `live`, and restore them yourself.
- Groups that share a key register are refused if one's keys or relock could complete another's keys. That includes levels, such as keys [1] beside [1, 2], so describe those as one group with the longer keys. Groups with the same keys and the same relock are accepted, and open together.
- The bank selector and each key register are whole registers that only the cache writes, and the selector can't also be a key register. A bank's number is the value that's written to the selector, and has at most 16 bits.
- A wide value whose registers aren't listed from the lowest address up is refused as not consecutive. A call only knows one by exactly the registers and the order that the cache was given.
- A wide field takes the access of its bits, and is refused if they differ or lie outside the value.
- If the bus returns bits above the chip's width, they're left out of a wide value's number.
