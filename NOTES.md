# Notes

## Open questions
None.

## Rules that must always hold
1. A register that the hardware can change is never answered from the cache.
2. Changing one field never clears a pending event in another.
3. After a flush, the chip's settings equal those that the same writes made singly would leave. A change that I've dropped counts as never made.
4. After the chip sleeps, my settings come back, and only those that differ from the defaults are written.
5. Nothing happens on the chip that I didn't ask for. No flush, bridge or restore clears an event, starts an action, feeds a queue or touches an address that I didn't describe.
6. Every locked group is locked again by the end of any call that uses the bus and succeeds.
7. A bus failure loses no change that was accepted. The next flush that succeeds puts the chip right.
8. Retrying a failed write to an ordered register never sends its old value in between, except in the repair after a failed reset or `rewrite_all`.
9. A write that resets the chip changes none of my settings.
10. Every value that `read_many` or `read_entries` got from a finished transfer for something that I listed reaches me, even if the call then fails.
11. The bus is never asked to read or write only some of a wide value's registers.
12. Setting a field of a wide value changes none of its other settings.
13. A change that I've dropped is never sent afterwards, unless I make it again.
14. A call that resets the chip writes no ordered register before the reset's own word.
15. A direct call writes nothing but its own word, the bank selector and key registers.
16. After any direct calls, the next flush that succeeds gives the chip all my settings.

## Other rules
- A wide value behaves as one register that has all of its registers' bits, so "register" in any other rule here means the whole value. Only costs and the burst limit count its registers singly.
- A refused call changes nothing, and doesn't use the bus.
- A write that fails on the bus is taken back: the next flush gives the register its old settings, unless the call failed before the register was sent anything. Its command or its clearing of an event may have happened, and is never sent again.
- While an ordered register is waiting to have a failed write taken back, a `write`, `set` or `clear` of it replaces the taking back, whatever its value. Other pending changes go first, and then it's written once, with its last accepted settings and the new change. If that call fails at any point, the taking back is still owed. Any other call but a reset takes back after the other pending changes. Only settings are taken back, so `live` bits stay as the chip has them, even if the failed write changed them.
- The repair after a failed reset or `rewrite_all` sends ordered registers in the order of the description, and an ordinary call's own write follows it. Only a direct write replaces a register's part in it. Direct calls don't end a repair, so if a direct write fails during one, its taking back is part of the repair.
- A call that resets the chip first sends what's held back or owed for the registers that aren't ordered. It restores and takes back no ordered register, not even its own, and leaves those to `wake`. If it fails, they're still owed, and a repair is still a repair.
- A direct call locks whatever may be open before its own transfer, so it fails if that relock does. It selects its register's bank anew. A direct write also does so for its group's key register, if that's in a bank.
- A direct write replaces what's held back or owed for its register only if the whole call succeeds, including its relock. One with a `reset` bit replaces nothing, so even its own register's change stays held back through the sleep.
- What a direct read finds isn't remembered. If it differs from the settings, no flush puts that right unless it was already owed.
- After a failed transfer, nothing more is sent in that call. The next call that uses the bus selects its bank anew, and locks whatever may be open.
- The flush at the start of a `read_many` may read a register to keep its `live` bits while it puts its settings right. That read clears nothing and isn't one of the call's answers: a listed register is read after the flush.
- A `wake` that fails leaves the cache asleep, so it can be called again, whether or not the power was cut in between. The next one starts from the beginning. It writes a default only where the failed one may have left something else, or after a `rewrite_all` that failed. `wake` is refused if the cache isn't asleep.
- `sleep` doesn't flush, and takes every register to be lost. If the chip may have kept some, use `rewrite_all` in place of `wake`.
- A change is held back, and `drop_changes` drops it, until a finished transfer has carried it or a direct write has replaced it. From then on it stays, even if that call goes on to fail, as a `wake` may.
- A change in a transfer that failed is still held back, though it may have arrived. If it's dropped, the next flush or `wake` gives the register its old settings.
- A change that needs no transfer, such as one back to a default while the chip sleeps, is held back until a call has sent everything else that's pending.
- Changes stay held back through a `sleep`, and can be dropped while the cache is asleep. `wake` then restores the settings from before them.
- `drop_changes` drops nothing that the cache owes the chip: a restore, a repair, a taking back or a relock.
- A write with a `reset` bit is sent as it was given, but the settings in its word aren't kept. It puts the cache to sleep, so `wake` brings back the settings from before it, and the chip is trusted to lock itself. If the transfer that carries the bit fails, the next flush writes every setting.
- A setting that shares a register with a status bit, or any other bit that isn't a setting, is read from the chip.
- A flush picks the order in which pending changes arrive. A register whose order matters has to be described as ordered.
- A restore by `wake` never bridges a gap, since that would rewrite a default, so it can cost a little more than a flush of the same registers.
- A restore writes ordered registers last, in the order of the description. It doesn't restore `live` bits.
- A write to an ordered register, or to one with `live` bits, is sent even if it changes nothing, and is refused while the cache is asleep. Any other change of settings that comes to nothing isn't sent.
- A bridge may cross settings, status bits, triggers, resets, and events other than `clear_on_write`. It never crosses an ordered register, `live` or `queue` bits, or an address that wasn't described. A gap that costs the same either way isn't bridged.
- A burst stays in one bank, or among the registers that are in every bank, and in one locked group or none. Only one group is unlocked at a time.
- `get` is refused if the read would clear another field. `set` is refused if the write, or the read that it needs, would. Read or write the whole register instead.
- A description is refused if a register's settings couldn't be restored harmlessly: they share it with `clear_on_write` or `queue` bits, or with both `live` and `clear_on_read` bits. Describe such settings as `live`, and restore them yourself.
- To change or restore a field beside `live` bits, the register is read and written back. What the hardware does to those bits between the two is lost, so an event shouldn't be described as `live`.
- Groups that share a key register are refused if one's keys or relock could complete another's keys, since that one would be opened unasked, and might stay open. That includes levels, such as keys [1] beside [1, 2], so describe those as one group with the longer keys. Groups with the same keys and the same relock are accepted, and open together.
- The bank selector and each key register are whole registers that only the cache writes, and the selector can't also be a key register. A bank's number is the value that's written to the selector, and has at most 16 bits.
- A wide value lists its registers from the lowest address up, whichever is the most significant. Any other order is refused as not consecutive, since it could be meant either way.
- A wide value is only known by exactly the registers and the order that the cache was given.
- In a restore, an ordered wide value takes the turn of whichever of its registers comes first in the chip's `registers`.
- A wide field has no access of its own. It takes that of its bits, and is refused if they differ or lie outside the value.
- If the bus returns bits above the chip's width, they're left out of a wide value's number.
- A signed field of one bit holds 0 or -1.
- Drivers may match every case of `Mistake` and `Refusal`, and every field of `Chip` and `ReadFailed`, so wide values add nothing to those types, and no failure to an older call.
