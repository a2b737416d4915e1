# Notes

## Open questions
- **May a restore bridge a gap?** The spec bridges gaps "when that's cheaper", but replays "only what differs from the defaults". A bridge would rewrite a default, so a restore never bridges, and can cost a little more than a flush of the same registers.
- **May a setting be answered from the cache if it shares a register with a status bit?** The spec speaks of whole registers, so it isn't.
- **In what order do pending changes arrive?** The spec only fixes the settings after a flush, so a flush picks the order. A register whose order matters has to be described as ordered.

## Rules that must always hold
1. A register that the hardware can change is never answered from the cache.
2. Changing one field never clears a pending event in another.
3. After a flush, the chip's settings equal those that the same writes made singly would leave.
4. After the chip sleeps, my settings come back, and only those that differ from the defaults are written.
5. Nothing happens on the chip that I didn't ask for. No flush, bridge or restore clears an event, starts an action, feeds a queue or touches an address that I didn't describe.
6. Every locked group is locked again by the end of any call that uses the bus and succeeds.
7. A bus failure loses no change that was accepted. The next flush that succeeds puts the chip right.
