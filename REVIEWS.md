# Reviews

## 2027-01-07, at 98e4422
**No bug found.**

### What I tried
All of it was from a separate program that added the package, as a user would.
- README.md's two examples, the demo and the benchmark.
- 20,000 random chips, for up to 300 calls each, against a chip model and expected answers of my own. They had registers of 1 to 32 bits, the highest addresses and banks, wide values of up to 64 bits, locks, and costs from 0 to the largest. Up to 30% of transfers failed, moving any subset of their words, and failed reads returned garbage. Sleeps, resets and power cuts were mixed in, and about 258,000 drops had something to drop. No answer was wrong, no dropped change was sent, no event or `live` bit was lost, no wide value was cut, and no call that used the bus succeeded with a group open.
- An empty chip, empty lists, numbers that don't fit, and a wide value that wraps past the last address.
- Chips of 1,024 to 262,144 registers, all in wide values, with 64 locked groups. The largest took 0.2 s to describe, and a set, a read and a flush or drop took at most 0.5 µs together.

### For the owner to decide
README.md or NOTES.md allows each of these, but they could hurt a driver. I saw each one happen.
1. **A `sleep` that doesn't really cut the power can leave wrong settings and an open lock.** A `wake` fails after sending 5 to `gain`, the key, and 3 to the locked `trim`. The driver gives up and calls `sleep` again, but the chip keeps its power. It writes 0, the default, to both, and `wake` and `flush` succeed with no transfer. The cache reads 0, while the chip has 5 and 3 and is unlocked. `rewrite_all` is the documented way out. Should a `sleep` of a sleeping cache keep what's in doubt?
2. **A failed write can leave a `live` wide value at a number that nobody wrote.** A counter holds 0x00FF, and writing 0x0100 fails after one byte. The next flush succeeds and sends nothing, and the counter holds 0x01FF. NOTES.md says that `live` bits aren't taken back, but README.md says only that a failed write is. Should it tell drivers to write such a value again?
3. **Retrying a failed reset switches the output back on first.** The ordered `enable` is 1, and a reset arrives but fails. The retry restores every setting, writes 1 to `enable`, and only then resets again. Rule 8 excepts this repair. Should a reset skip it?
4. **A command can have run though its call failed, and the caller can't tell.** A trigger in a locked group is sent by a finished transfer, and only the relock fails. That's the same `BusFailed` as if nothing had been sent, and a retry starts the action a second time.
5. **A drop after a failed flush can still leave half a mode.** Write 7 to `mode` and 9 to `gain`, let the second transfer arrive but fail, and drop. `mode` stays 7. `gain` reads 0, but the chip runs with 9 until the next call that uses the bus. The driver isn't told which changes stayed, and has to read them back.
6. **A `wake` makes no progress across failures.** Each try starts from the beginning, so if the bus fails at every second transfer, a restore of two transfers never finishes. A long restore on a noisy bus may need many tries, where a flush carries on.

### Also noticed
- The Simulator's start-up time grows with registers times listed fields. With four fields in each 32-bit register, it took 1 s for 4,096 registers and 23 s for 16,384, where the cache took 10 ms. Chips on slow buses are seldom that large, so I don't count it as a bug.
- The benchmark's writes took about 500 and 700 ns here, against README.md's 180 and 330. They took 440 and 620 ns here before drops were added, so most of that gap isn't from drops.
- Every claim is still proved if an awake cache holds no write back, and the signed reads use the wrong width. README.md didn't list either as only tested.

## 2027-01-07, at 9fedfd9
**One bug: a program that adds the package can't be released.** I found no wrong answer or transfer.

### Bugs
1. **`stet release` fails for a driver that uses the package, even README.md's first example.**
   - **Input:** Run `stet new driver tool`, and in it delete test/ and the files in src/. Put README.md's first example in src/main.stet. Run `stet add DIR chips/regcache`, `stet check --fix`, `stet accept` and `stet release`. This was with stet 20270105-b000e3838.
   - **The right answer:** The release passes, and writes out/main. SPEC.md asks for "a package that other programs import", and a release is how a Stet program ships. The driver has no claims of its own.
   - **What it did:** It exits with 1 and builds nothing. The driver's `stet prove` fails on the same claim.
     ```
     deps/chips.regcache/core/layout.stet:104: not proved: `Layout.new` couldn't be proved to preserve it. The search reached its limit where the function ends at line 136, …
       It couldn't prove `any slot in @slots { slot.register == register }` (line 105).
     release: FAILED: the claim at deps/chips.regcache/core/layout.stet:104 isn't proved.
     ```
   - **Which drivers:** All five that I tried, including README.md's second example, a copy of the demo, and one that only makes a Cache of one register. It also fails with the package as it was at 52c96e3 and f5b6818, so it didn't come with drops or the last pruning.
   - **What doesn't help:** Running it again, `--no-tests`, `stet prove --thorough --fresh`, and copying this project's proofs/found/ into the driver.
   - **What passes:** The driver's `stet build`, `stet run` and `stet prove deps`, and its release if it adds the package but doesn't use it. So do `stet release` and `stet release demo/main.stet` in this project. It only shows from a separate project.

### What I tried
All of it was from separate programs that added the package.
- 400,000 random descriptions, of which over half were refused, against rules that I wrote out myself. Each was accepted or refused rightly, and none panicked. That leaves out the 4,759 refused for clashing keys.
- 100 random calls on each accepted chip that had a register, with bus faults and sleeps, both now and at f5b6818, before drops were added. The answers and all 5.3 million transfers were the same.
- 8,369 accepted sets of three to five locks on one key register, with 20% of transfers failing and with restarts of the driver. No lock was opened by another, and none was open after a call that succeeded.
- 200,000 flushes of chips with gaps, wide values and registers that can't be bridged, against a plain search. Each was the cheapest, and no change was sent before its flush.
- A task's deadline landing in each transfer of a `read_many` and its flush, followed by a drop and a flush. No event was lost, and the chip ended up locked, with the cache's settings.
- Ordered, `live`, locked, banked and event registers, in chips of 256 and 65,536. A set, a read, a flush and a drop took about 0.1 and 0.5 µs together. The benchmark's writes took 182 and 219 ns this time, which is in line with README.md.

### For the owner to decide
README.md or NOTES.md allows each of these, but they could hurt a driver. I saw each one happen. They're numbered on from the last review's.

7. **One write that the chip keeps refusing blocks every call, even switching off.** The chip doesn't acknowledge writes to `gain` while `enable` is 1. The driver writes 9 to `gain`, sees the flush fail, and drops the change. The old value is still owed and goes first, so writing 0 to `enable`, reading a status register and `rewrite_all` all fail at `gain`, and the output stays on. Should a driver be able to send one write ahead of what's owed?
8. **A status read can switch the output back on.** The ordered `enable` is 1, and a write of 0 arrives but fails. The error handler drops its changes and reads `flags`, which first writes 1 to `enable`. Only a retry that succeeds keeps it off.
9. **A change of mode is only droppable if none of its settings goes at once.** Write 7 to `mode`, set a setting that shares its register with `live` bits, write 9 to `gain`, and drop. The chip has the first two and not the third, with no bus failure. That's the half mode that the ticket wanted to avoid.
10. **After a brownout that the driver hasn't noticed, writes land in the wrong bank.** With bank 1 selected, the chip loses its power. A write to 0x40 in bank 1 and a flush then succeed, and change 0x40 in bank 0. Writing a lost setting again sends nothing. The cache has no call that checks the chip, and a driver can't read a settings register past it.
11. **A `wake` can reverse the order of ordered registers.** The driver writes `clock` and then `enable`, but lists them by address with `enable` first. `wake` writes `enable` before `clock`. README.md doesn't say that the order of the list matters, though NOTES.md does.
12. **Reading an event in a list makes it easier to lose.** In `read_many([events, flags])`, the burst fails after `events` has been read and cleared. No value is handed over, and a retry reads 0. Read alone first, the event would have survived a failure at `flags`.
13. **Changing a setting can wind back the counter beside it.** A `live` counter that ticks between the cache's read and its write is put back by that tick.

### Also noticed
- NOTES.md says that a burst stays in one locked group or none. That's only so for writes: `read_many` reads a locked register and its unlocked neighbor together. That's harmless, as locked registers can always be read.
