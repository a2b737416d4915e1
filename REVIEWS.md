# Reviews

## 2027-01-07, at 98e4422
**No bug found.**

### What I tried
All of it was from a separate program that added the package, as a user would.
- README.md's two examples, the demo and the benchmark.
- 20,000 random chips, for up to 300 calls each, against a chip model and expected answers of my own. They had registers of 1 to 32 bits, the highest addresses and banks, wide values of up to 64 bits, locks, and costs from 0 to the largest. Up to 30% of transfers failed, moving any subset of their words, and failed reads returned garbage. Sleeps, resets and power cuts were mixed in, and about 258,000 drops had something to drop. No answer was wrong, no dropped change was sent, no event or `live` bit was lost, no wide value was cut, and no call that used the bus succeeded with a group open.
- An empty chip, empty lists, numbers that don't fit, and a wide value that wraps past the last address.
- Chips of 1,024 to 262,144 registers, all in wide values, with 64 locked groups. The largest took 0.2 s to describe, and a set, a read and a flush or drop took at most 0.5 µs together.

### For the owner to decide
README.md or NOTES.md allows each of these, but they could hurt a driver. I saw each one happen.
1. **A `sleep` that doesn't really cut the power can leave wrong settings and an open lock.** A `wake` fails after sending 5 to `gain`, the key, and 3 to the locked `trim`. The driver gives up and calls `sleep` again, but the chip keeps its power. It writes 0, the default, to both, and `wake` and `flush` succeed with no transfer. The cache reads 0, while the chip has 5 and 3 and is unlocked. `rewrite_all` is the documented way out. Should a `sleep` of a sleeping cache keep what's in doubt?
2. **A failed write can leave a `live` wide value at a number that nobody wrote.** A counter holds 0x00FF, and writing 0x0100 fails after one byte. The next flush succeeds and sends nothing, and the counter holds 0x01FF. NOTES.md says that `live` bits aren't taken back, but README.md says only that a failed write is. Should it tell drivers to write such a value again?
3. **Retrying a failed reset switches the output back on first.** The ordered `enable` is 1, and a reset arrives but fails. The retry restores every setting, writes 1 to `enable`, and only then resets again. Rule 8 excepts this repair. Should a reset skip it?
4. **A command can have run though its call failed, and the caller can't tell.** A trigger in a locked group is sent by a finished transfer, and only the relock fails. That's the same `BusFailed` as if nothing had been sent, and a retry starts the action a second time.
5. **A drop after a failed flush can still leave half a mode.** Write 7 to `mode` and 9 to `gain`, let the second transfer arrive but fail, and drop. `mode` stays 7. `gain` reads 0, but the chip runs with 9 until the next call that uses the bus. The driver isn't told which changes stayed, and has to read them back.
6. **A `wake` makes no progress across failures.** Each try starts from the beginning, so if the bus fails at every second transfer, a restore of two transfers never finishes. A long restore on a noisy bus may need many tries, where a flush carries on.

### Also noticed
- The Simulator's start-up time grows with registers times listed fields. With four fields in each 32-bit register, it took 1 s for 4,096 registers and 23 s for 16,384, where the cache took 10 ms. Chips on slow buses are seldom that large, so I don't count it as a bug.
- The benchmark's writes took about 500 and 700 ns here, against README.md's 180 and 330. They took 440 and 620 ns here before drops were added, so most of that gap isn't from drops.
- Every claim is still proved if an awake cache holds no write back, and the signed reads use the wrong width. README.md didn't list either as only tested.
