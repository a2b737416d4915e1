#!/bin/sh
# Releases drivers as separate programs that add this package, and runs them.
#
# A driver's release proves the package's claims again, without proofs/found/, and may miss a proof
# that this project finds, or that this machine's cache has kept. Run this after a change to any
# claim or proof. It takes some minutes.
set -eu

package=$(cd "$(dirname "$0")/.." && pwd)
work=$(mktemp -d)
trap 'rm -rf "$work"' EXIT

# Takes a name and the last line that the driver should print, and reads its source.
release() {
  cd "$work"
  stet new "$1" tool empty > /dev/null
  cd "$1"
  cat > src/main.stet
  stet add "$package" chips/regcache > /dev/null
  stet release --fresh < /dev/null
  out/main > printed
  [ "$(tail -n 1 printed)" = "$2" ] || { echo "$1 printed: $(cat printed)"; exit 1; }
}

readme_example() {
  awk -v number="$1" '
    /^import chips\/regcache / { inside = ++seen == number }
    /^(```|END$)/ { inside = 0 }
    inside' "$package/README.md"
}

readme_example 1 | release first_example "gain 2, ready 0"
readme_example 2 | release second_example "flags 0, tilt 0"

# The claims that a release needs depend on what the driver calls, so these are the two extremes.
release fewest_calls "false" <<'END'
import chips/regcache { Cache, Chip, Register }

fn main() { Console.print("{Cache(Chip { registers: [Register { address: 0 }] }).is_asleep}") }
END

# A driver may rely on the package's claims in its own, even by their terms' former names.
release own_claims "0" <<'END'
import chips/regcache { Cache, Chip, Register, Wide }
import chips/regcache/bus { Bus }
import chips/regcache/simulator { Simulator }

const gain = Register { address: 0 }
const limit = Wide {
  registers: [Register { address: 2 }, Register { address: 3 }],
  order: :most_significant_first,
}

const chip = Chip { registers: [gain] + limit.registers }

fn set_gain(edit cache: Cache, value: u32) {
  claim if succeeds { cache.recorded_since(old cache, gain, u32.max_value(), value) }
  claim if succeeds { cache.is_tidy_since(old cache) }
  claim cache.sent_only_as_asked_since(old cache, gain, u32.max_value(), value)

  cache.write(gain, value)
}

fn set_limit(edit cache: Cache, wide: Wide, number: u64) {
  claim if succeeds { cache.recorded_number_since(old cache, wide, u64.max_value(), number) }
  claim cache.sent_only_the_number_since(old cache, wide, u64.max_value(), number)

  cache.write_wide(wide, number)
}

fn settle(edit cache: Cache) {
  claim cache.only_sent_settings_since(old cache)
  claim if succeeds { cache.is_in_step() and cache.is_locked_up() and cache.has_nothing_to_drop() }

  cache.flush()
}

fn main() {
  var cache = Cache.with_wide_values(chip, [limit])
  with Bus = Simulator(chip) {
    set_gain(edit cache, 0)
    set_limit(edit cache, limit, 7)
    settle(edit cache)
    Console.print("{cache.read(gain)}")
  }
}
END

cat > "$work/every_call.stet" <<'END'
import chips/regcache { Cache, Chip, Field, Register, Wide, WideField }
import chips/regcache/bus { Bus }
import chips/regcache/simulator { Simulator }

const control = Register { address: 0 }
const gain = Field { register: control, shift: 0, width: 4 }
const ready = Field { register: Register { address: 1, access: :clear_on_one }, shift: 0 }
const limit = Wide {
  registers: [Register { address: 2 }, Register { address: 3 }],
  order: :most_significant_first,
}

const tilt = WideField { value: limit, shift: 4, width: 8 }
const chip = Chip { registers: [control, ready.register] + limit.registers }

fn main() {
  var cache = Cache.with_wide_values(chip, [limit])
  with Bus = Simulator(chip) {
    cache.write(control, cache.read(control) + 1)
    cache.set(gain, cache.get(gain) + 1)
    cache.set_signed(gain, cache.get_signed(gain) + 1)
    cache.write_wide(limit, cache.read_wide(limit) + 1)
    cache.set_wide(tilt, cache.get_wide(tilt) + 1)
    cache.set_wide_signed(tilt, cache.get_wide_signed(tilt) + 1)
    cache.clear(ready)
    cache.drop_changes()
    cache.flush()
    cache.sleep()
    cache.wake()
    cache.rewrite_all()
    cache.write_direct(control, cache.read_direct(control) + 1)
    Console.print("{cache.read_many([control])} {cache.read_entries([:wide(limit)])}")
  }
}
END

calls=$(sed -n 's/^pub fn Cache\.\([a-z_]*\)(edit self.*/\1/p' "$package/regcache.stet" "$package"/cache/*.stet)
[ -n "$calls" ] || { echo "the package's calls weren't found"; exit 1; }
for call in $calls; do
  grep -q "cache\.$call(" "$work/every_call.stet" || { echo "every_call lacks $call"; exit 1; }
done

release every_call "[4] [33]" < "$work/every_call.stet"
