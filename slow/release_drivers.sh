#!/bin/sh
# Releases drivers as separate programs that add this package, and runs them.
#
# A driver's release proves the package's claims again, without proofs/found/, and may miss a proof
# that this project finds. Run this after a change to any claim or proof. It takes some minutes.
set -eu

package=$(cd "$(dirname "$0")/.." && pwd)
work=$(mktemp -d)
trap 'rm -rf "$work"' EXIT

# Takes a name and the last line that the driver should print, and reads its source.
release() {
  cd "$work"
  stet new "$1" tool empty > /dev/null
  cd "$1"
  cat > src/main.stet
  stet add "$package" chips/regcache > /dev/null
  stet release < /dev/null
  out/main > printed
  [ "$(tail -n 1 printed)" = "$2" ] || { echo "$1 printed: $(cat printed)"; exit 1; }
}

readme_example() {
  awk -v number="$1" '/^```/ { fences++; next } fences == 2 * number - 1' "$package/README.md"
}

readme_example 1 | release first_example "gain 2, ready 0"
readme_example 2 | release second_example "flags 0, tilt 0"
