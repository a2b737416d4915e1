#!/bin/sh
# Runs the commands under "Try it" in README.md as they're shown, in an empty folder.
set -eu

export REGCACHE="$PWD"
work=$(mktemp -d)
trap 'rm -rf "$work"' EXIT

commands=$(awk '/^```/ { inside = $0 == "```sh"; next } inside' README.md)
cd "$work"
printed=$(sh -ec "$commands" < /dev/null | tail -n 1)
[ "$printed" = "gain 2, ready 0" ] || { echo "the example printed: $printed"; exit 1; }
