#!/bin/sh
set -e
# Three dozen screens have to render in seconds, even on one core, and come out the same on many.
work=$(mktemp -d)
trap 'rm -rf "$work"' EXIT

stet build demo/main.stet -o "$work/demo"
report=$(STET_CORES=1 "$work/demo" "$work/screens")
echo "$report"
milliseconds=$(echo "$report" | sed -n 's/^36 screens of 1920 x 1080 in \([0-9]*\) ms$/\1/p')
test "$milliseconds" -lt 10000

one_core=$(cat "$work"/screens/*.bmp | cksum)
rm -r "$work/screens"
"$work/demo" "$work/screens"
test "$(cat "$work"/screens/*.bmp | cksum)" = "$one_core"
