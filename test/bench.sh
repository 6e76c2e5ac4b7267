#!/bin/sh
set -e
# The benchmark's 300 screens have to come out as they did before the package was tuned. They're too
# many for the plain version, and a tenth of them are 3840 x 2160.
work=$(mktemp -d)
trap 'rm -rf "$work"' EXIT

stet build bench/main.stet -o "$work/bench"
report=$("$work/bench" checksum)
echo "$report"
echo "$report" | grep -qx 'checksum 10054040194973504177'
