#!/bin/sh
# No graph may take quadratic time. This bounds the time for each node and link, on every shape and
# on graphs that sit on the package's thresholds. Each also has to get the plain version's answer.
#
# An argument is a number of nodes.
set -e
work=$(mktemp -d)
trap 'rm -r "$work"' EXIT

stet build test/support/pace.stet -o "$work/pace"
"$work/pace" > "$work/names"
test -s "$work/names"
STET_CORES=1 xargs -P 4 -n 1 timeout 1800 "$work/pace" "${1:-131072}" < "$work/names"
