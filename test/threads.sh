#!/bin/sh
# Stet's own tests run parallel loops in order, so this runs a built program on real threads. Every
# shape has to get the plain version's answer, and the very same answer at each thread count.
#
# Any arguments are a number of nodes, and then the shapes to try.
set -e
[ $# -gt 0 ] || set -- 300000
work=$(mktemp -d)
trap 'rm -r "$work"' EXIT

stet build test/support/fingerprints.stet -o "$work/fingerprints"
STET_CORES=4 "$work/fingerprints" check "$@" > "$work/checked"
test -s "$work/checked"
for cores in 1 2 3 8; do
  STET_CORES=$cores "$work/fingerprints" hash "$@" > "$work/again"
  diff "$work/checked" "$work/again"
done
