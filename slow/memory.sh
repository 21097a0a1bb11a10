#!/bin/sh
# Each graph has to keep to the README's rules for memory. Run it by hand from the package's top,
# since what it measures depends on the system. It takes a few minutes, and several gigabytes.
#
# An argument is a number of nodes, for the run through all of the graphs.
set -e
work=$(mktemp -d)
trap 'rm -r "$work"' EXIT

stet build test/support/memory.stet -o "$work/memory"
status=0
check() { "$work/memory" "$@" || status=1; }

check 10000000 recent shuffled
check 10000000 band ordered
check 5000000 into ordered
for name in $("$work/memory"); do
  check "${1:-2000000}" "$name" ordered
  check "${1:-2000000}" "$name" shuffled
done
exit $status
