#!/bin/sh
# Each graph has to keep to the README's rule for memory. Run it by hand from the package's top,
# since what it measures depends on the system. It takes several gigabytes.
set -e
work=$(mktemp -d)
trap 'rm -r "$work"' EXIT

stet build test/support/memory.stet -o "$work/memory"
status=0
check() { "$work/memory" "$@" || status=1; }

check 10000000 recent shuffled
check 10000000 band ordered
exit $status
