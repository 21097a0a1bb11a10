#!/bin/sh
# Any number of linked rings may take at most a third longer than one ring. Run it from the package's
# top, with four cores free. It takes a few minutes.
#
# An argument is a number of nodes.
set -e
work=$(mktemp -d)
trap 'rm -r "$work"' EXIT

stet build test/support/rings.stet -o "$work/rings"
STET_CORES=4 "$work/rings" "${1:-10000000}"
