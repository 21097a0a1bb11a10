#!/bin/sh
# A plan a million levels deep mustn't overflow the stack, and a small question mustn't cost a pass
# over the graph or its giant knot.
set -e
work=$(mktemp -d)
trap 'rm -r "$work"' EXIT

stet build test/support/large_plans.stet -o "$work/large_plans"
timeout 300 "$work/large_plans"
