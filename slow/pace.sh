#!/bin/sh
# The pace test at a million nodes, where a quadratic term shows eight times as much. Run it from the
# package's top. It takes about ten minutes.
set -e
test/pace.sh 1048576
