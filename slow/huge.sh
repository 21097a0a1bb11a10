#!/bin/sh
# The thread test at 20 million nodes, and up to 158 million links. Run it from the package's top.
# It takes about half an hour, and several gigabytes.
set -e
test/threads.sh 20000000 web crumbs ring deps
