#!/bin/sh
# The seven-line hunt at 100 digits has to take under a minute on four cores. This isn't in test/,
# where a script may get a development build, which is many times slower.
#
#   stet build -o beaver && PROGRAM=./beaver slow/record_time.sh
set -eu

timeout 60 "$PROGRAM" hunt 7 --digits 100 | grep -F '534794...870749 (67 digits)' ||
  { echo "the hunt didn't find the record within a minute"; exit 1; }
