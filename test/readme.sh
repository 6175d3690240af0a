#!/bin/sh
# Runs each example in README.md that begins with "$ ./beaver", and compares what it prints.
set -eu

# An example goes on until the next line that isn't indented.
awk '/^    \$ \.\/beaver / {
    file = ++count ".output"
    print substr($0, 16) > (count ".args")
    next
  }
  /^[^ ]/ { file = "" }
  file { print substr($0, 5) > file }' "$(dirname "$0")/../README.md"

for example in *.args; do
  { "$PROGRAM" $(cat "$example"); echo; } | diff "${example%.args}.output" -
done
