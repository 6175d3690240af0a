#!/bin/sh
# Starts hunts that would take far too long, and interrupts each once its heading has arrived.
set -eu

# Arguments: where the output goes, the heading, and the hunt's own arguments.
expect_heading() {
  output=$1 heading=$2
  shift 2
  : > file
  if [ "$output" = pipe ]; then cat pipe > file & fi
  timeout 60 "$PROGRAM" hunt "$@" > "$output" &
  hunt=$!
  for _ in $(seq 300); do
    [ -s file ] || sleep 0.1
  done

  kill "$hunt"
  wait
  printf '%s\n\n' "$heading" | diff - file || { echo "no heading came through the $output"; exit 1; }
}

mkfifo pipe
for output in file pipe; do
  expect_heading "$output" 'Programs of up to 12 lines, in which each add gives 7:' 12
  expect_heading "$output" \
    'Programs of up to 9 lines that begin as a-.B a+7. does, in which each add gives 7:' \
    9 --digits 100 --from 'a-DB a+7. b-BD b+7E c-AF c+7G a-E.'
done
