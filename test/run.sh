#!/bin/sh
# Runs the built program, $PROGRAM, on the made-up boards.
set -eu
project=$(dirname "$0")/..

expect_report() {
  code=0
  "$PROGRAM" "$project/boards/$1.json" "$project/boards/delays.json" > out || code=$?
  diff "$project/test/$1.out" out
  test "$code" = "$2"
}

expect_report dead_end 1
expect_report matched 0
expect_report memory 1
expect_report faults 1
expect_report address 1
expect_report resistor 1

# A report that couldn't be written mustn't look like a board that passed.
if [ -c /dev/full ]; then
  code=0
  "$PROGRAM" "$project/boards/matched.json" "$project/boards/delays.json" > /dev/full 2> err || code=$?
  test "$code" = 3
  grep -q "the output is incomplete" err
fi
