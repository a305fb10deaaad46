#!/bin/sh
# Runs the older checker by itself on the made-up boards.
set -eu
project=$(dirname "$0")/..

# Compares the checker's lines and its exit code with standard input.
expect_totals() {
  code=0
  python3 "$project/legacy/copper_check.py" "$project/boards/$1" > out || code=$?
  echo "exit $code" >> out
  diff - out
}

expect_totals matched.json <<END
D_P 23.671 pass
D_N 23.771 pass
exit 0
END

# DQ1 and CK_N have dead ends of 6 mm and 5 mm, and DQS_P has two vias of 0.2 mm.
expect_totals memory.json <<END
DQ0 40.000 pass
DQ1 40.000 pass
DQS_P 30.400 pass
DQS_N 30.400 pass
CK_P 25.000 fail
CK_N 30.000 pass
exit 1
END

# It doesn't notice a gap, a loop or loose copper.
expect_totals faults.json <<END
A0 30.000 pass
A1 29.900 pass
A2 30.000 pass
A3 30.000 pass
exit 0
END
