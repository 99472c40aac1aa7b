#!/bin/sh
# Runs frames that slope or rake a little through the built program, $PROGRAM. Each has to take about
# as long as its level, plumb twin.
set -eu

golden="$(dirname "$0")/../golden"

# Takes how far the ground rises in each bay.
birdcage() {
  cat <<END
require 2.5
section steel diameter 48.3 wall 4 modulus 210 mass 4.37
tube standard steel 0,0 0,21 repeat 101 by 2,$1
tube ledger steel 0,2 200,2 repeat 10 by 0,2
coupler ledger standard stiffness 15
base standard 0,0 repeat 101 by 2,$1
deck ledger 0,20 200,20 down 3
tie-point standard 0,2 stiffness 2000 repeat 10 by 0,2
END
}

# Takes the x of the inner and outer standards at the first lift and at the top, and a lift's step.
scaffold() {
  cat <<END
require 3
section steel diameter 48.3 wall 4 modulus 210 mass 4.37
tube standard steel 0.3,0 $3,100 repeat 4 by 1.2,0
tube transom steel $1,2 $2,2 repeat 50 by $5,2
coupler transom standard stiffness 15
base standard 0.3,0 repeat 4 by 1.2,0
deck transom $3,100 $4,100 down 5
tie-point standard $1,2 stiffness 800 repeat 50 by $5,2
END
}

# Saves the report on standard input's frame in the file out, and prints the processor time that it
# took in milliseconds, which other scripts disturb far less than they do the clock.
timed() {
  ("$PROGRAM" - > out; times > spent)
  awk -F '[ms ]' 'NR == 2 { printf "%d", 1000 * (60 * $1 + $2) }' spent
}

expect_as_quick() {
  spent=$(timed)
  test "$spent" -le $((3 * $1)) || { echo "$2 took $spent ms, and its twin $1 ms"; exit 1; }
}

level=$(birdcage 0 | timed)
birdcage -0.001 | expect_as_quick "$level" 'the birdcage on falling ground'
grep -q '^PASSES with 6 ties: the buckling factor is 2.637' out
birdcage 0.001 | expect_as_quick "$level" 'the birdcage on rising ground'
grep -q '^PASSES with 5 ties: the buckling factor is 2.575' out

plumb=$(scaffold 0.3 3.9 0.3 3.9 0 | timed)
expect_as_quick "$plumb" 'the scaffold that rakes out' < "$golden/raking.txt"
cmp out "$golden/raking.report"
scaffold 0.29 3.89 -0.2 3.4 -0.01 | expect_as_quick "$plumb" 'the scaffold that rakes in'
grep -q '^PASSES with 30 ties: the buckling factor is 3.067' out
