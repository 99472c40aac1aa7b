#!/bin/sh
# Runs a scaffold 100 m tall through the built program, $PROGRAM.
set -e

cat > tall <<'END'
require 3
section steel diameter 48.3 wall 4 modulus 210 mass 4.37
tube standard steel 0.3,0 0.3,100 repeat 2 by 1.2,0
tube transom steel 0.25,2 1.55,2 repeat 50 by 0,2
coupler transom standard stiffness 15
base standard 0.3,0 repeat 2 by 1.2,0
deck transom 0.3,100 1.5,100 down 5
wind standard 1.5,0 1.5,100 out 0.2
tie-point standard 0.3,2 stiffness 800 repeat 50 by 0,2
END
"$PROGRAM" tall --tolerant --svg tall.svg > out
grep -q '^PASSES with 35 ties' out
grep -q '^Tolerant of a missing tie' out
test "$(grep -c 'added tie' tall.svg)" = 35

# A spacing of one lift asks for a tie at each but the top one, and any less can't be kept.
{ cat tall; echo 'tie-spacing 2'; } | "$PROGRAM" - > out
grep -q '^PASSES with 49 ties' out
test "$(grep -c 'for spacing$' out)" = 49
code=0
{ cat tall; echo 'tie-spacing 0.001'; } | "$PROGRAM" - > out || code=$?
test "$code" = 1
test "$(grep -c '^The gap from' out)" = 50

# One layout has to do for the same scaffold with the wind either way, and a second deck.
sed -e '/^deck/s/$/ group top/' -e '/^wind/s/$/ group gale/' tall > cases
cat >> cases <<'END'
deck transom 0.3,50 1.5,50 down 4 group middle
case working top 1 gale 1
case loading middle 1 top 0.25 require 3.2
case storm-out top 0.25 gale 4 require 2
case storm-in top 0.25 gale -4 require 2
END
"$PROGRAM" cases --tolerant --case storm-in --svg cases.svg > out
grep -q '^PASSES with 36 ties' out
grep -q '^Tolerant of a missing tie' out
test "$(grep -c ' passes$' out)" = 4
grep -q 'Case storm-in\.' cases.svg

# With hinges for couplers, the same frame sways freely.
code=0
sed 's/stiffness 15/stiffness 0/' tall | "$PROGRAM" - > out 2> err || code=$?
test "$code" = 3
test ! -s out
