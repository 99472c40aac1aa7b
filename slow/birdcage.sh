#!/bin/sh
# Runs a frame of 20 bays and 25 lifts through the built program, $PROGRAM. Start it in an empty
# folder.
set -e

cat > birdcage <<'END'
require 4
section steel diameter 48.3 wall 4 modulus 210 mass 4.37
tube standard steel 0,0 0,50 repeat 21 by 2,0
tube ledger steel 0,2 40,2 repeat 25 by 0,2
tube brace steel 0,0 2,2 repeat 2 by 0,2
coupler ledger standard stiffness 15
coupler brace standard stiffness 0
base standard 0,0 repeat 21 by 2,0
deck ledger 0,50 40,50 down 2
tie-point standard 0,2 stiffness 2000 repeat 25 by 0,2
END
"$PROGRAM" birdcage > out
grep -q '^PASSES with 14 ties' out

# With hinges for couplers and no braces, the same frame sways freely.
code=0
sed -e 's/stiffness 15/stiffness 0/' -e /brace/d birdcage | "$PROGRAM" - > out 2> err || code=$?
test "$code" = 3
test ! -s out
