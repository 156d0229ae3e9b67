#!/bin/sh
# Runs the built program, $PROGRAM, on the example. It starts in an empty folder.
set -eu
example=$(dirname "$0")/../example

"$PROGRAM" council "$example" > council.txt
grep -q '^Contributions  *190,000.00$' council.txt

code=0
"$PROGRAM" council missing 2> err || code=$?
test "$code" = 2
grep -q 'no such file or folder' err
