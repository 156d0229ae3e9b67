#!/bin/sh
# Runs the built program, $PROGRAM, on the example. It starts in an empty folder.
set -eu
tests=$(dirname "$0")
example=$tests/../example

"$PROGRAM" council "$example" | diff "$tests/expected/comparison.txt" -
"$PROGRAM" parish "$example" st-anne | diff "$tests/expected/st-anne.txt" -

"$PROGRAM" publish "$example" reports
diff "$tests/expected/comparison.txt" reports/comparison.txt
diff "$tests/expected/st-anne.txt" reports/parishes/st-anne.txt

code=0
"$PROGRAM" council missing 2> err || code=$?
test "$code" = 2
grep -q 'no such file or folder' err
