#!/bin/sh
# Runs the built program, $PROGRAM, on the example. It starts in an empty folder.
set -eu
tests=$(dirname "$0")
example=$tests/../example

"$PROGRAM" council "$example" | diff "$tests/expected/comparison.txt" -
"$PROGRAM" parish "$example" st-anne | diff "$tests/expected/st-anne.txt" -

"$PROGRAM" publish "$example" reports
diff "$tests/expected/comparison.txt" reports/comparison.txt
diff "$tests/expected/st-anne.txt" reports/parishes/st-anne.txt

# The issued file may be outside the diocese's folder, and named before it or after.
"$PROGRAM" publish "$example" revised --issued reports/comparison.csv
diff reports/comparison.csv revised/comparison.csv
"$PROGRAM" council --issued revised/comparison.csv "$example" | diff revised/comparison.txt -

code=0
"$PROGRAM" council missing 2> err || code=$?
test "$code" = 2
grep -q 'no such file or folder' err

# A link to a list that has gone isn't the same as having no list.
cp -R "$example" linked
rm linked/relief.csv
ln -s gone.csv linked/relief.csv
code=0
"$PROGRAM" council linked > /dev/null 2> err || code=$?
test "$code" = 2
grep -q 'relief.csv: no such file or folder' err

# A misnamed list is refused as that, even if it's a link that leads out of the folder.
rm linked/relief.csv
ln -s "$example/relief.csv" 'linked/relief 2027.csv'
code=0
"$PROGRAM" council linked > /dev/null 2> err || code=$?
test "$code" = 1
grep -q 'relief 2027.csv: only relief.csv is read' err
