#!/bin/sh
# Every kind of CSV file is read in time proportional to its size, whatever its spare columns hold.
# Each run takes a second or less, and would take minutes if time grew with the width squared.
set -eu
example=$(dirname "$0")/../example

# A return of many rows, with empty columns out to Excel's last, 16,384.
cp -R "$example" excel
{ echo account,amount; yes Offertory,1500 | head -n 200; } > return.csv
cp return.csv excel/returns/2025/st-anne.csv
"$PROGRAM" council excel > expected
sed "s/\$/$(printf '%16382s' '' | tr ' ' ,)/" return.csv > excel/returns/2025/st-anne.csv
timeout 10 "$PROGRAM" council excel > found
diff expected found

# One file of each kind, all widened at once.
cp -R "$example" narrow
"$PROGRAM" publish narrow reports > /dev/null
tr -d '\r' < reports/comparison.csv > narrow/issued.csv
"$PROGRAM" council narrow --issued narrow/issued.csv > expected

# Adds 100,000 spare columns after the first, and one at the end. But for their quotes, the numbers
# would look like the halves of split amounts.
widen() {
  awk -v kind="$1" '{
    comma = index($0, ",")
    printf "%s", substr($0, 1, comma)
    for (i = 0; i < 100000; i++) {
      if (kind == "empty") printf ","
      else if (NR == 1) printf "spare%d,", i
      else if (kind == "line-breaks" && i % 3 == 0) printf "\"a\nb\","
      else printf "\"%d\",", 100 + i * 7 % 900
    }
    print substr($0, comma + 1) ","
  }'
}

for kind in empty numbers line-breaks; do
  cp -R narrow "$kind"
  for file in parishes accounts contributions relief estimates issued returns/2024/st-anne; do
    widen "$kind" < "narrow/$file.csv" > "$kind/$file.csv"
  done

  echo "$kind"
  timeout 20 "$PROGRAM" council "$kind" --issued "$kind/issued.csv" > found
  diff expected found
done
