#!/bin/sh
# Assesses a diocese far larger than any real one, and checks the main rules on what's published.
set -eu
parishes=${PARISHES:-3000}
target=$((parishes * 9000))
mkdir -p big/returns/2023 big/returns/2024 big/returns/2025

cat > big/policy.json <<POLICY
{
  "diocese": "Large", "year": 2027, "target": $target, "average": { "from": 2023, "to": 2025 },
  "bands": [{ "above": 0, "percent": 5 }, { "above": 100000, "percent": 11 }],
  "caps": { "percent_of_income": 12, "increase_percent": 10 }
}
POLICY

# Every tenth parish merges into the one before it after 2025, and every seventh misses a return.
# A parish's income is the same each year, so that's also its average. Every eleventh has relief.
awk -v parishes="$parishes" 'BEGIN {
  print "parish,name,first_year,last_year,merged_into" > "big/parishes.csv"
  print "parish,year,contribution,relief" > "big/contributions.csv"
  print "parish,year,percent,reason" > "relief.csv"
  print "parish,account,category,sign\n,Missions,passed_on," > "big/accounts.csv"
  for (line = 1; line <= 50; line++) print ",Week " line ",offertory," > "big/accounts.csv"

  for (p = 1; p <= parishes; p++) {
    weekly = 500 + p * 7919 % 6000
    head = p % 10 == 0 ? p - 1 : p
    last = head == p ? 2000 + p * 104729 % 20000 : 0
    print "p" p ",Parish " p ",," (head == p ? "," : "2025,p" head) > "big/parishes.csv"
    if (head == p) print "p" p ",2026," last "," > "big/contributions.csv"
    if (head == p && p % 11 == 0) print "p" p ",2027," (1 + p % 100) ",Flood" > "relief.csv"
    print "p" head "," weekly * 50 "," last > "facts.csv"

    for (year = 2023; year <= 2025; year++) {
      if (p % 7 == 0 && year == 2023 + p % 3) continue
      file = "big/returns/" year "/p" p ".csv"
      print "account,amount\nMissions,99999" > file
      for (line = 1; line <= 50; line++) print "Week " line "," weekly > file
      close(file)
    }
  }
}'

"$PROGRAM" publish big unrelieved | grep -q 'shortfall of 0.00'
cp relief.csv big/
"$PROGRAM" publish big reports | grep -q 'shortfall of 0.00'

awk -F, -v target="$target" '
  function cents(amount) { sub(/\./, "", amount); return amount + 0 }
  function wrong(message) { print message; failed = 1 }
  FILENAME == "facts.csv" { income[$1] += $2; last[$1] += $3; next }
  FILENAME == "relief.csv" { relief[$1] = $3; next }
  FILENAME == "unrelieved/comparison.csv" { in_full[$1] = cents($3); next }
  FNR > 1 {
    total += cents($3)
    if (cents($6) != income[$1] * 100) wrong($1 " has the wrong average")
    if (cents($3) > income[$1] * 12 || cents($3) > last[$1] * 110) wrong($1 " is over a cap")
    if ($1 in relief && cents($3) != int(in_full[$1] * (100 - relief[$1]) / 100)) {
      wrong($1 " has the wrong relief")
    }
    delete income[$1]
  }
  END {
    for (parish in income) wrong(parish " was left out")
    if (total != target * 100) wrong("the contributions miss the target")
    exit failed
  }
' facts.csv relief.csv unrelieved/comparison.csv reports/comparison.csv

# A minimum that many parishes stand below, some of them at their caps.
rm big/relief.csv
cp big/policy.json policy.json
sed 's/"caps"/"minimum": 4000, "caps"/' policy.json > big/policy.json
"$PROGRAM" publish big minimum | grep -q 'shortfall of 0.00'
mv policy.json big/
cp relief.csv big/

awk -F, -v target="$target" -v minimum=400000 '
  function cents(amount) { sub(/\./, "", amount); return amount + 0 }
  function wrong(message) { print message; failed = 1 }
  FNR == 1 { next }
  { gsub(/["\r]/, ""); contribution = cents($3); cap = cents($9) }
  FILENAME == "unrelieved/comparison.csv" { stood[$1] = contribution; next }
  { total += contribution }
  stood[$1] < minimum && contribution != (cap < minimum ? cap : minimum) {
    wrong($1 " is wrongly raised")
  }
  stood[$1] >= minimum && (contribution < minimum || contribution > stood[$1]) {
    wrong($1 " is wrongly reduced")
  }
  contribution > stood[$1] { raised++ }
  END {
    if (!raised) wrong("nobody was raised")
    if (total != target * 100) wrong("the contributions miss the target")
    exit failed
  }
' unrelieved/comparison.csv minimum/comparison.csv

# Every fifth parish corrects a return. The year is revised, and the next one settles up.
awk -v parishes="$parishes" 'BEGIN {
  for (p = 1; p <= parishes; p += 5) {
    file = "big/returns/2025/p" p ".csv"
    print "account,amount\nWeek 1," (1000 + p * 7919 % 400000) > file
    close(file)
  }
}'
"$PROGRAM" publish big revised --issued reports/comparison.csv | grep -q 'shortfall of 0.00'
cp revised/comparison.csv big/contributions.csv
sed 's/"year": 2027/"year": 2028/' big/policy.json > policy.json
mv policy.json big/
"$PROGRAM" publish big next | grep -q 'shortfall of 0.00'

awk -F, -v target="$target" '
  function cents(amount) { sub(/\./, "", amount); return amount + 0 }
  function wrong(message) { print message; failed = 1 }
  FNR == 1 { next }
  { gsub(/["\r]/, ""); bill = cents($(NF - 1)); carried = cents($NF) }
  FILENAME == "reports/comparison.csv" { issued[$1] = bill; next }
  FILENAME == "revised/comparison.csv" {
    if (bill != issued[$1]) wrong($1 " has a new bill")
    owed[$1] = cents($3) - bill
    next
  }
  {
    total += bill
    if (carried != owed[$1]) settled++
    if (carried != owed[$1] + cents($3) - bill) wrong($1 " has the wrong balance")
    if (carried * (owed[$1] - carried) < 0) wrong($1 " has moved away from zero, or past it")
    if (bill < 0 || bill > cents($9)) wrong($1 " is billed below zero or over its cap")
  }
  END {
    if (!settled) wrong("nothing was settled")
    if (total != target * 100) wrong("the bills miss the target")
    exit failed
  }
' reports/comparison.csv revised/comparison.csv next/comparison.csv
