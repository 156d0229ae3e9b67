# Reviews

## 2027-01-08, after the minimum (a16def4)
**No bug found.** This was tried on the built program:
- The 24 given cases. With no minimum, or one that nobody is below, the example's reports are the
  same as before the ticket, byte for byte.
- 1,200 random dioceses for two years each, against a separate model, mixing the minimum, caps,
  relief, balances, ties, amounts from cents to billions, and odd names. Contributions, bills,
  balances and the statements' working for the rounds and the minimum all agreed, and every
  spreadsheet read back, as the issued file and as next year's contributions.csv.
- Odd files: other separators and line ends, line breaks in cells, repeated headings and lines,
  UTF-16, files cut short, odd ids, and odd values for the minimum and for relief.
- Links, a piped `--issued`, a full standard output, publishing inside the diocese's folder, and two
  publishes at once. A link that leads out of the folder is refused with 2.
- 10,000 parishes (`council` takes 1 s), and a return of 500,000 lines (0.3 s).

### For the owner to decide
Each of these follows the rules as they're written, but could hurt someone. The worst is first.

The figures are for a target of 100,000, one band of 10% above 20,000 and a minimum of 1,000. Anne,
Bede and Clare have incomes of 15,000, 420,000 and 620,000, and last year they contributed 0, 40,000
and 60,000.

1. **Paying the minimum once holds a parish near it for years.** Take an increase limit of 10%, and
   let Anne's average grow to 420,000. If it paid nothing last year, it's asked for 28,571.43. If it
   paid the minimum, it's asked for 1,100.00, and the others pay the rest. Should a contribution that
   was only the minimum start an increase limit?
2. **Balances can be lost with no warning, if contributions.csv is edited or damaged.** Bede owes
   5,000 and Clare is owed 5,000. Under the heading `carried-forward` or `carried_foward`, both are
   dropped, and the reports have no "Settling up". If the file's last figure is cut short from `-5000`
   to `-50`, Clare is owed 50. Both exit with 0. Should a near miss of that heading be refused, as one
   of relief.csv's name is, and a last row with no line end be warned of?
3. **Relief can be dropped with no warning.** Bede's 40% isn't granted if the file is named
   `relief 2027.csv`, or if its row says 2026. Bede is asked for the full 39,602.04. Should the
   program say which files and rows it ignored?
4. **A cap outranks the minimum** (NOTES.md, question 1). With an increase limit of 10%, Anne is asked
   for 1,000 if it paid nothing last year, but 440 if it paid 400. At 440, its notes say `minimum` and
   don't name the limit.
5. **A minimum that's far too large is accepted** (NOTES.md, question 2). With `100000` typed for
   `1000.00`, nobody stands above it, so nobody is raised and Anne pays nothing. It exits with 0, and
   `publish` prints nothing about it. The comparison and the statements do explain it.
6. **A spreadsheet that's saved again without its cents can be refused.** README.md has the office
   edit `carried_forward`, and a spreadsheet program may then save `750.00` as `750`. With a minimum of
   750, Anne's second year has `750,750` under `redistributed` and `last_contribution`, which is refused
   as a split amount. Neither column is read, and the message's cure, adding `.00`, would be lost in
   the next save. Any minimum from 100 to 999 in whole units can do this.
7. **A mistyped amount can still be split without being noticed,** if a return has spare columns.
   Under `account,amount,note`, both `Offertory,420, 000` and `Offertory,420,000 CR` are read as
   420.00, and Bede is asked for 420.00 in place of 39,602.04. The statement shows the amount that was
   read.

These were seen too, and the owner has already settled them:
- A young parish's income is diluted by a merger. One year of 300,000 and three of 100,000 average
  400,000 apart, and 200,000 merged.
- A merger with a parish that paid nothing doesn't lift the increase limit, though it doubles the
  income.
- Rents with the wrong sign pass as a loss, with the note `loss`.
- A collection that's booked as income is assessed if it's passed on after the averaged years.

### What's called proved
In a copy, these three slips were made together in src/assessment.stet, and all 184 claims were still
proved. So README.md now says that these jobs are only tested.
- `Diocese.balance` gave last year's relief in place of the balance.
- `Assessed.carried_forward` gave just the balance brought forward.
- `Standing.position` said that every parish has relief, so that no balance was ever settled.

## 2027-01-08, a second review (0b5405f)
**One bug found, which is slowness. No figure broke the written rules.** This looked where the review
above didn't, on the built program:
- 600 random dioceses against a separate model of income, mixing parishes' own account rules, reversed
  signs, collections, losses, exemptions, missing returns, new parishes and chains of mergers.
  Estimates, averages and banded amounts agreed. 461 ran for four years, with late returns and every
  earlier year revised again each year. No bill changed, and no cent of a balance was lost. The other
  139 stopped at just the returns that the model couldn't estimate.
- policy.json: exponents, nulls, repeated names, and odd caps and exemptions.
- The command line: `--issued` in each position, odd folder names, and one diocese inside another.
- `publish` killed partway and run again, stopped by a limit on file size, and with a return replaced
  while it writes. The reports were whole or absent each time.
- 500,000 account rules, 5,000 parishes merged into one, a chain of 1,000 mergers, an average over
  1,000 years and a million blank rows (each under 1 s), 6,000 missing returns (3 s), and wide files.

The last paragraph of REVIEW.md, on what's called proved, was skipped as the issue asked.

### Bug: one return with many empty columns takes two minutes
**Input.** A return of 200 lines, with empty cells out to column 16,384. That's Excel's last column,
and a sheet can be saved this way when formatting or a stray cell reaches it, while looking normal to
its treasurer. This file was generated, and not saved from Excel.

    stet build -o tmp/assess
    cp -r example tmp/wide
    python3 -c 'for row in ["account,amount"] + ["Offertory,1500"] * 200: print(row + "," * 16382)' \
      > tmp/wide/returns/2025/st-anne.csv
    time tmp/assess council tmp/wide

**Right answer.** The comparison, in about a second or less. README.md says that a file may have other
columns, and this one is only 3.3 MB. A two-column return of that size takes 0.13 s.

**What it did.** It printed the right comparison after 110 s, with no word of which file held it up.
Without the empty columns it takes 0.005 s. Another parish's statement is as slow (122 s).

Twice the width takes about four times as long: 20 lines take 0.7 s at 4,096 columns, 3.3 s at 8,192
and 13.5 s at 16,384. At that width, five rows of contributions.csv take 5 s, and five of an issued
file take 3 s.

### For the owner to decide
These follow the written rules and exit with 0, but could hurt someone. The worst is first. The
diocese is the one above with no minimum, averaged over 2023 to 2025, so Bede's usual share is 40,000.

1. **A revision can change bills while saying that they stand.** Bede owed 5,000 and was billed 45,000.
   If the issued file's heading `billed` is edited to `amount billed`, its contribution of 40,000 is
   taken as the bill, and it owes the 5,000 again. Should a file with `brought_forward` but no `billed`
   be refused? Also, if `--issued` is given twice, the first is ignored with no warning.
2. **A return's own `year` and `parish` columns are ignored.** If Bede's 2025 return has a row of
   420,000 marked 2024 and another marked 2025, both count for 2025, and it's asked for 47,368.42. The
   same happens if a return is pasted in twice. Rows marked `clare` count for Bede too. The statement
   lists the lines, but the comparison has no note. Should a row that contradicts its file's name be
   refused?
3. **One account with the wrong sign passes as a refund.** With `Offertory,220000` and
   `Envelopes,-200000` in one return, both mapped to offertory, Bede is asked for 30,769.23, with no
   note, though the return says `Total,420000`. Should the council be told of a negative line of giving?
4. **An estimate repeats one-off money, even a collection for another charity.** Bede books a
   collection of 90,000 as offertory in 2024, and passes it on in 2025. While the 2025 return is missing,
   the collection counts in both years, and Bede is asked for 43,396.23. A bequest is repeated in the
   same way. The estimate is shown, and estimates.csv can override it.
5. **Any earlier return outranks the next year's, however old.** With 2023 missing and no uplift, adding
   a 2005 return of 120,000 to the folder takes Bede to 33,333.33. Should an estimate reach back only
   a few years?
6. **policy.json accepts a point between thousands,** which the CSV files refuse as unclear.
   `"minimum": 1.000` asks Anne for 1.00, and `"above": 20.000` starts the band at 20.00, which asks
   Anne for 1,419.99. Should three decimal places be refused there too?
