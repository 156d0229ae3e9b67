# Reviews

## 2027-01-08, after the minimum (a16def4)
**No bug found.** This was tried on the built program:
- The 24 given cases. With no minimum, or one that nobody is below, the example's reports are the
  same as before the ticket, byte for byte.
- 1,200 random dioceses for two years each, against a separate model, mixing the minimum, caps,
  relief, balances, ties, amounts from cents to billions, and odd names. Contributions, bills,
  balances and the statements' working for the rounds and the minimum all agreed, and every
  spreadsheet read back, as the issued file and as next year's contributions.csv.
- Odd files: other separators and line ends, line breaks in cells, repeated headings and lines,
  UTF-16, files cut short, odd ids, and odd values for the minimum and for relief.
- Links, a piped `--issued`, a full standard output, publishing inside the diocese's folder, and two
  publishes at once. A link that leads out of the folder is refused with 2.
- 10,000 parishes (`council` takes 1 s), and a return of 500,000 lines (0.3 s).

### For the owner to decide
Each of these follows the rules as they're written, but could hurt someone. The worst is first.

The figures are for a target of 100,000, one band of 10% above 20,000 and a minimum of 1,000. Anne,
Bede and Clare have incomes of 15,000, 420,000 and 620,000, and last year they contributed 0, 40,000
and 60,000.

1. **Paying the minimum once holds a parish near it for years.** Take an increase limit of 10%, and
   let Anne's average grow to 420,000. If it paid nothing last year, it's asked for 28,571.43. If it
   paid the minimum, it's asked for 1,100.00, and the others pay the rest. Should a contribution that
   was only the minimum start an increase limit?
2. **Balances can be lost with no warning, if contributions.csv is edited or damaged.** Bede owes
   5,000 and Clare is owed 5,000. Under the heading `carried-forward` or `carried_foward`, both are
   dropped, and the reports have no "Settling up". If the file's last figure is cut short from `-5000`
   to `-50`, Clare is owed 50. Both exit with 0. Should a near miss of that heading be refused, as one
   of relief.csv's name is, and a last row with no line end be warned of?
3. **Relief can be dropped with no warning.** Bede's 40% isn't granted if the file is named
   `relief 2027.csv`, or if its row says 2026. Bede is asked for the full 39,602.04. Should the
   program say which files and rows it ignored?
4. **A cap outranks the minimum** (NOTES.md, question 1). With an increase limit of 10%, Anne is asked
   for 1,000 if it paid nothing last year, but 440 if it paid 400. At 440, its notes say `minimum` and
   don't name the limit.
5. **A minimum that's far too large is accepted** (NOTES.md, question 2). With `100000` typed for
   `1000.00`, nobody stands above it, so nobody is raised and Anne pays nothing. It exits with 0, and
   `publish` prints nothing about it. The comparison and the statements do explain it.
6. **A spreadsheet that's saved again without its cents can be refused.** README.md has the office
   edit `carried_forward`, and a spreadsheet program may then save `750.00` as `750`. With a minimum of
   750, Anne's second year has `750,750` under `redistributed` and `last_contribution`, which is refused
   as a split amount. Neither column is read, and the message's cure, adding `.00`, would be lost in
   the next save. Any minimum from 100 to 999 in whole units can do this.
7. **A mistyped amount can still be split without being noticed,** if a return has spare columns.
   Under `account,amount,note`, both `Offertory,420, 000` and `Offertory,420,000 CR` are read as
   420.00, and Bede is asked for 420.00 in place of 39,602.04. The statement shows the amount that was
   read.

These were seen too, and the owner has already settled them:
- A young parish's income is diluted by a merger. One year of 300,000 and three of 100,000 average
  400,000 apart, and 200,000 merged.
- A merger with a parish that paid nothing doesn't lift the increase limit, though it doubles the
  income.
- Rents with the wrong sign pass as a loss, with the note `loss`.
- A collection that's booked as income is assessed if it's passed on after the averaged years.

### What's called proved
In a copy, these three slips were made together in src/assessment.stet, and all 184 claims were still
proved. So README.md now says that these jobs are only tested.
- `Diocese.balance` gave last year's relief in place of the balance.
- `Assessed.carried_forward` gave just the balance brought forward.
- `Standing.position` said that every parish has relief, so that no balance was ever settled.
