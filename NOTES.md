# Notes

## Open questions
None.

## Rules that must always hold
1. The contributions and any declared shortfall add up to the target, to the cent.
2. No parish's contribution is more than its cap, even after redistribution or for the minimum.
3. Collections passed on to other charities never count as income. For one that's booked as income,
   this relies on its being taken out in the year and the category that hold the receipt.
4. A missing return is estimated openly, and never taken as zero.
5. A shortfall is declared only when every parish that the bands charge is at its cap, or has relief
   and contributes all that its percentage leaves of its contribution before relief.
6. A merged parish's income counts once, for the parish that it's now part of.
7. The contribution of a parish with relief of N% is exactly what N% leaves, rounded down, of what it
   would be if nobody had relief. So relief is never taken back, even to avoid a shortfall.
8. No return whose offertory or donations are below zero is ever assessed.
9. The balance carried forward is the balance brought forward, plus the contribution, less the bill.
   No cent of a balance is lost or counted twice, through any revisions, mergers and years.
10. With `--issued`, every bill is the one that was issued, even against a lower cap or new relief.
    Revising an unchanged folder changes no figure.
11. Without `--issued`, the bills and the shortfall add up to the target, and no bill is below zero
    or above its cap.
12. Settling up moves a balance only towards zero, never past it, and never raises the bill of a
    parish with relief.
13. A minimum that no parish stands below changes no figure and no report.
14. Paying for one parish's minimum never takes another's contribution before relief below it.
15. A published spreadsheet, with its sixteen columns, reads back with the same figures when its
    amounts lose their trailing zeros and needless quotes. Renaming any one of its headings either
    changes no figure or is refused.

## Other rules
These are the ones that neither SPEC.md nor README.md gives.

### Reading the files
- An amount, a balance of either sign, a return's lines together, and a total of incomes or of last
  year's contributions can each be at most a trillion. That includes a balance that a merger or a
  revision makes. Totals of balances and bills are refused only if they're too large to add up, at
  about 92,000 trillion. A percentage is 0 to 100, with up to two decimal places.
- A row is refused if an amount may have been split at its comma, as in `st-anne,2026,24,000`, or
  moved by such a split in a spare column. So two real cells such as `540,600` need quotes or cents.
  The exception is a file with exactly the published spreadsheet's sixteen headings, in order, where
  a split makes the row too long. Their case and spaces don't matter, as with any heading, but one
  column more or less does, even an empty one.
- A reason in relief.csv or estimates.csv can't be blank or only digits, so `anne,2027,12,5` is
  refused. No other decimal comma is looked for: `150,50` without quotes is two cells.
- At the top of the folder, any CSV file but relief.csv and estimates.csv is refused if its name
  contains `relief` or `estimate`, in any case. If one of those two is absent, so is a file whose
  name differs from it only in case or ending, such as relief.xlsx.
- Hidden files and Excel's lock files are ignored. A broken link is a file that can't be read.
- contributions.csv may lack `carried_forward`, and the issued file `billed`, only if no heading
  contains `bill`, `carried`, `forward` or `balance`, in any case. A blank balance is zero, but a
  bill can't be blank or negative.
- contributions.csv has one row for each parish that was open last year, and the issued file one for
  each that's open this year. No other parish may have one. Rows for other years, there and in
  relief.csv, are ignored, but need a valid year and the right number of cells.
- Balances come only from contributions.csv, even in a revision.

### Returns and estimates
- A file in returns/ that isn't the return of a parish open in that year is refused. Returns and
  estimates for years after the averaged ones are ignored.
- Accounts match whatever their case. One that's on several lines of a return is added up.
- An unmapped account stops the assessment, and so does a blank amount that could affect income.
- If the rules for all parishes take an account out of a category, a parish's own row has to take it
  out of one as well, though it may name another. So if some parishes keep that collection out of
  their income, map the payment for each parish instead.
- A return is refused if it has no line of income, but one that states an income of 0 is accepted.
  It's also refused if it passes on more from a category than that category's lines add up to.
- A loss may be of any size, and reduces no other category. But the return is refused if anything is
  passed on from the category that made it, or if no category's lines add up to more than zero,
  before collections and exemptions come out.
- A return that has arrived replaces the finance office's estimate.
- An estimate may rest on the office's figure for another year, and its uplift isn't compounded.
  After a merger it needs a figure for each parish that merged, and a year before a merger is never
  estimated from one after it.

### New and merged parishes
- A parish can't be divided, or close with no successor. It merges whole into one other, at the end
  of a year, which doesn't inherit its account rules. A return for part of a year isn't scaled up.
- A parish is averaged over the years in which it or any forerunner was open. If there were none, it
  contributes nothing yet.
- A merged parish has one minimum. It brings forward its forerunners' balances, and its increase is
  measured from their contributions and relief, together with its own.

### Sharing the target
- Averages, bands, caps and what's left after an exemption are rounded down to the cent.
- When a sum is shared, odd cents go to the largest remainders, and in a tie to the earlier id. Each
  round of redistribution has its own, and so does the minimum. An odd cent of a reduction is a cent
  more that's taken off.
- An increase is measured from last year's contribution, and never from the bill.
- A parish is raised to the minimum whether or not the bands charge it. If they do, and it has no
  relief, it takes its part of the second round on top. Relief can still take a contribution below
  the minimum, and a credit can take a bill below it.
- Relief of 0% is no relief.

### Reports and warnings
- A parish has the note `minimum` if anything was added to it, even if it's still below the minimum.
  The note comes just before where `relief` would.
- A parish has the note `loss` if any category made one in its returns for the averaged years, or in
  its forerunners'. An earlier return doesn't count, even if an estimate rests on it. The note comes
  after the others, but before `ESTIMATED`.
- The comparison's "Redistributed" holds both rounds and what the minimum added or took off, so it
  may be below zero. A statement shows them apart. The comparison says so if the target is too small
  for the minimum.
- In a revision, or if any parish brings a balance forward, the reports have a section "Settling up",
  and each statement begins with the bill. A merged parish whose balances cancel out brings nothing
  forward. The spreadsheet always ends with `brought_forward`, `billed` and `carried_forward`.
- Asking for the statement of a parish that has merged gives its successor's.
- Each other year in relief.csv gets a warning on standard error. It names each parish once, as it's
  written and in the file's order, or as `(blank)`. There are no warnings if a file in the folder is
  refused.
- `publish` never replaces a folder that has anything in it.
