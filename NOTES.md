# Notes

## Open questions
None.

## Rules that must always hold
1. The contributions and any declared shortfall add up to the target, to the cent.
2. No parish's contribution is more than its cap, even after redistribution or for the minimum.
3. Collections passed on to other charities never count as income.
4. A missing return is estimated openly, and never taken as zero.
5. A shortfall is declared only when every parish that the bands charge is at its cap, or has relief
   and contributes all that its percentage leaves of its contribution before relief.
6. A merged parish's income counts once, for the parish that it's now part of.
7. The contribution of a parish with relief of N% is exactly what N% leaves, rounded down, of what it
   would be if nobody had relief. So redistribution never takes relief back.
8. No return whose offertory or donations are below zero is ever assessed.
9. The balance carried forward is the balance brought forward, plus the contribution, less the bill.
   No cent of a balance is lost or counted twice, through any revisions, mergers and years.
10. With `--issued`, every bill is the one that was issued, even against a lower cap or new relief.
    Revising an unchanged folder changes no figure.
11. Without `--issued`, the bills and the shortfall add up to the target, and no bill is below zero
    or above its cap.
12. Settling up moves a balance only towards zero, never past it, and never raises the bill of a
    parish with relief.
13. With no minimum, or one that no parish stands below, every figure and report is as it would be
    without one.
14. Paying for one parish's minimum never takes another's contribution before relief below it.
15. Renaming any one heading of a published spreadsheet either changes no figure or is refused.
16. A published spreadsheet reads back with the same figures when its amounts lose their trailing
    zeros and needless quotes.

## Other rules
- The bands are marginal, as in an income tax, and their rates are only proportions: what they give
  is scaled up or down to meet the target.
- Relief stands even if it leaves a shortfall.
- Averages, bands, caps and what's left after an exemption or relief are rounded down to the cent.
- When a sum is shared, odd cents go to the largest remainders, and in a tie to the earlier id. Each
  round of redistribution has its own, and so does the minimum. An odd cent of a reduction is a cent
  more that's taken off.
- Every cap outranks the minimum, and a target that's too small for the minimums is shared, not
  refused.
- A parish has the note `minimum` if anything was added to it, even if it's still below the minimum.
  The note comes just before where `relief` would.
- A parish that was raised takes its part of the second round on top of the minimum, if the bands
  charge it and it has no relief.
- An amount, a return's lines together, and a total of incomes or of last year's contributions can
  each be at most a trillion. A percentage is 0 to 100, with up to two decimal places.
- A row is refused if an amount may have been split at its comma, as in `st-anne,2026,24,000`, or
  moved by such a split in a spare column. So two real cells such as `540,600` need quotes or cents.
  That isn't looked for under exactly the published spreadsheet's sixteen headings, in order, where
  a split makes the row too long. Their case and spaces don't matter, as with any heading, but an
  extra column does, even an empty one.
- Rules 15 and 16 are about those sixteen columns. A spreadsheet of thirteen, from before there were
  balances, is read like any other file.
- A reason in relief.csv or estimates.csv can't be blank or only digits, so `anne,2027,12,5` is
  refused. No other decimal comma is looked for: `150,50` without quotes is two cells.
- Accounts match whatever their case. One that's on several lines of a return is added up.
- An unmapped account stops the assessment, and so does a blank amount that could affect income.
- A parish can't map as income an account that's passed on in the rules for all parishes. If those
  take it out of a category, the parish's own row has to as well, though it may name another. So if
  some parishes keep that collection out of their income, map the payment for each parish instead.
- A collection that's booked as income comes out in the year whose return shows it passed on, and
  from the category that its rule names. Rule 3 relies on those being where the receipt is.
- Any category but offertory and donations may make a loss, of any size. It counts as zero, and
  doesn't reduce the others.
- A return is refused if it has no line of income, if its offertory or its donations add up to less
  than zero, or if it passes on more from a category than it received. One that states an income of
  0 is accepted. What a category received is the total of its lines, so a collection that's passed on
  from one that made a loss is refused.
- A return that has a loss is refused unless some category's lines add up to more than zero, before
  collections and exemptions come out.
- A parish has the note `loss` if any category made one in its returns for the averaged years, or in
  its forerunners'. An earlier return doesn't count, even if an estimate rests on it. The note comes
  after the others, but before `ESTIMATED`.
- A file in returns/ that isn't the return of a parish open in that year is refused. Hidden files,
  Excel's lock files, and returns and estimates for years after the averaged ones are ignored.
- If relief.csv or estimates.csv is absent, a file whose name differs only in case or ending, such
  as Relief.csv or relief.xlsx, is refused. Beside the proper file, relief.xlsx isn't. A broken link
  is a file that can't be read.
- A return that has arrived replaces the finance office's estimate.
- An estimate may rest on a year before the averaged ones, or on the office's figure for another
  year. Its uplift isn't compounded. After a merger it needs a figure for each parish that merged,
  and a year before a merger is never estimated from one after it.
- Years before a parish opened are left out of its average. One that opened after the averaged
  years, with no forerunner, pays nothing yet.
- A parish can't be divided, or close with no successor. It merges whole into one other, at the end
  of a year. A return for part of a year isn't scaled up.
- A merged parish is averaged as a whole, over the years in which any part of it was open.
- A parish whose contribution was zero last year, before relief, has no limit on its increase. Its
  other caps still apply.
- A merged parish's increase is measured from the sum of its forerunners' contributions, even if one
  of them was zero. It doesn't inherit their account rules.
- Every parish that was open last year needs a row in contributions.csv. Rows for other years, there,
  in relief.csv and in the issued file, are ignored, but need a valid year and the right number of
  cells.
- A warning about relief.csv names each parish once, as it's written and in the file's order, or as
  `(blank)`. Later years get one too. There are no warnings if a file in the folder is refused.
- A balance is an amount, so one that a merger or a revision takes past a trillion, either way, is
  refused. Totals of balances and bills are refused only if they're too large to add up, at about
  92,000 trillion.
- Balances come only from last year's rows in contributions.csv, even in a revision. The issued file
  gives only the bills, and needs only `parish`, `year`, and `billed` or else `contribution`.
- A merged parish whose balances cancel out brings nothing forward, so it doesn't by itself give the
  reports a section "Settling up".
- Asking for the statement of a parish that has merged gives its successor's.
- `publish` never replaces a folder that has anything in it.
