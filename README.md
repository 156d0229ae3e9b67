# Parish Assessment Report

`assess` shares a diocese's budget among its parishes. It reads their annual returns, works out each
one's assessable income, and applies the diocese's bands, caps and hardship relief. Each parish gets
[its calculation](test/expected/st-anne.txt), and the finance council gets
[a comparison](test/expected/comparison.txt).

    stet build -o tmp/assess
    tmp/assess council example              # prints the council's comparison
    tmp/assess parish example st-anne       # prints one parish's calculation
    tmp/assess publish example tmp/reports  # writes them all, and a spreadsheet, to a new folder

Each also takes `--issued FILE`, to [revise a year](#after-a-late-return) whose bills have gone out.

It exits with 0 once it has assessed, even with a shortfall. It exits with 1 for mistakes in the
input, which it lists, and with 2 for a wrong command or a file that it can't read or write.

## The calculation
1. Each line of a return is mapped to a common category. Collections passed on and exempt income
   come out, which leaves the year's **assessable income**. A category's **loss** counts as zero,
   but offertory or donations below zero are refused as a wrong sign.
2. A missing return is **estimated**, from the first of these that exists: the finance office's
   figure; the latest earlier year, plus the uplift for each year since; or the next later year. If
   that gives no figure above zero, the program stops and asks for one.
3. Merged parishes are added together, and the years are **averaged**.
4. The bands turn the average into a **banded amount**, and the target is shared in proportion to
   those. That's each parish's **first share**.
5. A share is cut to the parish's lowest **cap**. In a first round, what was cut off is
   **redistributed** by banded amount, as far as the others' caps allow.
6. A parish that stands below the **minimum** is raised to it, whether or not the bands charge it.
   What's added first makes up what the first round couldn't place. The rest comes off the parishes
   above the minimum, in proportion to how far above it each one is. That gives each parish's
   **contribution before relief**.
   - A merged parish has one minimum.
   - No parish is raised above its lowest cap, so one with no income still contributes nothing.
     **The increase limit can hold a parish below a poorer one that paid nothing last year.** With a
     minimum of 1,000 and a limit of 10%, one that contributed 400 is asked for 440, while one that
     contributed nothing has no limit, and is asked for 1,000.
   - No parish is reduced below the minimum. If the target is too small to raise them all, those
     below share what there is, in proportion to what each lacks, and the comparison says so.
   - Relief can still take a contribution below the minimum, and a credit can take a bill below it.
7. A parish with **hardship relief** contributes what its percentage leaves of that, rounded down.
   Relief of 0% is no relief.
8. In a second round, the total relief is redistributed like the first, among the parishes without
   relief. What nobody can take, in either round, is the **declared shortfall**, less what the
   minimum made up.
9. A parish's **bill**, which is what it's asked to pay, is its contribution after **settling up**
   any **balance** from last year. A balance is above zero if the parish owes it, and a merged parish
   brings forward its forerunners' as well.
   - A parish that owes can pay as far as its cap leaves room, but pays nothing while it has relief.
   - A parish that's owed can take up to its contribution.
   - The side with the smaller total settles all that it can. The other shares that total, in
     proportion to what each could have settled.
10. The balance **carried forward** is the one brought forward, plus the contribution, less the bill.
    Next year's increase is measured from the contribution, and never from the bill.

The comparison's "Redistributed" holds both rounds and what the minimum added or took off, so it may
be below zero. A parish's statement shows them apart, and one that was raised has the note `minimum`.

In a revision, or if any parish brings a balance forward, the comparison and the statements have a
section "Settling up", and each statement begins with the bill. The spreadsheet always ends with
`brought_forward`, `billed` and `carried_forward`.

## After a late return
One late return or appeal can change most of the contributions. The bills that have gone out stand,
and the differences are settled the next year. Here the diocese's folder is `diocese`.

1. **Publish** the year, send out the statements, and keep the reports.

       tmp/assess publish diocese 2027

2. **When a late return arrives,** put it in returns/ as usual. For an appeal, correct the return or
   add the relief.
3. **Revise** the year, naming the spreadsheet that was published. Without `--issued`, you'd get
   new bills.

       tmp/assess publish diocese 2027-revised --issued 2027/comparison.csv

   The contributions and the shortfall are worked out again. Each bill stays as it was, even against
   a lower cap or new relief, and the difference is carried forward. You can revise again, naming
   either spreadsheet.
4. **Start the next year** in a copy of the folder, with the new year's policy.json and returns. The
   latest spreadsheet replaces contributions.csv, and the new bills settle up.

       cp 2027-revised/comparison.csv diocese-2028/contributions.csv
       tmp/assess publish diocese-2028 2028

If 2027 is revised again after 2028's bills have gone out, copy its new spreadsheet as in step 4, and
revise 2028 as in step 3.

The issued file needs exactly one row of that year for each parish that's assessed, and none for any
other. The bill is its `billed`, and can't be blank or negative. A file with no such column is refused
if any heading contains `bill`, `carried`, `forward` or `balance`, in any case. Otherwise its bills
are its `contribution`.

Balances needn't add up to zero, as when a revision changes the shortfall. **An unmatched balance is
carried until the office clears it,** by paying, collecting or writing it off outside the bills, and
changing its `carried_forward` in contributions.csv. If that file is replaced by a later revision,
make the change again. A spreadsheet program may save it without the cents or quotes, so long as its
sixteen columns keep their headings and their order, and none is added.

## The folder
Start from a copy of [example/](example). The CSV files are UTF-8, and begin with their headings.
Each needs all of the columns below, and may have others. An amount with a comma needs quotes.
Decimals need a point, as in `12.5`, and never a comma.

| File | Columns | What it holds |
|-|-|-|
| policy.json | | The year's decisions. See below. |
| parishes.csv | parish, name, first_year, last_year, merged_into | Every parish, past and present. `parish` is an id such as `st-anne`. The years are the first and last that it owes a return for, and may be blank. |
| accounts.csv | parish, account, category, sign | What each account means. A row with no parish is for all of them, and a parish's own row comes first, but can't undo a `passed_on`. `sign` is blank, or `reversed` if the books show that account as negative. |
| returns/YEAR/PARISH.csv | account, amount | One annual return, in the parish's own words. Amounts may look like `1234.5`, `"$1,234.50"` or `(20.00)`. |
| contributions.csv | parish, year, contribution, relief | Each parish's contribution last year, and the amount of any relief. A column `carried_forward` may give its balance, of either sign, which is zero if that's blank. The column may be absent only if no heading contains `bill`, `carried`, `forward` or `balance`, in any case. Last year's latest comparison.csv will do as it is. |
| relief.csv (optional) | parish, year, percent, reason | Hardship relief, for the year that's assessed. Rows for other years grant nothing, and each such year gets a warning on standard error that names their parishes. |
| estimates.csv (optional) | parish, year, assessable_income, reason | The finance office's figures for missing returns. |

Any other file at the top of the folder is refused if its name ends in `.csv` and contains `relief` or
`estimate`, in any case, as `relief 2027.csv` does. Keep old copies in a subfolder. Hidden files and
Excel's lock files are ignored.

The categories of income are `offertory`, `donations`, `fundraising`, `fees`, `rents`,
`investments`, `bequests`, `grants`, `building_fund`, `school`, `cemetery` and `other`. Any other
account is one of these:
- `passed_on`: a collection for another charity.
- `passed_on from offertory`, or from another category: the payment of such a collection, where the
  parish booked its receipt as income. It's taken back out of that category.
- `not_income`: an expense, a loan, a transfer, a heading or a subtotal.

A collection that's booked as income is still assessed if it's taken out in the wrong place:
- **The year.** It comes out in the year whose return shows it passed on, which may be after the
  averaged years. To take it out in the year that it was received, give that return a line for
  what's still owed at the year's end, mapped `passed_on from` its category. Put the same amount in
  the next return, under an account that's mapped the same way but with the sign `reversed`, so
  that the payment doesn't come out a second time.
- **The category.** A parish's own rule may take a collection out of another category than the rule
  for all parishes does. It has to be the one that holds the receipt, and nothing can check that.

| In policy.json | Meaning |
|-|-|
| `diocese`, `year`, `target` | Who is raising how much, for which year. |
| `average` | The years of returns to average, `from` and `to`. |
| `bands` | Each band's `percent` applies to the income `above` its start, up to the next band's. |
| `caps` (optional) | Any of `percent_of_income` (100 if it's left out), `increase_percent` over last year's contribution plus any relief (no limit if that was zero), and a `maximum` amount. |
| `minimum` (optional) | The amount that step 6 raises a parish to, as in `"minimum": 1000`. It's zero if it's left out. |
| `exemptions` (optional) | For a category, the `first` amount in each return is exempt, and then a `percent` of the rest. |
| `estimate_uplift_percent` (optional) | What an estimate adds for each year since the figure that it's based on. |

## Limits
These can change a bill with no refusal or warning, so check for them.

**In the files**
- A file that's cut short in its last figure is read as it stands, so a balance of `-5000` may be `-50`.
- In a return with spare columns, `420, 000` or `420,000 CR` without quotes is read as 420.00.
- A return's own `year` and `parish` columns are ignored. Every line counts, even if it's pasted twice.
- An account with the wrong sign passes as a refund, if the rest of its category outweighs it. Outside
  offertory and donations it may pass as a loss, with only the note `loss`.
- In policy.json a point always begins the decimals, so `20.000` is 20.00.
- A minimum that's far too large is accepted, and may leave nobody raised. The reports explain it, but
  `publish` prints nothing.
- If `--issued` is given twice, the first is ignored.

**In the rules**
- A parish that paid only the minimum has its increases limited from that, however its income grows.
- An estimate repeats one-off money, such as a bequest or a collection that's booked as income. It
  rests on an earlier return, however old, before a later one. estimates.csv overrides it.
- A collection that's booked as income is assessed if it's passed on after the averaged years.
- A merger dilutes a young parish's income over its partner's years. A merger with a parish that paid
  nothing doesn't lift the increase limit.

## What's proved, and what's tested
These are proved, for every input that the program accepts. The proofs start from the rows that have
been read, and stop at the assessment from which the reports are written.

**Income**
- Each line that's read from a return gets its category from the rule that was read for that parish
  and account. If the rules for all parishes say that an account is passed on, no parish's own rule
  makes it income. If they take it out of a category, it's taken out of one in every parish, though
  not always the same one.
- A return's assessable income is its own income, less what it passed on and what's exempt. So a
  collection that's mapped as passed on adds nothing, whether it has its own account or is booked as
  income and paid on from that category in the same return.
- No return is used, even for an estimate, if its offertory or its donations add up to less than
  zero.
- A loss in any other category counts as zero and reduces no other. It may outweigh the rest of the
  return, so long as some category's receipts are above zero and nothing is passed on from the one
  that made the loss.
- A missing return is marked as an estimate, is above zero, and is exactly what step 2 gives. The
  figures that it cites are the ones on file.

**Parishes**
- Each parish that's open in the year is assessed exactly once, and no other is.
- Every return that's owed for the averaged years counts once, for the parish that it's now part of
  after any number of mergers, and for no other.
- The average is over the years in which the parish or any that merged into it was open. It's 0 if
  there were none.
- A parish gets the relief that was granted to it, and no other's.
- Its increase is measured from what it and those that merged into it contributed last year, plus
  any relief that they had. If that's zero, it has no limit on its increase.

**Contributions**
- The contributions and the declared shortfall add up to the target, to the cent.
- No contribution is more than any of the parish's caps, or than its average income, even after
  redistribution and the minimum.
- Each first share is within a cent of its exact proportion by the bands, and is cut only as far as
  the lowest cap.
- A parish that has relief contributes exactly what its percentage leaves, rounded down, of what it
  would if nobody had relief.
- The first round is shared among all the parishes that the bands charge. The second shares the
  total relief among those of them that have none.
- Each round is shared in proportion to the banded amounts, to within a cent. A parish is brought to
  its cap only if its proportion would take it there.
- There's a shortfall only if every parish that the bands charge is at its cap or has relief.

**The minimum**
- Before relief, a parish is raised or reduced only towards the minimum, and never past it. So paying
  for one parish's minimum never takes another below it, though relief then may.
- If no parish stands below it after the first round, nothing is added or taken off.
- Before relief, every parish reaches the minimum, or its cap if that's lower, so long as the target
  is enough for them all to.
- No parish is reduced until all that the first round couldn't place is made up. Each reduction is in
  proportion to how far the parish stood above the minimum, to within a cent.

**Bills and balances**

What's proved of balances rests on three steps that are only tested: looking up each parish's balance
from last year, passing on its cap and whether it has relief when the bills are settled, and working
out the balance that's carried forward.
- A parish brings forward its own balance and those of all that merged into it. Together, the
  parishes bring forward the sum of last year's balances, to the cent.
- Without `--issued`, the bills and the shortfall add up to the target, and no bill is below zero or
  above any of the parish's caps.
- Settling up moves a balance only towards zero, never past it, and never raises the bill of a parish
  with relief.
- Of the parishes that owe and those that are owed, the side with the smaller total settles all that
  it can. The other side shares that total as step 9 says, to within a cent.
- With `--issued`, each bill is the one that was read for that parish. The contributions, the
  shortfall and the balances brought forward are as they'd be without it. So if the bills are those
  that the same folder gave, no figure changes.

**Only tested**

These are tested, mostly by comparing what's published for random dioceses with
[a plain model](src/model_diocese.tests), and by examples:
- Reading the files: the policy, the cells of each row (such as an amount, a sign or a category),
  that no row, return or file is skipped, and that only the right years' rows are used.
- Turning the rows of accounts.csv into rules, reversing signs, and the policy's defaults.
- That an amount which is split at its comma is refused, and so is a reason that's only digits.
- That a renamed heading of bills or balances is refused, and so is a misnamed list of relief or
  estimates, and that relief for another year gets a warning.
- That a CSV file is read in time proportional to its size, however many columns it has.
- That good input is accepted, and that bad input is refused with the right message.
- Who gets an odd cent.
- That the parishes below the minimum get all that the others can spare, when the target is too
  small to raise them all.
- That the published spreadsheet reads back, as the issued file and as next year's contributions.csv,
  even without its trailing zeros and needless quotes. Renaming any one of its headings changes no
  figure or is refused. The proofs cover one year, so following a balance from one year to the next
  is only tested.
- What the reports print, including who gets the notes `ESTIMATED`, `loss` and `minimum`.
- That `publish` writes all of its files or none.

The sizes of numbers are checked at run time.

Nothing can check that accounts.csv tells the truth, so each statement shows how every amount in the
parish's returns for the averaged years was treated.
