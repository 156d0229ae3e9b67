# Parish Assessment Report

`assess` is a command for a diocese's finance office. It reads the parishes' annual returns, works
out each one's assessable income, and shares the diocese's budget among them under its bands, caps
and hardship relief. The finance council gets a comparison, and each parish gets a statement that
shows its calculation.

## Try it
Build the program, and run it on the diocese in [example/](example):

    stet build -o tmp/assess
    tmp/assess council example

It prints [the council's comparison](test/expected/comparison.txt), which begins like this:

    Diocese of Westhaven: parish assessments for 2027
    =================================================

    Contributions       190,000.00
    Declared shortfall        0.00
    Target              190,000.00

    Compared with last year
    -----------------------

    Parish                     Average income        2026        2027  Change  Of income  Notes
    Cathedral (cathedral)          890,060.53   99,000.00  105,460.85   +6.5%      11.8%  loss
    Holy Family (holy-family)      423,100.00   44,500.00   42,817.32   -3.8%      10.1%
    San José (san-jose)            192,000.00   15,800.00    9,164.08  -42.0%       4.8%  relief
    St Anne (st-anne)              313,758.33   24,000.00   26,400.00  +10.0%       8.4%  increase limit, ESTIMATED
    St Luke (st-luke)               92,700.00    5,400.00    6,157.75  +14.0%       6.6%  relief last year, ESTIMATED
    Total                        1,911,618.86  188,700.00  190,000.00   +0.7%       9.9%

The first of these commands prints [one parish's statement](test/expected/st-anne.txt). The second
writes all of the reports to a new folder, with the spreadsheet comparison.csv.

    tmp/assess parish example st-anne
    tmp/assess publish example tmp/reports

The program exits with 0 once it has assessed, even with a shortfall. It exits with 1 for mistakes in
the input, which it lists, and with 2 for a wrong command or a file that it can't read or write.

## The folder
Start from a copy of example/. The CSV files are UTF-8, and begin with their headings. Each needs all
of the columns below, and may have others. Amounts may look like `1234.5`, `"$1,234.50"` or
`(20.00)`. One with a comma needs quotes, and decimals always need a point.

| File | Columns | What it holds |
|-|-|-|
| policy.json | | The year's decisions. See below. |
| parishes.csv | parish, name, first_year, last_year, merged_into | Every parish, past and present. `parish` is an id such as `st-anne`. The years are the first and last that it owes a return for, and may be blank. |
| accounts.csv | parish, account, category, sign | What each account means. A row with no parish is for all of them, and a parish's own row comes first, but can't undo a `passed_on`. `sign` is blank, or `reversed` if the books show that account as negative. |
| returns/YEAR/PARISH.csv | account, amount | One annual return, in the parish's own words. |
| contributions.csv | parish, year, contribution, relief | Each parish's contribution last year, and the amount of any relief. A column `carried_forward` may give its balance, which is above zero if the parish owes it. Last year's latest comparison.csv will do as it is. |
| relief.csv (optional) | parish, year, percent, reason | Hardship relief. Rows for other years grant nothing, and get a warning. |
| estimates.csv (optional) | parish, year, assessable_income, reason | The finance office's figures for missing returns. |

Keep old copies of the last two in a subfolder, since a name such as `relief 2027.csv` is refused.

| In policy.json | Meaning |
|-|-|
| `diocese`, `year`, `target` | Who is raising how much, for which year. |
| `average` | The years of returns to average, `from` and `to`. |
| `bands` | Each band's `percent` applies to the income `above` its start, up to the next band's. |
| `caps` (optional) | Any of `percent_of_income` (100 if it's left out), `increase_percent` over last year's contribution plus any relief (no limit if that was zero), and a `maximum` amount. |
| `minimum` (optional) | The amount that a smaller contribution is raised to. |
| `exemptions` (optional) | For a category, the `first` amount in each return is exempt, and then a `percent` of the rest. |
| `estimate_uplift_percent` (optional) | What an estimate adds for each year since the figure that it's based on. |

The categories of income are `offertory`, `donations`, `fundraising`, `fees`, `rents`,
`investments`, `bequests`, `grants`, `building_fund`, `school`, `cemetery` and `other`. Any other
account is one of these:
- `not_income` is an expense, a loan, a transfer, a heading or a subtotal.
- `passed_on` is a collection for another charity.
- `passed_on from offertory`, or from another category, is the payment of such a collection whose
  receipt was booked as income. It comes out of that category, in the year that shows the payment.

To take a collection out in the year that it was received, give that return a `passed_on from` line
for what's still owed. Put the same amount in the next return, under an account that's mapped the
same way but `reversed`, so that the payment doesn't come out twice.

## The calculation
1. A return's **assessable income** is its income, less collections passed on and exemptions. A
   category's **loss** counts as zero, but offertory or donations below zero are refused.
2. A missing return is **estimated** from the office's figure, or else the latest earlier year plus
   the uplift, or else the next later year. If that gives nothing above zero, the program stops.
3. Merged parishes are added together, and the years are **averaged**.
4. The bands turn each average into a **banded amount**. The target is shared in proportion to those,
   which gives each parish its **first share**.
5. A share is cut to the parish's lowest **cap**. A **first round** redistributes what was cut off, by
   banded amount, as far as the others' caps allow.
6. A parish below the **minimum** is raised to it, or to its cap if that's lower. This first makes up
   what the first round couldn't place. The rest comes off the parishes above the minimum, by how far
   above it each one is. If that isn't enough, those below share what there is, by what each lacks.
7. A parish with **hardship relief** contributes what its percentage leaves, rounded down. A **second
   round** redistributes the relief among the parishes that have none. That gives each parish's
   **contribution**, and whatever is still unplaced is the **declared shortfall**.
8. A parish's **bill** is its contribution after **settling up** any **balance** from last year. One
   that owes can pay as far as its cap allows, unless it has relief. One that's owed can take up to
   its contribution. The side with the smaller total settles all that it can, and the other shares
   that total by what each could have settled. What's left is **carried forward**.

**The increase limit can hold a parish below a poorer one that paid nothing last year.** With a
minimum of 1,000 and a limit of 10%, one that contributed 400 now contributes 440, while one that
contributed nothing has no limit, and contributes 1,000.

## After a late return
One late return or appeal can change most of the contributions. The bills that have gone out stand,
and the differences are settled the next year. Here the diocese's folder is `diocese`.

1. **Publish** the year, send out the statements, and keep the reports.

       tmp/assess publish diocese 2027

2. **When a late return arrives,** put it in returns/ as usual. For an appeal, correct the return or
   add the relief.
3. **Revise** the year, naming the spreadsheet that was published. Every command takes `--issued`,
   and without it you'd get new bills.

       tmp/assess publish diocese 2027-revised --issued 2027/comparison.csv

   The contributions and the shortfall are worked out again. Each bill stays as it was, even against
   a lower cap or new relief, and the difference is carried forward. You can revise again, naming
   either spreadsheet.
4. **Start the next year** in a copy of the folder, with the new year's policy.json and returns. The
   latest spreadsheet replaces contributions.csv, and the new bills settle up.

       cp 2027-revised/comparison.csv diocese-2028/contributions.csv
       tmp/assess publish diocese-2028 2028

If 2027 is revised again after 2028's bills have gone out, copy its new spreadsheet as in step 4, and
revise 2028 as in step 3.

The issued file needs the columns `parish`, `year` and `billed`, and one row of that year for each
parish that's assessed. If it's from before there were balances, its `contribution` is the bill.

Balances needn't add up to zero, as when a revision changes the shortfall. **An unmatched balance is
carried until the office clears it,** by paying, collecting or writing it off outside the bills, and
changing its `carried_forward` in contributions.csv. If that file is replaced by a later revision,
make the change again. A spreadsheet program may save it without the cents or quotes, so long as its
sixteen columns keep their headings and their order, and none is added.

## Limits
These can change a bill with no refusal or warning, so check for them.

**In the files**
- A file that's cut short in its last figure is read as it stands, so a balance of `-5000` may be `-50`.
- In a return with spare columns, `420, 000` or `420,000 CR` without quotes is read as 420.00.
- A return's own `year` and `parish` columns are ignored. Every line counts, even if it's pasted twice.
- An account with the wrong sign passes as a refund, if the rest of its category outweighs it. Outside
  offertory and donations it may pass as a loss, with only the note `loss`.
- Nothing can check that accounts.csv tells the truth, such as which category holds a collection. So
  each statement shows how every amount in the averaged years' returns was treated.
- In policy.json a point always begins the decimals, so `20.000` is 20.00.
- A minimum that's far too large is accepted, and may leave nobody raised. The reports explain it, but
  `publish` prints nothing.
- If `--issued` is given twice, the first is ignored.

**In the rules**
- A parish that paid only the minimum has its increases limited from that, however its income grows.
- An estimate repeats one-off money, such as a bequest or a collection that's booked as income. It
  rests on an earlier return, however old, before a later one. estimates.csv overrides it.
- A collection that's booked as income is assessed if it's passed on after the averaged years.
- A merger dilutes a young parish's income over its partner's years. A merger with a parish that paid
  nothing doesn't lift the increase limit.

## What's proved, and what's tested
`stet prove` proves these for every input that the program accepts. The proofs start from the rows
that have been read, cover one year, and stop before the reports are written.

- The contributions and the declared shortfall add up to the target, to the cent.
- No contribution is more than any of the parish's caps, or than its average income.
- A collection that's mapped as passed on adds nothing to income, whether it has its own account or
  is booked as income and paid on from that category in the same return.
- A missing return is marked as an estimate, is above zero, and is exactly what step 2 gives.
- No return is used if its offertory or donations are below zero. Any other loss counts as zero.
- Each open parish is assessed once. Each return that's owed for the averaged years counts once, for
  the parish that it's now part of, after any number of mergers.
- First shares and both rounds follow the banded amounts, to within a cent, as far as the caps allow.
  There's a shortfall only if every parish that the bands charge is at its cap or has relief.
- A parish with relief contributes exactly what its percentage leaves, rounded down, of what it would
  if nobody had relief.
- Before relief, a parish is raised or reduced only towards the minimum, and never past it. Each
  reaches the minimum, or its cap if that's lower, so long as the target is enough for them all to.
- Without `--issued`, the bills and the shortfall add up to the target, and no bill is below zero or
  above a cap. Settling up moves a balance only towards zero, and never raises the bill of a parish
  with relief. No balance is lost in a merger.
- With `--issued`, each bill is the one that was read, and the contributions and the shortfall are as
  they'd be without it.

What's proved of balances rests on three steps that are only tested: looking up last year's balance,
passing on a parish's cap and relief when the bills are settled, and working out what's carried
forward.

These are only tested, by examples and by comparing random dioceses with
[a plain model](src/model_diocese.tests). `stet test --scripts` runs the tests.
- Every file and row is read correctly, with its signs and the policy's defaults, in time
  proportional to its size. Bad input, such as a split amount or a renamed heading, is refused.
- Odd cents go to the right parishes, and a target that's too small for the minimum is shared as
  step 6 says.
- The published spreadsheet reads back, and balances carry over from one year to the next.
- The reports print the right figures and notes, and `publish` writes all of its files or none.

The sizes of numbers are checked at run time. [NOTES.md](NOTES.md) has the finer rules.
