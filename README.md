# Parish Assessment Report

`assess` shares a diocese's budget among its parishes. It reads their annual returns, works out each
one's assessable income, and applies the diocese's bands, caps and hardship relief. Each parish gets
[its calculation](test/expected/st-anne.txt), and the finance council gets
[a comparison](test/expected/comparison.txt).

    stet build -o tmp/assess
    tmp/assess council example              # prints the council's comparison
    tmp/assess parish example st-anne       # prints one parish's calculation
    tmp/assess publish example tmp/reports  # writes them all, and a spreadsheet, to a new folder

It exits with 0 once it has assessed, even with a shortfall. It exits with 1 for mistakes in the
input, which it lists, and with 2 for a wrong command or a file that it can't read or write.

## The calculation
1. Each line of a return is mapped to a common category. Collections passed on and exempt income
   come out, which leaves the year's **assessable income**.
2. A missing return is **estimated**, from the first of these that exists: the finance office's
   figure; the latest earlier year, plus the uplift for each year since; or the next later year. If
   that gives no figure above zero, the program stops and asks for one.
3. Merged parishes are added together, and the years are **averaged**.
4. The bands turn the average into a **banded amount**, and the target is shared in proportion to
   those. That's each parish's **first share**.
5. A share is cut to the parish's lowest **cap**, and any **hardship relief** comes off what's left.
6. What was taken off is **redistributed** by banded amount, as far as the others' caps allow. What
   nobody can take is the **declared shortfall**.

## The folder
Start from a copy of [example/](example). The CSV files are UTF-8, and begin with their headings.
Each needs all of the columns below, and may have others.

| File | Columns | What it holds |
|-|-|-|
| policy.json | | The year's decisions. See below. |
| parishes.csv | parish, name, first_year, last_year, merged_into | Every parish, past and present. `parish` is an id such as `st-anne`. The years are the first and last that it owes a return for, and may be blank. |
| accounts.csv | parish, account, category, sign | What each account means. A row with no parish is for all of them, and a parish's own row comes first. `sign` is blank, or `reversed` if the books show that account as negative. |
| returns/YEAR/PARISH.csv | account, amount | One annual return, in the parish's own words. Amounts may look like `1234.5`, `"$1,234.50"` or `(20.00)`. |
| contributions.csv | parish, year, contribution, relief | What each parish was asked for last year, and the amount of any relief. Last year's published comparison.csv will do as it is. |
| relief.csv (optional) | parish, year, percent, reason | Hardship relief, for the year that's assessed. |
| estimates.csv (optional) | parish, year, assessable_income, reason | The finance office's figures for missing returns. |

The categories of income are `offertory`, `donations`, `fundraising`, `fees`, `rents`,
`investments`, `bequests`, `grants`, `building_fund`, `school`, `cemetery` and `other`. Any other
account is one of these:
- `passed_on`: a collection for another charity.
- `passed_on from offertory`, or from another category: the payment of such a collection, where the
  parish booked its receipt as income. It's taken back out of that category.
- `not_income`: an expense, a loan, a transfer, a heading or a subtotal.

| In policy.json | Meaning |
|-|-|
| `diocese`, `year`, `target` | Who is raising how much, for which year. |
| `average` | The years of returns to average, `from` and `to`. |
| `bands` | Each band's `percent` applies to the income `above` its start, up to the next band's. |
| `caps` (optional) | Any of `percent_of_income` (100 if it's left out), `increase_percent` over last year's contribution before relief, and a `maximum` amount. |
| `exemptions` (optional) | For a category, the `first` amount in each return is exempt, and then a `percent` of the rest. |
| `estimate_uplift_percent` (optional) | What an estimate adds for each year since the figure that it's based on. |

## What's proved, and what's tested
These are proved of the calculation, for every input that it accepts:
- The contributions and the declared shortfall add up to the target, to the cent.
- No parish pays more than any of its caps, or than its average income, even after redistribution.
- There's a shortfall only if every parish that the bands charge is at a cap or has relief.
- Redistribution takes back no relief.
- Each first share is within a cent of its exact proportion, and the parishes that stay below their
  caps and have no relief take what's redistributed at one rate, to within a cent each.
- A collection that's mapped as passed on adds nothing to a return's assessable income.
- Every return that's owed for the averaged years is counted, either as it was filed or as an
  estimate that's marked as one and is above zero.

These are only tested: reading the files and mapping accounts; following mergers, and telling which
years a parish owes a return for; the size of an estimate; counting the years of an average; adding
up last year's contributions; handing each step's results, and any relief, to the right parish; what
the reports print; and that `publish` writes all of its files or none. The sizes of numbers are
checked at run time.

Nothing can check that accounts.csv tells the truth, so each statement shows how every line of the
parish's returns was treated.
