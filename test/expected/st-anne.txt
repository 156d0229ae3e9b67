St Anne (st-anne): assessment for 2027
======================================

Contribution to Diocese of Westhaven: 26,400.00

This rests partly on ESTIMATED income, because a return is missing.

The 2023 return of st-anne
--------------------------

Account                Amount  Treated as
Sunday collection  268,000.00  offertory
Hall hire           14,200.00  rents
Peter's Pence        3,100.00  passed on, so not income
Total              285,300.00  not income

Category   Own income  Exempt  Assessable
offertory  268,000.00    0.00  268,000.00
rents       14,200.00    0.00   14,200.00
Total                          282,200.00

The 2024 return of st-anne
--------------------------

Account                Amount  Treated as
Sunday collection  281,500.00  offertory
Bequests            90,000.00  bequests
Peter's Pence        3,350.00  passed on, so not income
Total              374,850.00  not income

Category   Own income     Exempt  Assessable
offertory  281,500.00       0.00  281,500.00
bequests    90,000.00  50,000.00   40,000.00
Total                             321,500.00

Average income, 2023 to 2025
----------------------------

Year     Parish   Assessable  Source
2023     st-anne  282,200.00  return
2024     st-anne  321,500.00  return
2025     st-anne  337,575.00  ESTIMATED
Average           313,758.33  3 years

The 2025 return of st-anne is missing. Its assessable income was estimated at 337,575.00
from the 2024 return for st-anne (321,500.00), plus 5% for each year since.

Bands
-----

Band              Income in it  Rate     Amount
Above 20,000.00     130,000.00    8%  10,400.00
Above 150,000.00    163,758.33   11%  18,013.41
Above 500,000.00          0.00   13%       0.00
Banded amount                         28,413.41

Caps
----

income cap       37,650.99  12% of the average income
increase limit   26,400.00  10% more than last year's 24,000.00, before any relief
maximum         120,000.00  for any parish

Contribution
------------

First share                        28,518.74
Cut by the increase limit          -2,118.74
Redistributed in the first round        0.00
Contribution before relief         26,400.00
Redistributed in the second round       0.00
Contribution                       26,400.00

The first share is the target, shared by banded amount among all the parishes:
190,000.00 x 28,413.41 / 189,298.27.

In the first round, caps across the diocese left 2,118.74 to redistribute. This parish
is at its increase limit, and can take no more.

In the second round, relief across the diocese left 6,109.40 to redistribute. It goes to
the parishes without relief. This parish is at its increase limit, and can take no more.
