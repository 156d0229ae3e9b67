St Anne (anne): assessment for 2027
===================================

Bill from Westhaven: 17,800.00

The bill is the amount to pay. "Settling up", below, sets it against the contribution.

The 2024 return of anne
-----------------------

Account             Amount  Treated as
Plate           204,000.00  offertory
Paid on           4,000.00  passed on, so taken out of offertory
Mission Sunday    2,500.00  passed on, so not income
Bequests         50,000.00  bequests

Category   Own income     Exempt  Assessable
offertory  200,000.00       0.00  200,000.00
bequests    50,000.00  30,000.00   20,000.00
Total                             220,000.00

The 2025 return of anne
-----------------------

Account         Amount  Treated as
plate       210,000.00  offertory
Roof grant   30,000.00  grants
Hall         -1,200.50  rents
Total       238,799.50  not income

Category   Own income     Exempt  Assessable
offertory  210,000.00       0.00  210,000.00
rents       -1,200.50     a loss        0.00
grants      30,000.00  30,000.00        0.00
Total                             210,000.00

Average income, 2024 to 2025
----------------------------

Year     Parish  Assessable  Source
2024     anne    220,000.00  return
2025     anne    210,000.00  return
Average          215,000.00  2 years

Bands
-----

Band              Income in it  Rate     Amount
Above 20,000.00     130,000.00    8%  10,400.00
Above 150,000.00     65,000.00   10%   6,500.00
Banded amount                         16,900.00

Caps
----

income cap      25,800.00  12% of the average income
increase limit  18,700.00  10% more than last year's 17,000.00, before any relief

Contribution
------------

First share                        19,168.24
Cut by the increase limit            -468.24
Redistributed in the first round        0.00
Reduced by others' minimums          -310.53
Contribution before relief         18,389.47
Redistributed in the second round     310.53
Contribution                       18,700.00

The first share is the target, shared by banded amount among all the parishes: 60,000.00
x 16,900.00 / 52,900.00.

In the first round, caps across the diocese left 468.24 to redistribute. This parish is
at its increase limit, and can take no more.

The minimum contribution is 1,000.00, and 1,000.00 was added to the parishes below it.
After the first round, this parish stood above the minimum by 18,700.00 - 1,000.00 =
17,700.00. The parishes above it share a reduction of 1,000.00, by how far above it each
stood: 1,000.00 x 17,700.00 / 57,000.00.

In the second round, relief across the diocese left 3,357.50 to redistribute. It goes to
the parishes without relief. This parish takes only what brings it to its increase
limit: 18,700.00 - 18,389.47.

Settling up
-----------

Brought forward          -900.00
Plus the contribution  18,700.00
Less the bill          17,800.00
Carried forward             0.00

A balance below zero is owed to the parish.

The parish is owed 900.00. So 900.00 is taken off its bill. Nothing is carried forward.
