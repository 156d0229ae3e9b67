St Bede (bede): assessment for 2027
===================================

Bill from Westhaven: 31,127.51

The bill is the amount to pay. "Settling up", below, sets it against the contribution.

This rests partly on ESTIMATED income, because a return is missing.

St Bede (bede) carries the history of St Clare (clare) up to 2024.

The 2024 return of bede
-----------------------

Account        Amount  Treated as
Offertory  180,000.00  offertory

Category   Own income  Exempt  Assessable
offertory  180,000.00    0.00  180,000.00
Total                          180,000.00

The 2024 return of clare
------------------------

Account        Amount  Treated as
Offertory  100,000.00  offertory

Category   Own income  Exempt  Assessable
offertory  100,000.00    0.00  100,000.00
Total                          100,000.00

Average income, 2024 to 2025
----------------------------

Year     Parish  Assessable  Source
2024     bede    180,000.00  return
2024     clare   100,000.00  return
2025     bede    294,000.00  ESTIMATED
Average          287,000.00  2 years

The 2025 return of bede is missing. Its assessable income was estimated at 294,000.00
from the 2024 return for bede (180,000.00) and the 2024 return for clare (100,000.00),
plus 5% for each year since.

Bands
-----

Band              Income in it  Rate     Amount
Above 20,000.00     130,000.00    8%  10,400.00
Above 150,000.00    137,000.00   10%  13,700.00
Banded amount                         24,100.00

Caps
----

income cap      34,440.00  12% of the average income
increase limit  33,000.00  10% more than last year's 30,000.00, before any relief

Contribution
------------

First share                        27,334.59
Redistributed in the first round      313.46
Reduced by others' minimums          -467.51
Contribution before relief         27,180.54
Redistributed in the second round   3,046.97
Contribution                       30,227.51

The first share is the target, shared by banded amount among all the parishes: 60,000.00
x 24,100.00 / 52,900.00.

In the first round, caps across the diocese left 468.24 to redistribute. Parishes that
stayed within their caps shared 468.24 of it by banded amount: 468.24 x 24,100.00 /
36,000.00.

The minimum contribution is 1,000.00, and 1,000.00 was added to the parishes below it.
After the first round, this parish stood above the minimum by 27,648.05 - 1,000.00 =
26,648.05. The parishes above it share a reduction of 1,000.00, by how far above it each
stood: 1,000.00 x 26,648.05 / 57,000.00.

In the second round, relief across the diocese left 3,357.50 to redistribute. It goes to
the parishes without relief. Parishes that stayed within their caps shared 3,046.97 of
it by banded amount: 3,046.97 x 24,100.00 / 24,100.00.

Settling up
-----------

Brought forward         1,500.00
Plus the contribution  30,227.51
Less the bill          31,127.51
Carried forward           600.00

A balance below zero is owed to the parish.

The parish owes 1,500.00. Parishes that owe pay only what others can take, which is
900.00, shared by what each could pay: 900.00 x 1,500.00 / 1,500.00. So 900.00 is added
to its bill. The 600.00 that the parish owes is carried forward to 2028.
