St Edmund (edmund): revised assessment for 2027
===============================================

Bill from Westhaven: 12,000.00

The bill is the amount to pay. "Settling up", below, sets it against the contribution.

This isn't a new bill. The one that was issued stands.

This rests partly on ESTIMATED income, because a return is missing.

The 2025 return of edmund
-------------------------

Account        Amount  Treated as
Offertory  170,000.00  offertory

Category   Own income  Exempt  Assessable
offertory  170,000.00    0.00  170,000.00
Total                          170,000.00

Average income, 2024 to 2025
----------------------------

Year     Parish  Assessable  Source
2024     edmund  160,000.00  ESTIMATED
2025     edmund  170,000.00  return
Average          165,000.00  2 years

The 2024 return of edmund is missing. Its assessable income was estimated at 160,000.00
by the finance office (Bank statements).

Bands
-----

Band              Income in it  Rate     Amount
Above 20,000.00     130,000.00    8%  10,400.00
Above 150,000.00     15,000.00   10%   1,500.00
Banded amount                         11,900.00

Caps
----

income cap      19,800.00  12% of the average income
increase limit  15,400.00  10% more than last year's 14,000.00, before any relief

Contribution
------------

First share                        13,497.17
Redistributed in the first round      154.78
Reduced by others' minimums          -221.96
Contribution before relief         13,429.99
Hardship relief of 25%             -3,357.50  Flood
Redistributed in the second round       0.00
Contribution                       10,072.49

The first share is the target, shared by banded amount among all the parishes: 60,000.00
x 11,900.00 / 52,900.00.

In the first round, caps across the diocese left 468.24 to redistribute. Parishes that
stayed within their caps shared 468.24 of it by banded amount: 468.24 x 11,900.00 /
36,000.00.

The minimum contribution is 1,000.00, and 1,000.00 was added to the parishes below it.
After the first round, this parish stood above the minimum by 13,651.95 - 1,000.00 =
12,651.95. The parishes above it share a reduction of 1,000.00, by how far above it each
stood: 1,000.00 x 12,651.95 / 57,000.00.

Relief of 25% leaves 75% of the contribution before relief, rounded down: 13,429.99 x
75%.

In the second round, relief across the diocese left 3,357.50 to redistribute. A parish
that has relief takes none of it.

Settling up
-----------

Brought forward             0.00
Plus the contribution  10,072.49
Less the bill          12,000.00
Carried forward        -1,927.51

A balance below zero is owed to the parish.

The bill stands as it was issued, so any difference waits for the next one. The 1,927.51
that the parish is owed is carried forward to 2028.
