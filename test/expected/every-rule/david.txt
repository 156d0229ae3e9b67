St David (david): assessment for 2027
=====================================

Bill from Westhaven: 1,000.00

The bill is the amount to pay. "Settling up", below, sets it against the contribution.

This rests partly on ESTIMATED income, because a return is missing.

The 2025 return of david
------------------------

Account       Amount  Treated as
Offertory  15,000.00  offertory

Category   Own income  Exempt  Assessable
offertory   15,000.00    0.00   15,000.00
Total                           15,000.00

Average income, 2024 to 2025
----------------------------

Year     Parish  Assessable  Source
2024     david    15,000.00  ESTIMATED
2025     david    15,000.00  return
Average           15,000.00  2 years

The 2024 return of david is missing. Its assessable income was estimated at 15,000.00
from the 2025 return for david (15,000.00).

Bands
-----

Band              Income in it  Rate  Amount
Above 20,000.00           0.00    8%    0.00
Above 150,000.00          0.00   10%    0.00
Banded amount                           0.00

Caps
----

income cap  1,800.00  12% of the average income

Contribution
------------

First share                            0.00
Redistributed in the first round       0.00
Raised to the minimum              1,000.00
Contribution before relief         1,000.00
Redistributed in the second round      0.00
Contribution                       1,000.00

The minimum contribution is 1,000.00. After the first round, this parish lacks the
difference: 1,000.00 - 0.00 = 1,000.00.

Settling up
-----------

Brought forward            0.00
Plus the contribution  1,000.00
Less the bill          1,000.00
Carried forward            0.00

A balance below zero is owed to the parish.

The parish has no balance to settle. Nothing is carried forward.
