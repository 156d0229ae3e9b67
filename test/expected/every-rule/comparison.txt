Westhaven: parish assessments for 2027
======================================

Contributions       60,000.00
Declared shortfall       0.00
Target              60,000.00

Compared with last year
-----------------------

Parish              Average income       2026       2027  Change  Of income  Notes
St Anne (anne)          215,000.00  17,000.00  18,700.00  +10.0%       8.7%  increase limit, loss
St Bede (bede)          287,000.00  30,000.00  30,227.51   +0.8%      10.5%  ESTIMATED
St David (david)         15,000.00       0.00   1,000.00       -       6.7%  not charged by the bands, minimum, ESTIMATED
St Edmund (edmund)      165,000.00  13,000.00  10,072.49  -22.5%       6.1%  relief, relief last year, ESTIMATED
Total                   682,000.00  60,000.00  60,000.00    0.0%       8.8%

How the target was shared
-------------------------

Parish              First share  Cut by cap    Relief  Redistributed  Contribution
St Anne (anne)        19,168.24      468.24      0.00           0.00     18,700.00
St Bede (bede)        27,334.59        0.00      0.00       2,892.92     30,227.51
St David (david)           0.00        0.00      0.00       1,000.00      1,000.00
St Edmund (edmund)    13,497.17        0.00  3,357.50         -67.18     10,072.49
Total                 60,000.00      468.24  3,357.50       3,825.74     60,000.00

Settling up
-----------

Parish              Brought forward  Contribution     Billed  Carried forward
St Anne (anne)              -900.00     18,700.00  17,800.00             0.00
St Bede (bede)             1,500.00     30,227.51  31,127.51           600.00
St David (david)               0.00      1,000.00   1,000.00             0.00
St Edmund (edmund)             0.00     10,072.49  10,072.49             0.00
Total                        600.00     60,000.00  60,000.00           600.00

A balance below zero is owed to the parish.

Estimated returns
-----------------

The 2025 return of bede is missing. Its assessable income was estimated at 294,000.00
from the 2024 return for bede (180,000.00) and the 2024 return for clare (100,000.00),
plus 5% for each year since.

The 2024 return of david is missing. Its assessable income was estimated at 15,000.00
from the 2025 return for david (15,000.00).

The 2024 return of edmund is missing. Its assessable income was estimated at 160,000.00
by the finance office (Bank statements).

Hardship relief
---------------

St Edmund (edmund), 25%: Flood

Mergers
-------

St Bede (bede) carries the history of St Clare (clare) up to 2024.
