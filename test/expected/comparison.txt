Diocese of Westhaven: parish assessments for 2027
=================================================

Contributions       190,000.00
Declared shortfall        0.00
Target              190,000.00

Compared with last year
-----------------------

Parish                     Average income        2026        2027  Change  Of income  Notes
Cathedral (cathedral)          890,060.53   99,000.00  105,460.85   +6.5%      11.8%  loss
Holy Family (holy-family)      423,100.00   44,500.00   42,817.32   -3.8%      10.1%
San José (san-jose)            192,000.00   15,800.00    9,164.08  -42.0%       4.8%  relief
St Anne (st-anne)              313,758.33   24,000.00   26,400.00  +10.0%       8.4%  increase limit, ESTIMATED
St Luke (st-luke)               92,700.00    5,400.00    6,157.75  +14.0%       6.6%  relief last year, ESTIMATED
Total                        1,911,618.86  188,700.00  190,000.00   +0.7%       9.9%

How the target was shared
-------------------------

Parish                     First share  Cut by cap    Relief  Redistributed  Contribution
Cathedral (cathedral)        99,977.11        0.00      0.00       5,483.74    105,460.85
Holy Family (holy-family)    40,590.91        0.00      0.00       2,226.41     42,817.32
San José (san-jose)          15,075.68        0.00  6,109.40         197.80      9,164.08
St Anne (st-anne)            28,518.74    2,118.74      0.00           0.00     26,400.00
St Luke (st-luke)             5,837.56        0.00      0.00         320.19      6,157.75
Total                       190,000.00    2,118.74  6,109.40       8,228.14    190,000.00

Estimated returns
-----------------

The 2025 return of st-anne is missing. Its assessable income was estimated at 337,575.00
from the 2024 return for st-anne (321,500.00), plus 5% for each year since.

The 2024 return of st-luke is missing. Its assessable income was estimated at 88,000.00
by the finance office (From bank statements).

Hardship relief
---------------

San José (san-jose), 40%: Flood damage to the church

Mergers
-------

Holy Family (holy-family) carries the history of St Bede (st-bede) up to 2024 and St
Clare (st-clare) up to 2024.
