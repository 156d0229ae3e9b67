Westhaven: parish assessments for 2027
======================================

Contributions       100,000.00
Declared shortfall        0.00
Target              100,000.00

Compared with last year
-----------------------

Parish            Average income       2026        2027  Change  Of income  Notes
St Anne (anne)        100,000.00  12,000.00   11,000.00   -8.3%      11.0%  loss
St Bede (bede)        200,000.00  24,000.00   22,000.00   -8.3%      11.0%
St Clare (clare)      300,000.00  36,000.00   33,000.00   -8.3%      11.0%
St David (david)      400,000.00  27,200.00   34,000.00  +25.0%       8.5%  increase limit
Total               1,000,000.00  99,200.00  100,000.00   +0.8%      10.0%

How the target was shared
-------------------------

Parish            First share  Cut by cap  Relief  Redistributed  Contribution
St Anne (anne)      10,000.00        0.00    0.00       1,000.00     11,000.00
St Bede (bede)      20,000.00        0.00    0.00       2,000.00     22,000.00
St Clare (clare)    30,000.00        0.00    0.00       3,000.00     33,000.00
St David (david)    40,000.00    6,000.00    0.00           0.00     34,000.00
Total              100,000.00    6,000.00    0.00       6,000.00    100,000.00
