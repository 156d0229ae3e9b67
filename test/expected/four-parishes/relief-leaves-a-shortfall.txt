Westhaven: parish assessments for 2027
======================================

Contributions        91,600.00
Declared shortfall    8,400.00
Target              100,000.00

The target can't be met: every parish that the bands charge is at its cap or has relief.

Compared with last year
-----------------------

Parish            Average income       2026       2027  Change  Of income  Notes
St Anne (anne)        100,000.00  12,000.00   6,600.00  -45.0%       6.6%  relief
St Bede (bede)        200,000.00  18,400.00  23,000.00  +25.0%      11.5%  increase limit
St Clare (clare)      300,000.00  36,000.00  45,000.00  +25.0%      15.0%  increase limit
St David (david)      400,000.00  27,200.00  17,000.00  -37.5%       4.3%  relief
Total               1,000,000.00  93,600.00  91,600.00   -2.1%       9.2%

How the target was shared
-------------------------

Parish            First share  Cut by cap     Relief  Redistributed  Contribution
St Anne (anne)      10,000.00        0.00   4,400.00       1,000.00      6,600.00
St Bede (bede)      20,000.00        0.00       0.00       3,000.00     23,000.00
St Clare (clare)    30,000.00        0.00       0.00      15,000.00     45,000.00
St David (david)    40,000.00    6,000.00  17,000.00           0.00     17,000.00
Total              100,000.00    6,000.00  21,400.00      19,000.00     91,600.00

Hardship relief
---------------

St Anne (anne), 40%: Flood

St David (david), 50%: Flood
