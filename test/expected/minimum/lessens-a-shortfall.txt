Westhaven: parish assessments for 2027
======================================

Contributions        97,000.00
Declared shortfall    3,000.00
Target              100,000.00

The target can't be met: every parish that the bands charge is at its cap or has relief.

Compared with last year
-----------------------

Parish            Average income        2026       2027  Change  Of income  Notes
St Anne (anne)         15,000.00        0.00   1,000.00       -       6.7%  not charged by the bands, minimum
St Bede (bede)        220,000.00   20,000.00  32,000.00  +60.0%      14.5%  maximum
St Clare (clare)      320,000.00   30,000.00  32,000.00   +6.7%      10.0%  maximum
St David (david)      520,000.00   50,000.00  32,000.00  -36.0%       6.2%  maximum
Total               1,075,000.00  100,000.00  97,000.00   -3.0%       9.0%

How the target was shared
-------------------------

Parish            First share  Cut by cap  Relief  Redistributed  Contribution
St Anne (anne)           0.00        0.00    0.00       1,000.00      1,000.00
St Bede (bede)      20,000.00        0.00    0.00      12,000.00     32,000.00
St Clare (clare)    30,000.00        0.00    0.00       2,000.00     32,000.00
St David (david)    50,000.00   18,000.00    0.00           0.00     32,000.00
Total              100,000.00   18,000.00    0.00      15,000.00     97,000.00
