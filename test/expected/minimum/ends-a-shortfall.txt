Westhaven: parish assessments for 2027
======================================

Contributions       100,000.00
Declared shortfall        0.00
Target              100,000.00

Compared with last year
-----------------------

Parish            Average income        2026        2027  Change  Of income  Notes
St Anne (anne)         15,000.00        0.00    1,000.00       -       6.7%  not charged by the bands, minimum
St Bede (bede)        220,000.00   20,000.00   33,000.00  +65.0%      15.0%
St Clare (clare)      320,000.00   30,000.00   33,000.00  +10.0%      10.3%
St David (david)      520,000.00   50,000.00   33,000.00  -34.0%       6.3%
Total               1,075,000.00  100,000.00  100,000.00    0.0%       9.3%

How the target was shared
-------------------------

Parish            First share  Cut by cap  Relief  Redistributed  Contribution
St Anne (anne)           0.00        0.00    0.00       1,000.00      1,000.00
St Bede (bede)      20,000.00        0.00    0.00      13,000.00     33,000.00
St Clare (clare)    30,000.00        0.00    0.00       3,000.00     33,000.00
St David (david)    50,000.00   16,800.00    0.00        -200.00     33,000.00
Total              100,000.00   16,800.00    0.00      16,800.00    100,000.00
