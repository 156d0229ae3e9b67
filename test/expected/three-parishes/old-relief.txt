Westhaven: parish assessments for 2027
======================================

Contributions       100,000.00
Declared shortfall        0.00
Target              100,000.00

Compared with last year
-----------------------

Parish            Average income        2026        2027  Change  Of income  Notes
St Anne (anne)         15,000.00        0.00        0.00       -       0.0%  not charged by the bands
St Bede (bede)        420,000.00   40,000.00   46,000.00  +15.0%      11.0%
St Clare (clare)      620,000.00   60,000.00   54,000.00  -10.0%       8.7%  relief
Total               1,055,000.00  100,000.00  100,000.00    0.0%       9.5%

How the target was shared
-------------------------

Parish            First share  Cut by cap    Relief  Redistributed  Contribution
St Anne (anne)           0.00        0.00      0.00           0.00          0.00
St Bede (bede)      40,000.00        0.00      0.00       6,000.00     46,000.00
St Clare (clare)    60,000.00        0.00  6,000.00           0.00     54,000.00
Total              100,000.00        0.00  6,000.00       6,000.00    100,000.00

Hardship relief
---------------

St Clare (clare), 10%: Hardship
