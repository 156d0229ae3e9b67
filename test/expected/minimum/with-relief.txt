Westhaven: parish assessments for 2027
======================================

Contributions       100,000.00
Declared shortfall        0.00
Target              100,000.00

Compared with last year
-----------------------

Parish            Average income        2026        2027  Change  Of income  Notes
St Anne (anne)         15,000.00        0.00      500.00       -       3.3%  not charged by the bands, minimum, relief
St Bede (bede)        220,000.00   20,000.00   17,823.70  -10.9%       8.1%  relief
St Clare (clare)      320,000.00   30,000.00   30,631.19   +2.1%       9.6%
St David (david)      520,000.00   50,000.00   51,045.11   +2.1%       9.8%
Total               1,075,000.00  100,000.00  100,000.00    0.0%       9.3%

How the target was shared
-------------------------

Parish            First share  Cut by cap    Relief  Redistributed  Contribution
St Anne (anne)           0.00        0.00    500.00       1,000.00        500.00
St Bede (bede)      20,000.00        0.00  1,980.42        -195.88     17,823.70
St Clare (clare)    30,000.00        0.00      0.00         631.19     30,631.19
St David (david)    50,000.00        0.00      0.00       1,045.11     51,045.11
Total              100,000.00        0.00  2,480.42       2,480.42    100,000.00

Hardship relief
---------------

St Anne (anne), 50%: Hardship

St Bede (bede), 10%: Hardship
