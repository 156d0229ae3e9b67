Westhaven: parish assessments for 2028
======================================

Contributions       100,000.00
Declared shortfall        0.00
Target              100,000.00

Compared with last year
-----------------------

Parish            Average income        2027        2028  Change  Of income  Notes
St Anne (anne)         20,000.00    9,000.00    1,000.00  -88.9%       5.0%  relief
St Bede (bede)        280,000.00   23,000.00   28,285.72  +23.0%      10.1%
St Clare (clare)      300,000.00   30,000.00   30,306.12   +1.0%      10.1%
St David (david)      400,000.00   38,000.00   40,408.16   +6.3%      10.1%
Total               1,000,000.00  100,000.00  100,000.00    0.0%      10.0%

How the target was shared
-------------------------

Parish            First share  Cut by cap    Relief  Redistributed  Contribution
St Anne (anne)       2,000.00        0.00  1,000.00           0.00      1,000.00
St Bede (bede)      28,000.00        0.00      0.00         285.72     28,285.72
St Clare (clare)    30,000.00        0.00      0.00         306.12     30,306.12
St David (david)    40,000.00        0.00      0.00         408.16     40,408.16
Total              100,000.00        0.00  1,000.00       1,000.00    100,000.00

Settling up
-----------

Parish            Brought forward  Contribution      Billed  Carried forward
St Anne (anne)          -3,000.00      1,000.00        0.00        -2,000.00
St Bede (bede)           2,000.00     28,285.72   28,522.08         1,763.64
St Clare (clare)             0.00     30,306.12   30,306.12             0.00
St David (david)         1,500.00     40,408.16   41,171.80           736.36
Total                      500.00    100,000.00  100,000.00           500.00

A balance below zero is owed to the parish.

Hardship relief
---------------

St Anne (anne), 50%: Hardship

Mergers
-------

St David (david) carries the history of St Edmund (edmund) up to 2027.
