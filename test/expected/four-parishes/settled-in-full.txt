Westhaven: parish assessments for 2028
======================================

Contributions       100,000.00
Declared shortfall        0.00
Target              100,000.00

Compared with last year
-----------------------

Parish            Average income        2027        2028  Change  Of income  Notes
St Anne (anne)        120,000.00   11,764.71   12,000.00   +2.0%      10.0%
St Bede (bede)        200,000.00   19,607.84   20,000.00   +2.0%      10.0%
St Clare (clare)      280,000.00   29,411.76   28,000.00   -4.8%      10.0%
St David (david)      400,000.00   39,215.69   40,000.00   +2.0%      10.0%
Total               1,000,000.00  100,000.00  100,000.00    0.0%      10.0%

How the target was shared
-------------------------

Parish            First share  Cut by cap  Relief  Redistributed  Contribution
St Anne (anne)      12,000.00        0.00    0.00           0.00     12,000.00
St Bede (bede)      20,000.00        0.00    0.00           0.00     20,000.00
St Clare (clare)    28,000.00        0.00    0.00           0.00     28,000.00
St David (david)    40,000.00        0.00    0.00           0.00     40,000.00
Total              100,000.00        0.00    0.00           0.00    100,000.00

Settling up
-----------

Parish            Brought forward  Contribution      Billed  Carried forward
St Anne (anne)           1,764.71     12,000.00   13,764.71             0.00
St Bede (bede)            -392.16     20,000.00   19,607.84             0.00
St Clare (clare)          -588.24     28,000.00   27,411.76             0.00
St David (david)          -784.31     40,000.00   39,215.69             0.00
Total                        0.00    100,000.00  100,000.00             0.00

A balance below zero is owed to the parish.
