Westhaven: revised parish assessments for 2027
==============================================

Contributions       100,000.00
Declared shortfall        0.00
Target              100,000.00

Compared with last year
-----------------------

Parish            Average income        2026        2027  Change  Of income  Notes
St Anne (anne)        120,000.00   10,000.00   11,764.71  +17.6%       9.8%
St Bede (bede)        200,000.00   20,000.00   19,607.84   -2.0%       9.8%
St Clare (clare)      300,000.00   30,000.00   29,411.76   -2.0%       9.8%
St David (david)      400,000.00   40,000.00   39,215.69   -2.0%       9.8%
Total               1,020,000.00  100,000.00  100,000.00    0.0%       9.8%

How the target was shared
-------------------------

Parish            First share  Cut by cap  Relief  Redistributed  Contribution
St Anne (anne)      11,764.71        0.00    0.00           0.00     11,764.71
St Bede (bede)      19,607.84        0.00    0.00           0.00     19,607.84
St Clare (clare)    29,411.76        0.00    0.00           0.00     29,411.76
St David (david)    39,215.69        0.00    0.00           0.00     39,215.69
Total              100,000.00        0.00    0.00           0.00    100,000.00

Settling up
-----------

Parish            Brought forward  Contribution      Billed  Carried forward
St Anne (anne)               0.00     11,764.71   10,000.00         1,764.71
St Bede (bede)               0.00     19,607.84   20,000.00          -392.16
St Clare (clare)             0.00     29,411.76   30,000.00          -588.24
St David (david)             0.00     39,215.69   40,000.00          -784.31
Total                        0.00    100,000.00  100,000.00             0.00

A balance below zero is owed to the parish.
