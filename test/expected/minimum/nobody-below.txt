Westhaven: parish assessments for 2027
======================================

Contributions       100,000.00
Declared shortfall        0.00
Target              100,000.00

Compared with last year
-----------------------

Parish            Average income       2026        2027  Change  Of income  Notes
St Anne (anne)         30,000.00     900.00    1,000.00  +11.1%       3.3%
St Bede (bede)        210,000.00  20,000.00   19,000.00   -5.0%       9.0%
St Clare (clare)      320,000.00  30,000.00   30,000.00    0.0%       9.4%
St David (david)      520,000.00  49,000.00   50,000.00   +2.0%       9.6%
Total               1,080,000.00  99,900.00  100,000.00   +0.1%       9.3%

How the target was shared
-------------------------

Parish            First share  Cut by cap  Relief  Redistributed  Contribution
St Anne (anne)       1,000.00        0.00    0.00           0.00      1,000.00
St Bede (bede)      19,000.00        0.00    0.00           0.00     19,000.00
St Clare (clare)    30,000.00        0.00    0.00           0.00     30,000.00
St David (david)    50,000.00        0.00    0.00           0.00     50,000.00
Total              100,000.00        0.00    0.00           0.00    100,000.00
