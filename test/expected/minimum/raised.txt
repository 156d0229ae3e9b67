Westhaven: parish assessments for 2027
======================================

Contributions       100,000.00
Declared shortfall        0.00
Target              100,000.00

Compared with last year
-----------------------

Parish            Average income        2026        2027  Change  Of income  Notes
St Anne (anne)         15,000.00        0.00    1,000.00       -       6.7%  not charged by the bands, minimum
St Bede (bede)        220,000.00   20,000.00   19,804.12   -1.0%       9.0%
St Clare (clare)      320,000.00   30,000.00   29,701.03   -1.0%       9.3%
St David (david)      520,000.00   50,000.00   49,494.85   -1.0%       9.5%
Total               1,075,000.00  100,000.00  100,000.00    0.0%       9.3%

How the target was shared
-------------------------

Parish            First share  Cut by cap  Relief  Redistributed  Contribution
St Anne (anne)           0.00        0.00    0.00       1,000.00      1,000.00
St Bede (bede)      20,000.00        0.00    0.00        -195.88     19,804.12
St Clare (clare)    30,000.00        0.00    0.00        -298.97     29,701.03
St David (david)    50,000.00        0.00    0.00        -505.15     49,494.85
Total              100,000.00        0.00    0.00           0.00    100,000.00
