Westhaven: revised parish assessments for 2027
==============================================

Contributions       100,000.00
Declared shortfall        0.00
Target              100,000.00

Compared with last year
-----------------------

Parish            Average income        2026        2027  Change  Of income  Notes
St Anne (anne)         15,000.00      750.00      750.00    0.0%       5.0%  not charged by the bands, minimum
St Bede (bede)        420,000.00   39,701.14   39,701.14    0.0%       9.5%
St Clare (clare)      620,000.00   59,548.86   59,548.86    0.0%       9.6%
Total               1,055,000.00  100,000.00  100,000.00    0.0%       9.5%

How the target was shared
-------------------------

Parish            First share  Cut by cap  Relief  Redistributed  Contribution
St Anne (anne)           0.00        0.00    0.00         750.00        750.00
St Bede (bede)      40,000.00        0.00    0.00        -298.86     39,701.14
St Clare (clare)    60,000.00        0.00    0.00        -451.14     59,548.86
Total              100,000.00        0.00    0.00           0.00    100,000.00

Settling up
-----------

Parish            Brought forward  Contribution      Billed  Carried forward
St Anne (anne)             200.00        750.00      950.00             0.00
St Bede (bede)               0.00     39,701.14   39,701.14             0.00
St Clare (clare)          -200.00     59,548.86   59,348.86             0.00
Total                        0.00    100,000.00  100,000.00             0.00

A balance below zero is owed to the parish.
