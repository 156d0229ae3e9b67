Westhaven: parish assessments for 2028
======================================

Contributions       100,000.00
Declared shortfall        0.00
Target              100,000.00

Compared with last year
-----------------------

Parish            Average income       2027        2028  Change  Of income  Notes
St Anne (anne)        100,000.00   8,600.00   10,250.00  +19.2%      10.3%
St Bede (bede)        200,000.00  20,000.00   18,000.00  -10.0%       9.0%  relief
St Clare (clare)      300,000.00  30,000.00   30,750.00   +2.5%      10.3%
St David (david)      400,000.00  40,000.00   41,000.00   +2.5%      10.3%
Total               1,000,000.00  98,600.00  100,000.00   +1.4%      10.0%

How the target was shared
-------------------------

Parish            First share  Cut by cap    Relief  Redistributed  Contribution
St Anne (anne)      10,000.00        0.00      0.00         250.00     10,250.00
St Bede (bede)      20,000.00        0.00  2,000.00           0.00     18,000.00
St Clare (clare)    30,000.00        0.00      0.00         750.00     30,750.00
St David (david)    40,000.00        0.00      0.00       1,000.00     41,000.00
Total              100,000.00        0.00  2,000.00       2,000.00    100,000.00

Settling up
-----------

Parish            Brought forward  Contribution      Billed  Carried forward
St Anne (anne)           2,000.00     10,250.00   10,750.00         1,500.00
St Bede (bede)           1,000.00     18,000.00   18,000.00         1,000.00
St Clare (clare)        -1,000.00     30,750.00   30,583.33          -833.33
St David (david)        -2,000.00     41,000.00   40,666.67        -1,666.67
Total                        0.00    100,000.00  100,000.00             0.00

A balance below zero is owed to the parish.

Hardship relief
---------------

St Bede (bede), 10%: Hardship
