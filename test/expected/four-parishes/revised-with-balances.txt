Westhaven: revised parish assessments for 2028
==============================================

Contributions       100,000.00
Declared shortfall        0.00
Target              100,000.00

Compared with last year
-----------------------

Parish            Average income       2027        2028  Change  Of income  Notes
St Anne (anne)        100,000.00   8,600.00    9,844.32  +14.5%       9.8%
St Bede (bede)        200,000.00  20,000.00   17,307.69  -13.5%       8.7%  relief
St Clare (clare)      340,000.00  30,000.00   33,470.70  +11.6%       9.8%
St David (david)      400,000.00  40,000.00   39,377.29   -1.6%       9.8%
Total               1,040,000.00  98,600.00  100,000.00   +1.4%       9.6%

How the target was shared
-------------------------

Parish            First share  Cut by cap    Relief  Redistributed  Contribution
St Anne (anne)       9,615.38        0.00      0.00         228.94      9,844.32
St Bede (bede)      19,230.77        0.00  1,923.08           0.00     17,307.69
St Clare (clare)    32,692.31        0.00      0.00         778.39     33,470.70
St David (david)    38,461.54        0.00      0.00         915.75     39,377.29
Total              100,000.00        0.00  1,923.08       1,923.08    100,000.00

Settling up
-----------

Parish            Brought forward  Contribution      Billed  Carried forward
St Anne (anne)           2,000.00      9,844.32   10,750.00         1,094.32
St Bede (bede)           1,000.00     17,307.69   18,000.00           307.69
St Clare (clare)        -1,000.00     33,470.70   30,583.33         1,887.37
St David (david)        -2,000.00     39,377.29   40,666.67        -3,289.38
Total                        0.00    100,000.00  100,000.00             0.00

A balance below zero is owed to the parish.

Hardship relief
---------------

St Bede (bede), 10%: Hardship
