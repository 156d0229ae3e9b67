Westhaven: parish assessments for 2027
======================================

Contributions       66,801.01
Declared shortfall       0.00
Target              66,801.01

Compared with last year
-----------------------

Parish            Average income       2026       2027  Change  Of income  Notes
St Anne (anne)         15,000.00       0.00     750.00       -       5.0%  not charged by the bands, minimum
St Bede (bede)         24,000.00     400.00     750.00  +87.5%       3.1%  minimum
St Clare (clare)      352,000.00  33,000.00  32,650.50   -1.1%       9.3%
St David (david)      352,000.00  33,000.00  32,650.51   -1.1%       9.3%
Total                 743,000.00  66,400.00  66,801.01   +0.6%       9.0%

How the target was shared
-------------------------

Parish            First share  Cut by cap  Relief  Redistributed  Contribution
St Anne (anne)           0.00        0.00    0.00         750.00        750.00
St Bede (bede)         400.01        0.00    0.00         349.99        750.00
St Clare (clare)    33,200.50        0.00    0.00        -550.00     32,650.50
St David (david)    33,200.50        0.00    0.00        -549.99     32,650.51
Total               66,801.01        0.00    0.00           0.00     66,801.01
