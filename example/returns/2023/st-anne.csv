account,amount
Sunday collection,"$268,000.00"
Hall hire,"$14,200.00"
Peter's Pence,"$3,100.00"
Total,"$285,300.00"
