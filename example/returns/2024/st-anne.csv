account,amount
Sunday collection,"$281,500.00"
Bequests,"$90,000.00"
Peter's Pence,"$3,350.00"
Total,"$374,850.00"
