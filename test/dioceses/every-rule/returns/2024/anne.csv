account,amount
Plate,"(204,000.00)"
Paid on,4000.00
Mission Sunday,2500.00
Bequests,"$50,000.00"
