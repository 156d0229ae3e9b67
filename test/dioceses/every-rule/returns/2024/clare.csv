account,amount
Offertory,100000.00
