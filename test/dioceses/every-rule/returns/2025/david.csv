account,amount
Offertory,15000.00
