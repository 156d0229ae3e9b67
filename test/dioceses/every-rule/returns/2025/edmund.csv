account,amount
Offertory,170000.00
