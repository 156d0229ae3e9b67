account,amount
Offertory,180000.00
