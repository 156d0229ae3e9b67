account,amount
Offertory,251000
Mission Sunday,2400
