account,amount
Offertory,246500
Mission Sunday,2150
