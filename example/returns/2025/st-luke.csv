account,amount
Offertory,97400
Mission Sunday,850
