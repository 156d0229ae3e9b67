account,amount
Offertory,404900
Hall hire,10200
Roof appeal,85000
Mission Sunday,3900
