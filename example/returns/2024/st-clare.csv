account,amount
Offertory,165800
Hall hire,9600
