account,amount
Offertory,172300
Hall hire,9000
