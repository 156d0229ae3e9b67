Account;Amount
INCOME;
plate;-210000
Roof grant;30000
Hall;-1200.50
Total;238799.50
