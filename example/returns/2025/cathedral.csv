Account,Amount
4010 Plate,-880150.25
4300 Tuition,-431500.00
4500 Endowment,-70480.10
2150 Second collections,-40250.00
