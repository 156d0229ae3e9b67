Account,Amount
4010 Plate,-812400.00
4300 Tuition,-410000.00
4500 Endowment,-61250.75
2150 Second collections,-38000.00
