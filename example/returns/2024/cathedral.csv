Account,Amount
4010 Plate,-845900.50
4300 Tuition,-422000.00
4500 Endowment,12300.00
2150 Second collections,-41500.00
