parish,year,assessable_income,reason
edmund,2024,160000.00,Bank statements
