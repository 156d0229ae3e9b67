parish,year,contribution,relief,carried_forward
anne,2026,17000.00,0.00,-900.00
bede,2026,30000.00,0.00,1500.00
david,2026,0.00,0.00,
edmund,2026,13000.00,1000.00,
