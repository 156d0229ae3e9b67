parish,name,first_year,last_year,merged_into
anne,St Anne,,,
bede,St Bede,,,
clare,St Clare,,2024,bede
david,St David,,,
edmund,St Edmund,,,
