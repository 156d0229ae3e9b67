parish,name,first_year,last_year,merged_into
cathedral,Cathedral,,,
st-anne,St Anne,,,
st-bede,St Bede,,2024,holy-family
st-clare,St Clare,,2024,holy-family
holy-family,Holy Family,2025,,
san-jose,San José,,,
st-luke,St Luke,2024,,
