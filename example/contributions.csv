parish,year,contribution,relief
cathedral,2026,99000,
st-anne,2026,24000,
holy-family,2026,44500,
san-jose,2026,15800,
st-luke,2026,5400,600
