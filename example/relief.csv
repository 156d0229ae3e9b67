parish,year,percent,reason
san-jose,2027,40,Flood damage to the church
