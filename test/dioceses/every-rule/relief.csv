parish,year,percent,reason
edmund,2027,25,Flood
