parish,account,category,sign
,Offertory,offertory,
,Bequests,bequests,
,Roof grant,grants,
,Hall,rents,
,Mission Sunday,passed_on,
,Paid on,passed_on from offertory,
,Total,not_income,
anne,Plate,offertory,reversed
,Income,not_income,
