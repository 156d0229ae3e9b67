parish,account,category,sign
,Offertory,offertory,
,Sunday collection,offertory,
,Hall hire,rents,
,Bequests,bequests,
,Roof appeal,building_fund,
,Peter's Pence,passed_on,
,Mission Sunday,passed_on,
,Total,not_income,
cathedral,4010 Plate,offertory,reversed
cathedral,4300 Tuition,school,reversed
cathedral,4500 Endowment,investments,reversed
cathedral,2150 Second collections,passed_on,reversed
san-jose,Colectas,offertory,
san-jose,Kermés,fundraising,
san-jose,Enviado a Cáritas,passed_on from offertory,
