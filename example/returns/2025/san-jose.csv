account,amount
Colectas,175250
Kermés,24800
Enviado a Cáritas,7050
