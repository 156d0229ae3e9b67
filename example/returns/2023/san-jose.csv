account,amount
Colectas,168000
Kermés,27500
Enviado a Cáritas,6200
