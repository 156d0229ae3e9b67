account,amount
Colectas,171400
Kermés,29100
Enviado a Cáritas,6800
