order,farm,feed,min_kg,max_kg
107a,Kerbrat,pig,9000,10000
107b,Kerbrat,pig,9000,10000
110,EARL Le Goff,layer,2000,2500
