order,farm,feed,min_kg,max_kg
101,GAEC des Chênes,dairy,5000,6000
102,EARL Le Goff,medicated piglet,1800,2200
103,EARL Le Goff,pig,4000,5000
104,La Ville Neuve,broiler,3000,3500
105,Pen ar Hoat,layer,5000,6000
106,Kerbrat,dairy,2500,3000
107,Kerbrat,pig,18000,20000
108,La Ville Neuve,dairy,8000,9000
109,Pen ar Hoat,pig,7000,8000
