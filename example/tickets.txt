== Renault 26, trip 1: 15000 of 15000 kg, about 38 km
Compartment  First  Feed                kg  Full  Order  Farm             Traces afterward
1 (8000 L)   -      dairy             5161   99%  101    GAEC des Chênes  dairy
2 (6000 L)   -      pig               3206   89%  103    EARL Le Goff     broiler, pig
3 (5000 L)   -      dairy             2905   89%  106    Kerbrat          pig, dairy
4 (4000 L)   -      medicated piglet  2124   91%  102    EARL Le Goff     medicated piglet
5 (3000 L)   -      pig               1604   89%  103    EARL Le Goff     pig

Unload  First               Farm             Order  Feed                kg  Agreed kg  From
1       CLEAN PIPE AT MILL  GAEC des Chênes  101    dairy             5161  5000-6000  1
2       -                   Kerbrat          106    dairy             2905  2500-3000  3
3       -                   EARL Le Goff     103    pig               4810  4000-5000  2, 5
4       -                   EARL Le Goff     102    medicated piglet  2124  1800-2200  4
Pipe's traces afterward: dairy, pig, medicated piglet

== Iveco 19, trip 1: 9290 of 9500 kg, about 55 km
Compartment  First  Feed       kg  Full  Order  Farm            Traces afterward
1 (7000 L)   -      layer    3920  100%  105    Pen ar Hoat     pig, layer
2 (5500 L)   -      broiler  3410  100%  104    La Ville Neuve  broiler
3 (3500 L)   -      layer    1960  100%  105    Pen ar Hoat     layer

Unload  First  Farm            Order  Feed       kg  Agreed kg  From
1       -      Pen ar Hoat     105    layer    5880  5000-6000  1, 3
2       -      La Ville Neuve  104    broiler  3410  3000-3500  2
Pipe's traces afterward: layer, broiler

== Iveco 19, trip 2: 9000 of 9500 kg, about 40 km
Compartment  First      Feed     kg  Full  Order  Farm            Traces afterward
1 (7000 L)   -          dairy  3937   86%  108    La Ville Neuve  pig, layer, dairy
2 (5500 L)   CLEAN OUT  dairy  3094   86%  108    La Ville Neuve  dairy
3 (3500 L)   -          dairy  1969   86%  108    La Ville Neuve  layer, dairy

Unload  First               Farm            Order  Feed     kg  Agreed kg  From
1       CLEAN PIPE AT MILL  La Ville Neuve  108    dairy  9000  8000-9000  1, 2, 3
Pipe's traces afterward: dairy

== Waiting
Order  Farm         Feed  Agreed kg    Why
107    Kerbrat      pig   18000-20000  too large for any truck: split it
109    Pen ar Hoat  pig   7000-8000    no room on today's trips

== Totals
Loads: 3, with 33290 kg
Orders: 7 loaded, 2 waiting
Cleanouts: 1 of compartments, 2 of pipes
