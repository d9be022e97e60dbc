year,code,name,population
2010,01,Ash,100
2010,02,Birch,200
2010,03,Cedar,300
2020,02,Birch,330
2020,03,Cedar,310
