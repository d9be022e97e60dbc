year,code,name,population
2000,101,Ashby,8200
2000,102,Brookfield,3100
2000,103,Carrow,45800
2000,104,Dunmere,12400
2000,105,Elmstead,6900
2000,106,Fenwick,2300
2000,107,Königsau,15600
2000,108,Hartwell,9800
2000,109,Ivy Cross,1900
2010,110,Northmoor,11950
2010,103,Carrow,51200
2010,104,Dunmere,11800
2010,105,Elmstead,7400
2010,106,Fenwick,2100
2010,107,Königsau,15100
2010,108,Hartwell,10450
2010,109,Ivy Cross,
2020,114,Moorside,13400
2020,111,East Carrow,31300
2020,115,Carrow Vale,34750
2020,104,Dunmere,12650
2020,107,Kingsmead,14200
2020,108,Hartwell,8900
2020,101,Newhaven,3850
2020,109,Ivy Cross,2050
