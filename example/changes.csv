date,change,old_code,old_name,new_code,new_name
2004,merger,101,Ashby,110,Northmoor
2004,merger,102,Brookfield,110,Northmoor
2012,split,103,Carrow,111,East Carrow
2012,split,103,Carrow,112,West Carrow
2013,rename,107,Königsau,107,Kingsmead
2014,merger,106,Fenwick,104,Dunmere
2016-04-01,merger,112,West Carrow,115,Carrow Vale
2016-04-01,merger,105,Elmstead,115,Carrow Vale
2017,split,108,Hartwell,101,Newhaven
2018,rename,110,Northmoor,114,Moorside
