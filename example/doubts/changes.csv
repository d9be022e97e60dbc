date,change,old_code,old_name,new_code,new_name
2015,merger,1,Ash,2,Birch
