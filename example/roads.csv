segment,road,from,to,metres,rush_hour,midday
101,the Harbour Bridge northbound,Dock Road,the toll plaza,350,20,70
102,the Harbour Bridge northbound,Dock Road,the toll plaza,350,20,70
103,the Harbour Bridge northbound,Dock Road,the toll plaza,350,20,70
104,the Harbour Bridge northbound,Dock Road,the toll plaza,350,20,70
201,the M7 eastbound,Ashby,Birch Cross,500,95,105
202,the M7 eastbound,Ashby,Birch Cross,500,95,105
203,the M7 eastbound,Ashby,Birch Cross,500,95,105
204,the M7 eastbound,Birch Cross,Cedar Park,450,90,105
205,the M7 eastbound,Birch Cross,Cedar Park,450,90,105
206,the M7 eastbound,Birch Cross,Cedar Park,450,90,105
207,the M7 eastbound,Birch Cross,Cedar Park,450,90,105
208,the M7 eastbound,Cedar Park,the airport,500,95,105
209,the M7 eastbound,Cedar Park,the airport,500,95,105
210,the M7 eastbound,Cedar Park,the airport,500,95,105
301,the Ring Road clockwise,Mill Lane,the hospital,400,50,60
302,the Ring Road clockwise,Mill Lane,the hospital,400,50,60
303,the Ring Road clockwise,Mill Lane,the hospital,400,50,60
304,the Ring Road clockwise,the hospital,Station Road,400,45,60
305,the Ring Road clockwise,the hospital,Station Road,400,45,60
306,the Ring Road clockwise,the hospital,Station Road,400,45,60
401,Castle Street,the market,the river,200,25,30
402,Castle Street,the market,the river,200,25,30
