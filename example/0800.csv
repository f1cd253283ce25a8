segment,kmh,vehicles,time
101,20,13,2027-01-08T07:58:00Z
102,22,24,2027-01-08T07:58:00Z
103,19,35,2027-01-08T07:58:00Z
104,21,16,2027-01-08T07:58:00Z
201,95,33,2027-01-08T07:58:00Z
202,97,14,2027-01-08T07:58:00Z
203,40,25,2027-01-08T07:58:00Z
204,18,31,2027-01-08T07:58:00Z
205,12,28,2027-01-08T07:58:00Z
206,,,2027-01-08T07:58:00Z
207,15,22,2027-01-08T07:58:00Z
208,94,20,2027-01-08T07:58:00Z
209,96,31,2027-01-08T07:58:00Z
210,93,12,2027-01-08T07:58:00Z
301,50,23,2027-01-08T07:58:00Z
302,52,34,2027-01-08T07:58:00Z
303,49,15,2027-01-08T07:58:00Z
304,9,14,2027-01-08T07:58:00Z
305,7,12,2027-01-08T07:58:00Z
306,12,15,2027-01-08T07:58:00Z
401,0,1,2027-01-08T07:58:00Z
402,27,24,2027-01-08T07:58:00Z
