segment,kmh,vehicles,time
101,20,13,2027-01-08T09:19:00Z
102,22,24,2027-01-08T09:19:00Z
103,19,35,2027-01-08T09:19:00Z
104,21,16,2027-01-08T09:19:00Z
201,95,33,2027-01-08T09:19:00Z
202,92,30,2027-01-08T09:19:00Z
203,88,21,2027-01-08T09:19:00Z
204,20,19,2027-01-08T09:19:00Z
205,14,16,2027-01-08T09:19:00Z
206,12,17,2027-01-08T09:19:00Z
207,18,22,2027-01-08T09:19:00Z
208,94,20,2027-01-08T09:19:00Z
209,96,31,2027-01-08T09:19:00Z
210,93,12,2027-01-08T09:19:00Z
301,50,23,2027-01-08T09:19:00Z
302,52,34,2027-01-08T09:19:00Z
303,49,15,2027-01-08T09:19:00Z
304,46,26,2027-01-08T09:19:00Z
305,43,37,2027-01-08T09:19:00Z
306,45,18,2027-01-08T09:19:00Z
401,4,11,2027-01-08T09:19:00Z
402,4,11,2027-01-08T09:19:00Z
