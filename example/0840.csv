segment,kmh,vehicles,time
101,20,13,2027-01-08T08:38:00Z
102,22,24,2027-01-08T08:38:00Z
103,19,35,2027-01-08T08:38:00Z
104,21,16,2027-01-08T08:38:00Z
301,50,23,2027-01-08T08:38:00Z
302,52,34,2027-01-08T08:38:00Z
303,49,15,2027-01-08T08:38:00Z
304,46,26,2027-01-08T08:38:00Z
305,43,37,2027-01-08T08:38:00Z
306,45,18,2027-01-08T08:38:00Z
401,25,13,2027-01-08T08:38:00Z
402,27,24,2027-01-08T08:38:00Z
