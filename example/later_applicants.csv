name,student,priority,arrives,departs,travel_cost,hotel_per_night,own_funding,minimum
Amara Okafor,no,92,2027-03-06,2027-03-11,230000,9000,0,250000
Lucia Ferrari,no,80,2027-03-07,2027-03-11,170000,9000,100000,80000
Nguyen Minh,yes,75,2027-03-07,2027-03-11,85000,9000,0,
Mateo Rojas,yes,70,2027-03-07,2027-03-11,240000,9000,40000,220000
Priya Nair,no,61,2027-03-07,2027-03-11,110000,9000,0,135000
Sato Haruka,yes,48,2027-03-08,2027-03-11,28000,9000,0,40000
Tom Becker,no,55,2027-03-07,2027-03-11,160000,9000,200000,
Yuna Kim,yes,85,2027-03-07,2027-03-11,60000,9000,0,
