leg,route,from,to,departs,arrives
V7,North Sea ferry,Felixstowe,Rotterdam,2027-01-06 21:00Z,2027-01-07 06:00+01:00
R7a,Rhine shuttle,Rotterdam,Duisburg,2027-01-07 10:00+01:00,2027-01-07 14:00+01:00
R7b,Rhine shuttle,Rotterdam,Duisburg,2027-01-07 16:00+01:00,2027-01-07 20:00+01:00
T7,Basel truck,Duisburg,Basel,2027-01-07 15:30+01:00,2027-01-07 23:00+01:00
T8,Basel truck,Duisburg,Basel,2027-01-08 15:30+01:00,2027-01-08 23:00+01:00
