Belt periods, in local time
From        To          Days     Flight  Opens  Closes
2027-06-07  2027-06-13  1234567  EK1     09:00  12:00
2027-06-07  2027-06-13  1234567  EK2     09:00  12:00

Belt periods by shift, dated by the start of the shift
From        To          Days     Shift  Flight  Opens  Closes
2027-06-07  2027-06-13  1234567  day    EK1     09:00  12:00
2027-06-07  2027-06-13  1234567  day    EK2     09:00  12:00

Peak belts by date
From        To          Days     Shift  Belts
2027-06-07  2027-06-13  1234567  day    2

Peak belts for the season
Shift  Belts
day    2

Belt plan
From        To          Days     Belt  Flight  Opens  Closes
2027-06-07  2027-06-13  1234567  B1    EK2     09:00  12:00
2027-06-07  2027-06-13  12.4567  B2    EK1     09:00  12:00
2027-06-09  2027-06-09  ..3....  B3    EK1     09:00  12:00

Without a belt
From  To  Days  Flight  Opens  Closes
