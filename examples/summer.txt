Belt periods, in local time
From        To          Days     Flight  Opens  Closes
2027-03-29  2027-06-29  12.4...  EK201   00:30  03:00
2027-06-30  2027-07-28  1.3...7  EK201   23:30  03:00+1
2027-08-02  2027-10-28  12.4...  EK201   00:30  03:00
2027-03-28  2027-05-11  1234567  FZ015   04:45  06:25
2027-05-13  2027-10-30  1234567  FZ015   04:45  06:25

Belt periods by shift, dated by the start of the shift
From        To          Days     Shift  Flight  Opens    Closes
2027-03-28  2027-05-11  1234567  day    FZ015   06:00    06:25
2027-05-13  2027-10-30  1234567  day    FZ015   06:00    06:25
2027-03-28  2027-06-28  1.3...7  night  EK201   00:30+1  03:00+1
2027-06-30  2027-07-28  1.3...7  night  EK201   23:30    03:00+1
2027-08-01  2027-10-27  1.3...7  night  EK201   00:30+1  03:00+1
2027-03-27  2027-05-10  1234567  night  FZ015   04:45+1  06:00+1
2027-05-12  2027-10-29  1234567  night  FZ015   04:45+1  06:00+1

Peak belts by date
From        To          Days     Shift  Belts
2027-03-28  2027-05-11  1234567  day    1
2027-05-13  2027-10-30  1234567  day    1
2027-03-27  2027-05-10  1234567  night  1
2027-05-12  2027-10-29  1234567  night  1

Peak belts for the season
Shift  Belts
day    1
night  1
