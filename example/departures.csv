date,rooms
2027-05-01,18
2027-05-03,14
2027-05-08,20
2027-05-12,16
2027-05-15,22
2027-05-16,12
2027-05-22,20
2027-05-24,18
2027-05-29,22
2027-06-02,16
2027-06-05,20
2027-06-06,14
2027-06-12,22
2027-06-14,18
2027-06-19,20
2027-06-23,16
2027-06-26,22
2027-06-27,12
2027-07-03,18
2027-07-05,14
