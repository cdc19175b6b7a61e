date,rain_mm,use_mm
2027-07-01,0,3.8
2027-07-02,0,4.1
2027-07-03,2.5,3.6
2027-07-04,0,7.4
2027-07-05,0,9.2
2027-07-06,0,9.8
2027-07-07,0,10.1
2027-07-08,0,9.5
2027-07-09,0,6.3
2027-07-10,32,2.9
2027-07-11,0,4.2
2027-07-12,0,4.6
