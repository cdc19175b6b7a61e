date,rain_mm,use_mm,irrigation_mm
2027-07-01,0,3.8,
2027-07-02,0,4.1,
2027-07-03,0,4.6,
2027-07-04,0,5.4,
2027-07-05,0,5.2,20
2027-07-06,0,4.8,
2027-07-07,0,5.1,
2027-07-08,0,5.5,
2027-07-09,0,5.3,3
2027-07-10,0,4.9,0
2027-07-11,0,5.2,0
2027-07-12,1.5,4.6,
