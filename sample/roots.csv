date,root_depth_mm
2027-07-01,250
2027-07-11,300
