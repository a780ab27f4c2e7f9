latitude,area
37.2,1500
37.9,2049
38.1,3100
