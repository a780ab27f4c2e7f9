area,latitude,price
850,37.42,190000
2048.5,37.81,205000
2400,37.77,320000
3100,37.78,455000
