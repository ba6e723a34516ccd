number,minerals,locality
M1,Galena,Cumbria
M2,Quartz,Brazil
