number,minerals,locality
M1,Quartz,Brazil
M2,Fluorite,Derbyshire
M3,Whewellite,Brazil
M4,Whewellite,Cumbria
M5,Pyrope,Brazil
