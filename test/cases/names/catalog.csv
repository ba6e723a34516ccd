number,minerals,locality
1,"Silver, ruby on Calcite",Cumberland
2,"Silver, ruby",Cumberland
3,Cone in cone,"Derbyshire, England"
4,Galena on cone in cone,"Derbyshire, England"
5,Massive Galena with Quartz,"Derbyshire, England"
6,Monazite-(Ce) and Monazite-(La),Brazil
7,Calcite on Quartz (Amethyst,Brazil
8,with,Brazil
