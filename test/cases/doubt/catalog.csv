number,minerals,locality
1,Gold? in Quartz,Brazil
2,Marcasite or Pyrite,"Derbyshire, England"
3,Pyrite,"Derbyshire, England"
4,cf. Calamine,Cumberland
5,Blende (?) with Galena,Cumberland
6,Kryptonite?,Brazil
7,Galena; Galena?,Cumberland
