number,minerals,locality
1,Quartz after Calcite,Cumberland
2,Goethite after Pyrite,"Derbyshire, England"
3,Goethite after Pyrite,"Derbyshire, England"
4,Pyrite or Marcasite on Quartz,Cumberland
5,Pyrite or Marcasite,Cumberland
