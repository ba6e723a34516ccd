number,minerals,locality
1,Goethite after Pyrite,"Derbyshire, England"
2,"Goethite pseudomorph after pyrite and Marcasite, on Quartz","Derbyshire, England"
3,Quartz ps. after Calcite; Calcite,Cumberland
4,Quartz after wood,Brazil
5,Goethite after Galena?,Cumberland
6,Quartz after Calamine,Cumberland
