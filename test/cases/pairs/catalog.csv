number,minerals,locality
1,Quartz var. Amethyst,Brazil
2,Amethyst (Quartz),Brazil
3,"Quartz, var. Smoky",Brazil
4,Garnet (var. Almandine),Brazil
5,Calamine (Smithsonite) on Quartz,Cumberland
6,Calamine (Zinc bloom),Cumberland
7,Quartz (Calcite),"Derbyshire, England"
8,Calcite (twinned),"Derbyshire, England"
