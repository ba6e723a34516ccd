number,minerals,locality
1,"Quartz [after Calcite, Fluorite, Galena]",Cumbria
2,Calamine [Smithsonite] on Galena,Cumbria
3,"Gold, [?]",Cumbria
4,Silver on Calcite [big,Cumbria
