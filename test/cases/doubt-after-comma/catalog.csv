number,minerals,locality
1,"Pyrite, or Marcasite",Cumbria
2,"Gold, ?",Cumbria
3,"Pyrite, replaced by Goethite",Cumbria
4,"Calcite on Galena, altered to Smithsonite",Cumbria
5,Silver with ?,Cumbria
6,"Fluorite, Blende?",Cumbria
7,"Goethite after Pyrite, or Marcasite",Cumbria
