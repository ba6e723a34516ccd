number,minerals,locality
M1,Galena; Blende,Cumberland
M2,Pyrite,Derbyshire
M3,Calcite; Galena,Derbyshire
M4,Calcite,Cumbria
M5,Smithsonite,England
M6,Calcite; Fluorspar,Derbyshire
M7,Amethyst,Brazil
M8,Gold,Brazil
M9,Almandine,
M10,Calamine,Cumbria
M11,Monazite-(Ce),Brazil
