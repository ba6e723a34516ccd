number,minerals,locality
M1,Calcite on Fluorite,Derbyshire
M2,Fluorspar with Galena,Cumbria
M3,Goethite after Pyrite,Brazil
M4,Gold?,Brazil
M5,Silver,England
