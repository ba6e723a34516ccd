number,minerals,locality
1,Calcite on Fluorspar,"Derbyshire, England"
2,CALCITE  ON fluorspar,"Derbyshire, England"
3,"Galena, Blende, and Calcite",Cumberland
4,Galena & Sphalerite with Blende; Galena,Cumberland
5,Gold in matrix,Brazil
6,Calamine with Galena,Cumberland
1,Calcite on Fluorspar,England
