name,status,formula,refers to
Silver,species,Ag,
Galena,species,PbS,
Proustite,species,Ag3AsS3,
Pyrargyrite,species,Ag3SbS3,
Quartz,species,SiO2,
Calcite,species,CaCO3,
Monazite-(Ce),species,CePO4,
Amethyst,variety,,Quartz
"Silver, ruby",old name,,Proustite;Pyrargyrite
Cone in cone,variety,,Calcite
