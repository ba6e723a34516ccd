name,status,formula,refers to
Galena,species,PbS,
Pyrite,species,FeS2,
Marcasite,species,FeS2,
Quartz,species,SiO2,
Goethite,species,FeO(OH),
Calcite,species,CaCO3,
Smithsonite,species,ZnCO3,
Hemimorphite,species,Zn4Si2O7(OH)2·H2O,
Calamine,old name,,Smithsonite;Hemimorphite
