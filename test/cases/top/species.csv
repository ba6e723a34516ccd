name,status,formula,refers to
Pyrite,species,FeS2,
Marcasite,species,FeS2,
Quartz,species,SiO2,
Goethite,species,FeO(OH),
Calcite,species,CaCO3,
