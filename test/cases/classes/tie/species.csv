name,status,formula,refers to
Gold,species,Au,
Silver,species,Ag,
Galena,species,PbS,
Sphalerite,species,"(Zn,Fe)S",
Pyrite,species,FeS2,
Marcasite,species,FeS2,
Proustite,species,Ag3AsS3,
Pyrargyrite,species,Ag3SbS3,
Fluorite,species,CaF2,
Quartz,species,SiO2,
Goethite,species,FeO(OH),
Calcite,species,CaCO3,
Smithsonite,species,ZnCO3,
Hydrozincite,species,Zn5(CO3)2(OH)6,
Hemimorphite,species,Zn4Si2O7(OH)2·H2O,
Monazite-(Ce),species,CePO4,
Almandine,species,Fe3Al2(SiO4)3,
Pyrope,species,Mg3Al2(SiO4)3,
Amethyst,variety,,Quartz
Blende,old name,,Sphalerite
Fluorspar,old name,,Fluorite
Calamine,old name,,Smithsonite;Hemimorphite
Zinc bloom,old name,,Smithsonite;Hydrozincite
"Silver, ruby",old name,,Proustite;Pyrargyrite
Cone in cone,variety,,Calcite
Garnet,group,,Almandine;Pyrope
Whewellite,species,,
