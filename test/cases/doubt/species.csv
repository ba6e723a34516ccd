name,status,formula,refers to
Gold,species,Au,
Galena,species,PbS,
Sphalerite,species,"(Zn,Fe)S",
Pyrite,species,FeS2,
Marcasite,species,FeS2,
Quartz,species,SiO2,
Smithsonite,species,ZnCO3,
Hemimorphite,species,Zn4Si2O7(OH)2·H2O,
Blende,old name,,Sphalerite
Calamine,old name,,Smithsonite;Hemimorphite
