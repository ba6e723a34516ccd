name,status,formula,refers to
Gold,species,Au,
Galena,species,PbS,
Sphalerite,species,"(Zn,Fe)S",
Fluorite,species,CaF2,
Calcite,species,CaCO3,
Smithsonite,species,ZnCO3,
Hemimorphite,species,Zn4Si2O7(OH)2·H2O,
Blende,old name,,Sphalerite
Fluorspar,old name,,Fluorite
Calamine,old name,,Smithsonite;Hemimorphite
