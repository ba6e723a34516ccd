name,status,formula,refers to
Quartz,species,SiO2,
Calcite,species,CaCO3,
Smithsonite,species,ZnCO3,
Hydrozincite,species,Zn5(CO3)2(OH)6,
Hemimorphite,species,Zn4Si2O7(OH)2·H2O,
Almandine,species,Fe3Al2(SiO4)3,
Pyrope,species,Mg3Al2(SiO4)3,
Amethyst,variety,,Quartz
Calamine,old name,,Smithsonite;Hemimorphite
Zinc bloom,old name,,Smithsonite;Hydrozincite
Garnet,group,,Almandine;Pyrope
