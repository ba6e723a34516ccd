name,status,formula,refers to
Gold,species,Au,
Galena,species,PbS,
Quartz,species,SiO2,
