name,status,formula,refers to
Gold,species,Au,
Galena,species,PbS,
Pyrite,species,FeS2,
Marcasite,species,FeS2,
Quartz,species,SiO2,
Monazite-(Ce),species,CePO4,
Ore [old],old name,,Galena
