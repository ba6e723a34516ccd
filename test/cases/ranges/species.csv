name,status,formula,refers to
Digenite,species,Cu1.8-2S,
Cohenite,species,Fe3C,
Edscottite,species,Fe(2-3)C,
Epsomite,species,MgSO4·7H2O,
Gypsum,species,CaSO4·2H2O,
