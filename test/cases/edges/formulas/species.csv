name,status,formula,refers to
Awaruite,species,Ni3Fe,
Pyrrhotite,species,Fe1-xS,
Apatite,species,"Ca5(PO4)3(F,OH)",
Gypsum,species,CaSO4.2H2O,
Hollandite,species,"(Ba,□)Mn⁴⁺₈O₁₆·xH2O",
Limonite,species,,
Vanadinite,species,Pb5(V+5O4)3Cl,
Wulfenite,species,Pb(Mo0.5W0.5)O4,
