name,status,formula,refers to
Gold,species,Au,
Silver,species,Ag,
Copper,species,Cu,
Sulfur,species,S8,
Diamond,species,C,
Platinum,species,Pt,
Galena,species,PbS,
Sphalerite,species,"(Zn,Fe)S",
Pyrite,species,FeS2,
Pyrrhotite,species,Fe1-xS,
Chalcopyrite,species,CuFeS2,
Stibnite,species,Sb2S3,
Cinnabar,species,HgS,
Molybdenite,species,MoS2,
Pentlandite,species,"(Fe,Ni)9S8",
Calaverite,species,AuTe2,
Fluorite,species,CaF2,
Halite,species,NaCl,
Atacamite,species,Cu2Cl(OH)3,
Quartz,species,SiO2,
Opal,species,SiO2·nH2O,
Hematite,species,Fe2O3,
Magnetite,species,Fe²⁺Fe³⁺₂O₄,
Goethite,species,FeO(OH),
Corundum,species,Al2O3,
Cassiterite,species,SnO2,
Rutile,species,TiO2,
Calcite,species,CaCO3,
Dolomite,species,CaMg(CO3)2,
Smithsonite,species,ZnCO3,
Azurite,species,Cu3(CO3)2(OH)2,
Malachite,species,Cu2(CO3)(OH)2,
Cerussite,species,PbCO3,
Rhodochrosite,species,MnCO3,
Borax,species,Na2[B4O5(OH)4]·8H2O,
Colemanite,species,Ca[B3O4(OH)3]·H2O,
Ulexite,species,NaCa[B5O6(OH)6]·5H2O,
Gypsum,species,CaSO4.2H2O,
Baryte,species,BaSO4,
Celestine,species,SrSO4,
Crocoite,species,PbCrO4,
Wulfenite,species,PbMoO4,
Fluorapatite,species,Ca5(PO4)3F,
Pyromorphite,species,Pb5(PO4)3Cl,
Mimetite,species,Pb5(AsO4)3Cl,
Vanadinite,species,Pb5(VO4)3Cl,
Torbernite,species,Cu(UO2)2(PO4)2·8-12H2O,
Forsterite,species,Mg2SiO4,
Fayalite,species,Fe2SiO4,
Almandine,species,Fe3Al2(SiO4)3,
Pyrope,species,Mg3Al2(SiO4)3,
Zircon,species,ZrSiO4,
Topaz,species,"Al2SiO4(F,OH)2",
Hemimorphite,species,Zn4Si2O7(OH)2·H2O,
Beryl,species,Be3Al2Si6O18,
Elbaite,species,Na(Li1.5Al1.5)Al6(Si6O18)(BO3)3(OH)4,
Augite,species,"(Ca,Na)(Mg,Fe,Al,Ti)(Si,Al)2O6",
Actinolite,species,"□Ca2(Mg,Fe)5Si8O22(OH)2",
Muscovite,species,KAl2(AlSi3O10)(OH)2,
Microcline,species,KAlSi3O8,
Titanite,species,CaTiSiO5,
Whewellite,species,CaC2O4·H2O,
Amethyst,variety,,Quartz
Rock crystal,variety,,Quartz
Chalcedony,variety,,Quartz
Agate,variety,,Chalcedony
Emerald,variety,,Beryl
Aquamarine,variety,,Beryl
Selenite,variety,,Gypsum
Blende,old name,,Sphalerite
Fluorspar,old name,,Fluorite
Heavy spar,old name,,Baryte
Barite,synonym,,Baryte
Chessylite,old name,,Azurite
Tinstone,old name,,Cassiterite
Antimonite,old name,,Stibnite
Sphene,old name,,Titanite
Calamine,old name,,Smithsonite; Hemimorphite
Green lead ore,old name,,Pyromorphite; Mimetite
Olivine,group,,Forsterite; Fayalite
Garnet,group,,Almandine; Pyrope
Limonite,group,,
