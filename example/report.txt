Mineral collection profile
==========================
Specimens                   35
  with one species          14
  with several species      16
  with no resolved species   5
Species listed              62
  held                      27
  held in a sole example    16

Holdings by class
=================
Class            Specimens  Species held  Listed  Coverage
Native elements          3             3       6       50%  ##########----------
Sulfides                 6             5      10       50%  ##########----------
Oxides                  11             3       8       37%  ########------------
Silicates                4             5      14       35%  ########------------
Phosphates               2             2       5       40%  ########------------
Sulfates                 4             3       5       60%  ############--------
Borates                  .             .       3        0%  --------------------
Carbonates               8             5       7       71%  ###############-----
Halides                  3             1       3       33%  #######-------------
(no class)               .             .       1        0%  --------------------
A specimen counts once in each class that it has a species of.

Holdings by species
===================
Species       Specimens  Class            Formula
Actinolite            1  Silicates        □Ca2(Mg,Fe)5Si8O22(OH)2
Augite                1  Silicates        (Ca,Na)(Mg,Fe,Al,Ti)(Si,Al)2O6
Azurite               3  Carbonates       Cu3(CO3)2(OH)2
Baryte                2  Sulfates         BaSO4
Beryl                 1  Silicates        Be3Al2Si6O18
Calcite               3  Carbonates       CaCO3
Cassiterite           2  Oxides           SnO2
Cerussite             1  Carbonates       PbCO3
Chalcopyrite          1  Sulfides         CuFeS2
Copper                1  Native elements  Cu
Fluorite              3  Halides          CaF2
Galena                2  Sulfides         PbS
Gypsum                1  Sulfates         CaSO4.2H2O
Magnetite             2  Oxides           Fe²⁺Fe³⁺₂O₄
Malachite             3  Carbonates       Cu2(CO3)(OH)2
Muscovite             1  Silicates        KAl2(AlSi3O10)(OH)2
Pyrite                2  Sulfides         FeS2
Quartz                8  Oxides           SiO2
Silver                1  Native elements  Ag
Smithsonite           1  Carbonates       ZnCO3
Sphalerite            2  Sulfides         (Zn,Fe)S
Stibnite              1  Sulfides         Sb2S3
Sulfur                1  Native elements  S8
Topaz                 1  Silicates        Al2SiO4(F,OH)2
Torbernite            1  Phosphates       Cu(UO2)2(PO4)2·8-12H2O
Vanadinite            1  Phosphates       Pb5(VO4)3Cl
Wulfenite             1  Sulfates         PbMoO4
