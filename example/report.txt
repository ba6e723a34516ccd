Mineral collection profile
==========================
Specimens                          35
  with one species                 14
  with several species             16
  with no resolved species          5
Specimens with an unresolved name   6
Species listed                     62
  held                             27
  held in a sole example           16

Holdings by class
=================
Class            Specimens  Species held  Listed  Coverage
Native elements          3             3       6       50%  ##########----------
Sulfides                 6             5      10       50%  ##########----------
Oxides                  11             3       8       38%  ########------------
Silicates                4             5      14       36%  ########------------
Phosphates               2             2       5       40%  ########------------
Sulfates                 4             3       5       60%  ############--------
Borates                  .             .       3        0%  --------------------
Carbonates               8             5       7       71%  ###############-----
Halides                  3             1       3       33%  #######-------------
(no class)               .             .       1        0%  --------------------
A specimen counts once in each class that it has a species of.

Holdings by region
==================
Region           Specimens  Share  Species
Europe                  16    46%       15
  England               11    31%       10
  Czechia                1     3%        .
  Germany                2     6%        4
  Italy                  2     6%        3
Africa                   5    14%        6
  Namibia                4    11%        4
  Morocco                1     3%        2
Americas                 9    26%       10
  United States          4    11%        6
  Brazil                 5    14%        4
Asia                     1     3%        1
  Japan                  1     3%        1
(no place)               4    11%        3

Specimens by class and region
=============================
Region           Native elements  Sulfides  Oxides  Silicates  Phosphates  Sulfates  Carbonates  Halides
Europe                         2         4       4          2           1         2           2        3
  England                      .         4       3          .           1         1           1        3
  Czechia                      .         .       .          .           .         .           .        .
  Germany                      1         .       1          1           .         .           1        .
  Italy                        1         .       .          1           .         1           .        .
Africa                         .         .       .          .           1         1           4        .
  Namibia                      .         .       .          .           .         .           4        .
  Morocco                      .         .       .          .           1         1           .        .
Americas                       1         .       5          2           .         1           2        .
  United States                1         .       1          1           .         1           1        .
  Brazil                       .         .       4          1           .         .           1        .
Asia                           .         1       .          .           .         .           .        .
  Japan                        .         1       .          .           .         .           .        .

Richest places
==============
Place                                            Species  Specimens
Cornwall, England, Europe                              4          4
Cumbria, England, Europe                               4          4
Derbyshire, England, Europe                            4          3
Saxony, Germany, Europe                                4          2
Tsumeb, Namibia, Africa                                4          4
Arizona, United States, Americas                       4          3
Brazil, Americas                                       4          5
Italy, Europe                                          3          2
Morocco, Africa                                        2          1
Cornwall, Pennsylvania, United States, Americas        2          1
… and 1 more

Most repeated species
=====================
Species      Specimens  Share  Places
Quartz               8    23%       3
Azurite              3     9%       2
Calcite              3     9%       3
Fluorite             3     9%       1
Malachite            3     9%       2
Baryte               2     6%       2
Cassiterite          2     6%       1
Galena               2     6%       2
Magnetite            2     6%       1
Pyrite               2     6%       1
… and 1 more

Repeats from one place
======================
Species      Specimens  Place
Quartz               4  Brazil, Americas
Fluorite             3  Derbyshire, England, Europe
Azurite              2  Tsumeb, Namibia, Africa
Cassiterite          2  Cornwall, England, Europe
Malachite            2  Tsumeb, Namibia, Africa
Quartz               2  Cornwall, England, Europe

Sole examples
=============
Species       Specimen  Locality as cataloged
Actinolite    1967.4    Cornwall, Pennsylvania
Augite        1930.5    Italy
Beryl         1952.4    Brazil
Cerussite     1938.2    Tsumeb (and 1 more)
Chalcopyrite  1924.5    Cornwall, England
Copper        1967.3    Arizona, USA
Gypsum        1930.4    Sicily, Italy
Muscovite     1952.4    Brazil
Silver        1930.2    Saxony, Germany
Smithsonite*  1938.3    Tsumeb
Stibnite      1983.1    Japan
Sulfur        1930.4    Sicily, Italy
Topaz         1930.3    Saxony
Torbernite    1924.3    Cornwall, England
Vanadinite    1983.2    Morocco
Wulfenite     1967.1    Arizona, USA
* An ambiguous name on another specimen could be this species too.

Gaps: missing species
=====================
Class            Missing  Species
Silicates              9  Almandine*, Elbaite, Fayalite*, Forsterite*, Hemimorphite*, Microcline,
                          Pyrope*, Titanite, Zircon
Sulfides               5  Calaverite, Cinnabar, Molybdenite, Pentlandite, Pyrrhotite
Oxides                 5  Corundum, Goethite, Hematite, Opal, Rutile
Native elements        3  Diamond, Gold, Platinum
Phosphates             3  Fluorapatite, Mimetite*, Pyromorphite*
Borates                3  Borax, Colemanite, Ulexite
Sulfates               2  Celestine, Crocoite
Carbonates             2  Dolomite, Rhodochrosite
Halides                2  Atacamite, Halite
(no class)             1  Whewellite
* The collection may already have this species, under an ambiguous name.

Gaps: elements that no held species requires
============================================
Element  Missing  Species that require it
B              4  Borax, Colemanite, Elbaite, Ulexite
Na             4  Borax, Elbaite, Halite, Ulexite
Mg             3  Dolomite, Forsterite*, Pyrope*
Ti             2  Rutile, Titanite
Au             2  Calaverite, Gold
Li             1  Elbaite
Cr             1  Crocoite
Mn             1  Rhodochrosite
As             1  Mimetite*
Sr             1  Celestine
… and 4 more

Gaps: regions with no specimens
===============================
Region           Places inside
Oceania                      3
Norway, Europe               .
Chile, Americas              .

Gaps: classes that a region lacks
=================================
Region            Class            Expected
Africa            Oxides                1.6
Americas          Sulfides              1.5
England, Europe   Silicates             1.3
England, Europe   Native elements       0.9
Africa            Sulfides              0.9
Americas          Halides               0.8
Italy, Europe     Oxides                0.6
Africa            Silicates             0.6
Brazil, Americas  Sulfates              0.6
Americas          Phosphates            0.5
… and 29 more
Expected is how many specimens the region would have, at the whole collection's rate.

Required elements
=================
Element  Specimens  Species held  Listed
O               25            18      44
Si              10             5      15
S                9             8      13
H                8             6      15
C                8             5       9
Ca               7             4      10
Cu               7             5       6
Fe               5             3       8
Pb               5             4       7
F                3             1       2
Al               2             3       8
Sn               2             1       1
Ba               2             1       1
Be               1             1       1
P                1             1       3
Cl               1             1       5
K                1             1       2
V                1             1       1
Zn               1             1       2
Mo               1             1       2
Ag               1             1       1
Sb               1             1       1
U                1             1       1

Optional elements
=================
Element  Specimens  Species held  Listed
Fe               4             3       4
Mg               2             2       2
Zn               2             1       1
H                1             1       1
F                1             1       1
Na               1             1       1
Al               1             1       1
Si               1             1       1
Ca               1             1       1
Ti               1             1       1
The formulas of these species allow the element, but a specimen may have none of it.

Holdings by species
===================
Species       Specimens  Class            Formula
Actinolite            1  Silicates        □Ca2(Mg,Fe)5Si8O22(OH)2
Augite                1  Silicates        (Ca,Na)(Mg,Fe,Al,Ti)(Si,Al)2O6
Azurite               3  Carbonates       Cu3(CO3)2(OH)2
Baryte                2  Sulfates         BaSO4
Beryl                 1  Silicates        Be3Al2Si6O18
Calcite               3  Carbonates       CaCO3
Cassiterite           2  Oxides           SnO2
Cerussite             1  Carbonates       PbCO3
Chalcopyrite          1  Sulfides         CuFeS2
Copper                1  Native elements  Cu
Fluorite              3  Halides          CaF2
Galena                2  Sulfides         PbS
Gypsum                1  Sulfates         CaSO4.2H2O
Magnetite             2  Oxides           Fe²⁺Fe³⁺₂O₄
Malachite             3  Carbonates       Cu2(CO3)(OH)2
Muscovite             1  Silicates        KAl2(AlSi3O10)(OH)2
Pyrite                2  Sulfides         FeS2
Quartz                8  Oxides           SiO2
Silver                1  Native elements  Ag
Smithsonite           1  Carbonates       ZnCO3
Sphalerite            2  Sulfides         (Zn,Fe)S
Stibnite              1  Sulfides         Sb2S3
Sulfur                1  Native elements  S8
Topaz                 1  Silicates        Al2SiO4(F,OH)2
Torbernite            1  Phosphates       Cu(UO2)2(PO4)2·8-12H2O
Vanadinite            1  Phosphates       Pb5(VO4)3Cl
Wulfenite             1  Sulfates         PbMoO4

Unresolved names
================
Name            Specimens  Why
Calamine                1  ambiguous: Smithsonite, Hemimorphite; see 1911.6
Garnet                  1  ambiguous: Almandine, Pyrope; see 1930.1
Green lead ore          1  ambiguous: Pyromorphite, Mimetite; see 1911.7
Limonite                1  a group, with no species listed; see 1967.2
Olivine                 1  ambiguous: Forsterite, Fayalite; see 1930.5
Peacock ore             1  not in the reference list; see 1983.3

Unresolved localities
=====================
Locality                        Specimens  Why
Cornwall                                1  ambiguous: (Cornwall, England, Europe), (Cornwall, Pennsylvania, United
                                           States, Americas); see 1924.4
Norway?                                 1  not in the list of places; see 1983.5
Siberia                                 1  not in the list of places; see 1983.3
Sicily, Italy                           1  matched only as far as Italy, Europe; see 1930.4
Wheal Kitty, Cornwall, England          1  matched only as far as Cornwall, England, Europe; see 1924.2

Entries to check
================
Why                           Specimens  Numbers
No mineral is named                   1  1983.5
No locality is given                  1  1983.4
Several rows have one number          1  1938.2
