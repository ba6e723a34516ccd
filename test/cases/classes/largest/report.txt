Mineral collection profile
==========================
Specimens                          10
  with one species                  6
  with several species              3
  with no resolved species          1
Specimens with an unresolved name   1
Species listed                     18
  held                              9
  held in a sole example            7

Holdings by class
=================
Class            Specimens  Species held  Listed  Coverage
Sulfides                 3             3       6       50%  ##########----------
Carbonates               4             2       3       67%  ##############------
(other classes)          4             4       9       44%  #########-----------
A specimen counts once in each class that it has a species of.
Other classes: Native elements, Halides, Oxides, Borates, Phosphates, Silicates

Holdings by region
==================
Region        Specimens  Share  Species
England               7    70%        6
  Cumbria             3    30%        3
  Derbyshire          3    30%        4
Brazil                2    20%        2
(no place)            1    10%        1

Specimens by class and region
=============================
Region        Sulfides  Carbonates  (other classes)
England              3           4                1
  Cumbria            1           1                .
  Derbyshire         2           2                1
Brazil               .           .                2

Richest places
==============
Place                Species  Specimens
Derbyshire, England        4          3
Cumbria, England           3          3
Brazil                     2          2
England                    1          1

Most repeated species
=====================
Species  Specimens  Share  Places
Calcite          3    30%       2
Galena           2    20%       2

Repeats from one place
======================
Species  Specimens  Place
Calcite          2  Derbyshire, England

Sole examples
=============
Species       Specimen  Locality as cataloged
Almandine     M9
Fluorite      M6        Derbyshire
Gold          M8        Brazil
Pyrite        M2        Derbyshire
Quartz        M7        Brazil
Smithsonite*  M5        England
Sphalerite    M1        Cumberland
* An ambiguous name on another specimen could be this species too.

Gaps: missing species
=====================
Class            Missing  Species
Sulfides               3  Marcasite, Proustite, Pyrargyrite
Silicates              2  Hemimorphite*, Pyrope
Native elements        1  Silver
Oxides                 1  Goethite
Carbonates             1  Hydrozincite
Phosphates             1  Monazite-(Ce)
* The collection may already have this species, under an ambiguous name.

Gaps: elements that no held species requires
============================================
Element  Missing  Species that require it
H              3  Goethite, Hemimorphite*, Hydrozincite
Ag             3  Proustite, Pyrargyrite, Silver
Mg             1  Pyrope
P              1  Monazite-(Ce)
As             1  Proustite
Sb             1  Pyrargyrite
Ce             1  Monazite-(Ce)

Gaps: regions with no specimens
===============================
None.

Gaps: classes that a region lacks
=================================
Region            Class            Expected
Brazil            Carbonates            0.8
England           Native elements       0.7
England           Oxides                0.7
England           Silicates             0.7
Brazil            Sulfides              0.6
Cumbria, England  Halides               0.3
Brazil            Halides               0.2
Brazil            Silicates             0.2
Expected is how many specimens the region would have, at the whole collection's rate.

Required elements
=================
Element  Specimens  Species held  Listed
O                6             4       9
C                4             2       3
S                3             3       6
Ca               3             2       2
Si               2             2       4
Fe               2             2       4
Pb               2             1       1
F                1             1       1
Al               1             1       2
Zn               1             1       3
Au               1             1       1

Optional elements
=================
Element  Specimens  Species held  Listed
Fe               1             1       1
Zn               1             1       1
The formulas of these species allow the element, but a specimen may have none of it.

Holdings by species
===================
Species      Specimens  Class            Formula
Almandine            1  Silicates        Fe3Al2(SiO4)3
Calcite              3  Carbonates       CaCO3
Fluorite             1  Halides          CaF2
Galena               2  Sulfides         PbS
Gold                 1  Native elements  Au
Pyrite               1  Sulfides         FeS2
Quartz               1  Oxides           SiO2
Smithsonite          1  Carbonates       ZnCO3
Sphalerite           1  Sulfides         (Zn,Fe)S

Unresolved names
================
Name      Specimens  Why
Calamine          1  ambiguous: Smithsonite, Hemimorphite; see M10

Unresolved localities
=====================
None.

Entries to check
================
Why                   Specimens  Numbers
No locality is given          1  M9
