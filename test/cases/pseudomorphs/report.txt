Mineral collection profile
==========================
Specimens                          6
  with one species                 4
  with several species             2
  with no resolved species         0
Specimens with an unresolved name  1
Species listed                     8
  held                             3
  held in a sole example           1

Holdings by class
=================
Class            Specimens  Species held  Listed  Coverage
Native elements          .             .       .
Sulfides                 .             .       3        0%  --------------------
Carbonates               1             1       2       50%  ##########----------
Others                   6             2       3       67%  ##############------
A specimen counts once in each class that it has a species of.

Holdings by region
==================
Region        Specimens  Share  Species
England               5    83%        3
  Cumbria             3    50%        3
  Derbyshire          2    33%        2
Brazil                1    17%        1

Specimens by class and region
=============================
Region        Carbonates  Others
England                1       5
  Cumbria              1       3
  Derbyshire           .       2
Brazil                 .       1

Richest places
==============
Place                Species  Specimens
Cumbria, England           3          3
Derbyshire, England        2          2
Brazil                     1          1

Most repeated species
=====================
Species   Specimens  Share  Places
Quartz            4    67%       3
Goethite          3    50%       2

Repeats from one place
======================
Species   Specimens  Place
Goethite          2  Derbyshire, England
Quartz            2  Cumbria, England

Sole examples
=============
Species  Specimen  Locality as cataloged
Calcite  3         Cumberland

Gaps: missing species
=====================
Class       Missing  Species
Sulfides          3  Galena, Marcasite*, Pyrite
Carbonates        1  Smithsonite
Others            1  Hemimorphite
* The collection may already have this species, under an ambiguous name.

Gaps: elements that no held species requires
============================================
Element  Missing  Species that require it
S              3  Galena, Marcasite*, Pyrite
Zn             2  Hemimorphite, Smithsonite
Pb             1  Galena

Gaps: regions with no specimens
===============================
None.

Gaps: classes that a region lacks
=================================
Region               Class       Expected
Derbyshire, England  Carbonates       0.3
Brazil               Carbonates       0.2
Expected is how many specimens the region would have, at the whole collection's rate.

Required elements
=================
Element  Specimens  Species held  Listed
O                6             3       5
Si               4             1       2
H                3             1       2
Fe               3             1       3
C                1             1       2
Ca               1             1       1

Optional elements
=================
None.
The formulas of these species allow the element, but a specimen may have none of it.

Holdings by species
===================
Species   Specimens  Class       Formula
Calcite           1  Carbonates  CaCO3
Goethite          3  Others      FeO(OH)
Quartz            4  Others      SiO2

Labels read in parts
====================
Label                                                       Specimens  Counted as
Goethite after Galena?                                              1  Goethite
Goethite after Pyrite                                               1  Goethite
Goethite pseudomorph after pyrite and Marcasite, on Quartz          1  Goethite, Quartz
Quartz after Calamine                                               1  Quartz
Quartz after wood                                                   1  Quartz
Quartz ps. after Calcite                                            1  Quartz

Replaced minerals
=================
Name      Specimens  Numbers
Pyrite            2  1, 2
Calamine          1  6
Calcite           1  3
Galena?           1  5
wood              1  4

Unresolved names
================
Name       Specimens  Why
Marcasite          1  doubtful: Marcasite; see 2

Unresolved localities
=====================
None.

Entries to check
================
None.
