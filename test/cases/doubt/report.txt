Mineral collection profile
==========================
Specimens                          7
  with one species                 4
  with several species             0
  with no resolved species         3
Specimens with an unresolved name  6
Species listed                     8
  held                             3
  held in a sole example           2

Holdings by class
=================
Class            Specimens  Species held  Listed  Coverage
Native elements          .             .       1        0%  --------------------
Sulfides                 3             2       4       50%  ##########----------
Carbonates               .             .       1        0%  --------------------
Others                   1             1       2       50%  ##########----------
A specimen counts once in each class that it has a species of.

Holdings by region
==================
Region        Specimens  Share  Species
England               5    71%        2
  Cumbria             3    43%        1
  Derbyshire          2    29%        1
Brazil                2    29%        1

Specimens by class and region
=============================
Region        Sulfides  Others
England              3       .
  Cumbria            2       .
  Derbyshire         1       .
Brazil               .       1

Richest places
==============
Place                Species  Specimens
Cumbria, England           1          3
Derbyshire, England        1          2
Brazil                     1          2

Most repeated species
=====================
Species  Specimens  Share  Places
Galena           2    29%       1

Repeats from one place
======================
Species  Specimens  Place
Galena           2  Cumbria, England

Sole examples
=============
Species  Specimen  Locality as cataloged
Pyrite*  3         Derbyshire, England
Quartz   1         Brazil
* An ambiguous name on another specimen could be this species too.

Gaps: missing species
=====================
Class            Missing  Species
Sulfides               2  Marcasite*, Sphalerite*
Native elements        1  Gold*
Carbonates             1  Smithsonite*
Others                 1  Hemimorphite*
* The collection may already have this species, under an ambiguous name.

Gaps: elements that no held species requires
============================================
Element  Missing  Species that require it
Zn             2  Hemimorphite*, Smithsonite*
H              1  Hemimorphite*
C              1  Smithsonite*
Au             1  Gold*

Gaps: regions with no specimens
===============================
None.

Gaps: classes that a region lacks
=================================
Region   Class     Expected
Brazil   Sulfides       0.9
England  Others         0.7
Expected is how many specimens the region would have, at the whole collection's rate.

Required elements
=================
Element  Specimens  Species held  Listed
S                3             2       4
Pb               2             1       1
O                1             1       3
Si               1             1       2
Fe               1             1       2

Optional elements
=================
None.
The formulas of these species allow the element, but a specimen may have none of it.

Holdings by species
===================
Species  Specimens  Class     Formula
Galena           2  Sulfides  PbS
Pyrite           1  Sulfides  FeS2
Quartz           1  Others    SiO2

Labels read in parts
====================
Label                   Specimens  Counted as
Blende (?) with Galena          1  Galena
Gold? in Quartz                 1  Quartz

Replaced minerals
=================
None.

Unresolved names
================
Name                 Specimens  Why
Blende (?)                   1  doubtful: Sphalerite; see 5
Galena?                      1  doubtful: Galena; see 7
Gold?                        1  doubtful: Gold; see 1
Kryptonite?                  1  doubtful; see 6
Marcasite or Pyrite          1  doubtful: Pyrite, Marcasite; see 2
cf. Calamine                 1  doubtful: Smithsonite, Hemimorphite; see 4

Unresolved localities
=====================
None.

Entries to check
================
None.
