Mineral collection profile
==========================
Specimens                           4
  with one species                  4
  with several species              0
  with no resolved species          0
Specimens with an unresolved name   0
Species listed                     18
  held                              4
  held in a sole example            4

Holdings by class
=================
Class            Specimens  Species held  Listed  Coverage
Native elements          .             .       2        0%  --------------------
Sulfides                 2             2       6       33%  #######-------------
Carbonates               1             1       3       33%  #######-------------
Others                   1             1       7       14%  ###-----------------
A specimen counts once in each class that it has a species of.

Holdings by region
==================
Region        Specimens  Share  Species
England               2    50%        2
  Cumbria             1    25%        1
  Derbyshire          1    25%        1
Brazil                1    25%        1
(no place)            1    25%        1

Specimens by class and region
=============================
Region        Sulfides  Carbonates  Others
England              2           .       .
  Cumbria            1           .       .
  Derbyshire         1           .       .
Brazil               .           .       1

Richest places
==============
Place             Species  Specimens
Cumbria, England        1          1
… and 2 more

Most repeated species
=====================
None.

Repeats from one place
======================
None.

Sole examples
=============
Species  Specimen  Locality as cataloged
Calcite  5
Galena   4         Cumbria
Pyrite   7         Derbyshire
Quartz   1         Brazil

Gaps: missing species
=====================
Class   Missing  Species
Others        6  Almandine, …
… and 3 more

Gaps: elements that no held species requires
============================================
Element  Missing  Species that require it
H              3  Goethite, …
… and 10 more

Gaps: regions with no specimens
===============================
None.

Gaps: classes that a region lacks
=================================
Region   Class       Expected
England  Carbonates       0.5
… and 3 more
Expected is how many specimens the region would have, at the whole collection's rate.

Required elements
=================
Element  Specimens  Species held  Listed
O                2             2       9
S                2             2       6
C                1             1       3
Si               1             1       4
Ca               1             1       2
Fe               1             1       4
Pb               1             1       1

Optional elements
=================
None.
The formulas of these species allow the element, but a specimen may have none of it.

Holdings by species
===================
Species  Specimens  Class       Formula
Calcite          1  Carbonates  CaCO3
Galena           1  Sulfides    PbS
Pyrite           1  Sulfides    FeS2
Quartz           1  Others      SiO2

Unresolved names
================
None.

Unresolved localities
=====================
None.

Entries to check
================
Why                         Specimens  Numbers
No locality is given                1  5
A cell may hide other rows          2  1, 7
