Mineral collection profile
==========================
Specimens                           5
  with one species                  5
  with several species              0
  with no resolved species          0
Specimens with an unresolved name   0
Species listed                     19
  held                              4
  held in a sole example            3

Holdings by class
=================
Class            Specimens  Species held  Listed  Coverage
Halides                  1             1       1      100%  ####################
(other classes)          2             2      17       12%  ###-----------------
(no class)               2             1       1      100%  ####################
A specimen counts once in each class that it has a species of.
Other classes: Native elements, Sulfides, Oxides, Carbonates, Borates, Phosphates, Silicates

Holdings by region
==================
Region        Specimens  Share  Species
England               2    40%        2
  Cumbria             1    20%        1
  Derbyshire          1    20%        1
Brazil                3    60%        3

Specimens by class and region
=============================
Region        Halides  (other classes)  (no class)
England             1                .           1
  Cumbria           .                .           1
  Derbyshire        1                .           .
Brazil              .                2           1

Richest places
==============
Place   Species  Specimens
Brazil        3          3
… and 2 more

Most repeated species
=====================
Species     Specimens  Share  Places
Whewellite          2    40%       2

Repeats from one place
======================
None.

Sole examples
=============
Species   Specimen  Locality as cataloged
Fluorite  M2        Derbyshire
Pyrope    M5        Brazil
Quartz    M1        Brazil

Gaps: missing species
=====================
Class     Missing  Species
Sulfides        6  Galena, …
… and 5 more

Gaps: elements that no held species requires
============================================
Element  Missing  Species that require it
S              6  Galena, …
… and 11 more

Gaps: regions with no specimens
===============================
None.

Gaps: classes that a region lacks
=================================
Region  Class    Expected
Brazil  Halides       0.6
… and 3 more
Expected is how many specimens the region would have, at the whole collection's rate.

Required elements
=================
Element  Specimens  Species held  Listed
O                2             2       9
Si               2             2       4
F                1             1       1
Mg               1             1       1
Al               1             1       2
Ca               1             1       2

Optional elements
=================
None.
The formulas of these species allow the element, but a specimen may have none of it.

Holdings by species
===================
Species     Specimens  Class       Formula
Fluorite            1  Halides     CaF2
Pyrope              1  Silicates   Mg3Al2(SiO4)3
Quartz              1  Oxides      SiO2
Whewellite          2  (no class)

Unresolved names
================
None.

Unresolved localities
=====================
None.

Entries to check
================
None.
