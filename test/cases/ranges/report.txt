Mineral collection profile
==========================
Specimens                          2
  with one species                 0
  with several species             2
  with no resolved species         0
Specimens with an unresolved name  0
Species listed                     5
  held                             4
  held in a sole example           4

Holdings by class
=================
Class     Specimens  Species held  Listed  Coverage
Hydrates          1             1       2       50%  ##########----------
Carbides          2             2       2      100%  ####################
Sulfides          1             1       1      100%  ####################
A specimen counts once in each class that it has a species of.

Holdings by region
==================
Region   Specimens  Share  Species
England          1    50%        2
Brazil           1    50%        2

Specimens by class and region
=============================
Region   Hydrates  Carbides  Sulfides
England         1         1         .
Brazil          .         1         1

Richest places
==============
Place    Species  Specimens
England        2          1
Brazil         2          1

Most repeated species
=====================
None.

Repeats from one place
======================
None.

Sole examples
=============
Species     Specimen  Locality as cataloged
Cohenite    1         Brazil
Digenite    1         Brazil
Edscottite  2         England
Gypsum      2         England

Gaps: missing species
=====================
Class     Missing  Species
Hydrates        1  Epsomite

Gaps: elements that no held species requires
============================================
Element  Missing  Species that require it
Mg             1  Epsomite

Gaps: regions with no specimens
===============================
Region               Places inside
Cumbria, England                 .
Derbyshire, England              .

Gaps: classes that a region lacks
=================================
Region   Class     Expected
England  Sulfides       0.5
Brazil   Hydrates       0.5
Expected is how many specimens the region would have, at the whole collection's rate.

Required elements
=================
Element  Specimens  Species held  Listed
C                2             2       2
S                2             2       3
Fe               2             2       2
H                1             1       2
O                1             1       2
Ca               1             1       1
Cu               1             1       1

Optional elements
=================
None.
The formulas of these species allow the element, but a specimen may have none of it.

Holdings by species
===================
Species     Specimens  Class     Formula
Cohenite            1  Carbides  Fe3C
Digenite            1  Sulfides  Cu1.8-2S
Edscottite          1  Carbides  Fe(2-3)C
Gypsum              1  Hydrates  CaSO4·2H2O

Unresolved names
================
None.

Unresolved localities
=====================
None.

Entries to check
================
None.
