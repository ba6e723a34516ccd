Mineral collection profile
==========================
Specimens                          6
  with one species                 1
  with several species             0
  with no resolved species         5
Specimens with an unresolved name  6
Species listed                     7
  held                             1
  held in a sole example           1

Holdings by class
=================
Class            Specimens  Species held  Listed  Coverage
Native elements          .             .       1        0%  --------------------
Sulfides                 1             1       2       50%  ##########----------
Carbonates               .             .       2        0%  --------------------
Others                   .             .       2        0%  --------------------
A specimen counts once in each class that it has a species of.

Holdings by region
==================
Region        Specimens  Share  Species
England               5    83%        1
  Cumbria             3    50%        1
  Derbyshire          2    33%        .
Brazil                1    17%        .

Specimens by class and region
=============================
Region        Sulfides
England              1
  Cumbria            1
  Derbyshire         .
Brazil               .

Richest places
==============
Place             Species  Specimens
Cumbria, England        1          3

Most repeated species
=====================
None.

Repeats from one place
======================
None.

Sole examples
=============
Species  Specimen  Locality as cataloged
Galena   4         Cumberland

Gaps: missing species
=====================
Class            Missing  Species
Carbonates             2  Calcite, Smithsonite
Others                 2  Fluorite, Hemimorphite
Native elements        1  Gold
Sulfides               1  Sphalerite

Gaps: elements that no held species requires
============================================
Element  Missing  Species that require it
O              3  Calcite, Hemimorphite, Smithsonite
C              2  Calcite, Smithsonite
Ca             2  Calcite, Fluorite
Zn             2  Hemimorphite, Smithsonite
H              1  Hemimorphite
F              1  Fluorite
Si             1  Hemimorphite
Au             1  Gold

Gaps: regions with no specimens
===============================
None.

Gaps: classes that a region lacks
=================================
Region               Class     Expected
Derbyshire, England  Sulfides       0.3
Brazil               Sulfides       0.2
Expected is how many specimens the region would have, at the whole collection's rate.

Required elements
=================
Element  Specimens  Species held  Listed
S                1             1       2
Pb               1             1       1

Optional elements
=================
None.
The formulas of these species allow the element, but a specimen may have none of it.

Holdings by species
===================
Species  Specimens  Class     Formula
Galena           1  Sulfides  PbS

Unresolved names
================
Name                             Specimens  Why
Calcite on Fluorspar                     2  not in the reference list; see 1, 2
Calamine with Galena                     1  not in the reference list; see 6
Galena & Sphalerite with Blende          1  not in the reference list; see 4
Galena, Blende, and Calcite              1  not in the reference list; see 3
Gold in matrix                           1  not in the reference list; see 5

Unresolved localities
=====================
None.

Entries to check
================
Why                           Specimens  Numbers
Several rows have one number          1  1
