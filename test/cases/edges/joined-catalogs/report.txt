Mineral collection profile
==========================
Specimens                          4
  with one species                 2
  with several species             0
  with no resolved species         2
Specimens with an unresolved name  2
Species listed                     2
  held                             2
  held in a sole example           2

Holdings by class
=================
Class            Specimens  Species held  Listed  Coverage
Native elements          .             .       .
Sulfides                 2             2       2      100%  ####################
Carbonates               .             .       .
Others                   .             .       .
A specimen counts once in each class that it has a species of.

Holdings by region
==================
Region      Specimens  Share  Species
England             1    25%        1
  Cumbria           1    25%        1
Brazil              2    50%        1
(no place)          1    25%        .

Specimens by class and region
=============================
Region     Sulfides
England           1
  Cumbria         1
Brazil            1

Richest places
==============
Place             Species  Specimens
Cumbria, England        1          1
Brazil                  1          2

Most repeated species
=====================
None.

Repeats from one place
======================
None.

Sole examples
=============
Species      Specimen  Locality as cataloged
Galena*      A 2       Brazil
Sphalerite*  A 1       Cumberland
* An ambiguous name on another specimen could be this species too.

Gaps: missing species
=====================
None.

Gaps: elements that no held species requires
============================================
None.

Gaps: regions with no specimens
===============================
Region               Places inside
Derbyshire, England              .

Gaps: classes that a region lacks
=================================
None.

Required elements
=================
Element  Specimens  Species held  Listed
S                2             2       2
Pb               1             1       1

Optional elements
=================
Element  Specimens  Species held  Listed
Fe               1             1       1
Zn               1             1       1
The formulas of these species allow the element, but a specimen may have none of it.

Holdings by species
===================
Species     Specimens  Class     Formula
Galena              1  Sulfides  PbS
Sphalerite          1  Sulfides  (Zn,Fe)S

Unresolved names
================
Name      Specimens  Why
Glanz             1  ambiguous: Sphalerite, Galena; see A 3
Minerals          1  not in the reference list; see Number

Unresolved localities
=====================
Locality  Specimens  Why
Locality          1  not in the list of places; see Number

Entries to check
================
None.
