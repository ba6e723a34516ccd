Mineral collection profile
==========================
Specimens                          5
  with one species                 3
  with several species             1
  with no resolved species         1
Specimens with an unresolved name  3
Species listed                     6
  held                             4
  held in a sole example           3

Holdings by class
=================
Class            Specimens  Species held  Listed  Coverage
Native elements          .             .       1        0%  --------------------
Sulfides                 2             2       3       67%  ##############------
Carbonates               .             .       .
Others                   3             2       2      100%  ####################
A specimen counts once in each class that it has a species of.

Holdings by region
==================
Region  Specimens  Share  Species
Brazil          5   100%        4

Specimens by class and region
=============================
Region  Sulfides  Others
Brazil         2       3

Richest places
==============
Place   Species  Specimens
Brazil        4          5

Most repeated species
=====================
Species  Specimens  Share  Places
Quartz           2    40%       1

Repeats from one place
======================
Species  Specimens  Place
Quartz           2  Brazil

Sole examples
=============
Species        Specimen  Locality as cataloged
Galena         2         Brazil
Monazite-(Ce)  1         Brazil
Pyrite         4         Brazil

Gaps: missing species
=====================
Class            Missing  Species
Native elements        1  Gold*
Sulfides               1  Marcasite*
* The collection may already have this species, under an ambiguous name.

Gaps: elements that no held species requires
============================================
Element  Missing  Species that require it
Au             1  Gold*

Gaps: regions with no specimens
===============================
Region   Places inside
England              2

Gaps: classes that a region lacks
=================================
None.

Required elements
=================
Element  Specimens  Species held  Listed
O                3             2       2
Si               2             1       1
S                2             2       3
P                1             1       1
Fe               1             1       2
Ce               1             1       1
Pb               1             1       1

Optional elements
=================
None.
The formulas of these species allow the element, but a specimen may have none of it.

Holdings by species
===================
Species        Specimens  Class     Formula
Galena                 1  Sulfides  PbS
Monazite-(Ce)          1  Others    CePO4
Pyrite                 1  Sulfides  FeS2
Quartz                 2  Others    SiO2

Labels read in parts
====================
Label                   Specimens  Counted as
Monazite-[Ce]                   1  Monazite-(Ce)
Ore [old] on Quartz             1  Galena, Quartz
Pyrite, (or Marcasite)          1  Pyrite
Quartz, Gold, ?                 1  Quartz

Replaced minerals
=================
None.

Unresolved names
================
Name            Specimens  Why
(or Marcasite)          1  doubtful: Marcasite; see 4
?                       1  doubtful; see 5
Gold                    1  doubtful: Gold; see 5
Ore (old)               1  doubtful; see 3

Unresolved localities
=====================
None.

Entries to check
================
None.
