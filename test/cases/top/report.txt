Mineral collection profile
==========================
Specimens                          5
  with one species                 4
  with several species             0
  with no resolved species         1
Specimens with an unresolved name  2
Species listed                     5
  held                             2
  held in a sole example           0

Holdings by class
=================
Class            Specimens  Species held  Listed  Coverage
Native elements          .             .       .
Sulfides                 .             .       2        0%  --------------------
Carbonates               .             .       1        0%  --------------------
Others                   4             2       2      100%  ####################
A specimen counts once in each class that it has a species of.

Holdings by region
==================
Region        Specimens  Share  Species
England               5   100%        2
  Cumbria             3    60%        1
  Derbyshire          2    40%        1

Specimens by class and region
=============================
Region        Others
England            4
  Cumbria          2
  Derbyshire       2

Richest places
==============
Place             Species  Specimens
Cumbria, England        1          3
… and 1 more

Most repeated species
=====================
Species   Specimens  Share  Places
Goethite          2    40%       1
… and 1 more

Repeats from one place
======================
Species   Specimens  Place
Goethite          2  Derbyshire, England
… and 1 more

Sole examples
=============
None.

Gaps: missing species
=====================
Class     Missing  Species
Sulfides        2  Marcasite*, …
… and 1 more
* The collection may already have this species, under an ambiguous name.

Gaps: elements that no held species requires
============================================
Element  Missing  Species that require it
S              2  Marcasite*, …
… and 2 more

Gaps: regions with no specimens
===============================
Region  Places inside
Brazil              .

Gaps: classes that a region lacks
=================================
None.

Required elements
=================
Element  Specimens  Species held  Listed
O                4             2       3
H                2             1       1
Si               2             1       1
Fe               2             1       3

Optional elements
=================
None.
The formulas of these species allow the element, but a specimen may have none of it.

Holdings by species
===================
Species   Specimens  Class   Formula
Goethite          2  Others  FeO(OH)
Quartz            2  Others  SiO2

Labels read in parts
====================
Label                  Specimens  Counted as
Goethite after Pyrite          2  Goethite
… and 2 more

Replaced minerals
=================
Name     Specimens  Numbers
Pyrite           2  2, …
Calcite          1  1

Unresolved names
================
Name                 Specimens  Why
Pyrite or Marcasite          2  doubtful: Pyrite, …; see 4, …

Unresolved localities
=====================
None.

Entries to check
================
None.
