Mineral collection profile
==========================
Specimens                          8
  with one species                 4
  with several species             1
  with no resolved species         3
Specimens with an unresolved name  4
Species listed                     7
  held                             3
  held in a sole example           2

Holdings by class
=================
Class            Specimens  Species held  Listed  Coverage
Native elements          .             .       .
Sulfides                 .             .       .
Carbonates               1             1       3       33%  #######-------------
Others                   5             2       4       50%  ##########----------
A specimen counts once in each class that it has a species of.

Holdings by region
==================
Region        Specimens  Share  Species
England               4    50%        2
  Cumbria             2    25%        2
  Derbyshire          2    25%        .
Brazil                4    50%        2

Specimens by class and region
=============================
Region        Carbonates  Others
England                1       1
  Cumbria              1       1
  Derbyshire           .       .
Brazil                 .       4

Richest places
==============
Place             Species  Specimens
Cumbria, England        2          2
Brazil                  2          4

Most repeated species
=====================
Species  Specimens  Share  Places
Quartz           4    50%       2

Repeats from one place
======================
Species  Specimens  Place
Quartz           3  Brazil

Sole examples
=============
Species       Specimen  Locality as cataloged
Almandine     4         Brazil
Smithsonite*  5         Cumberland
* An ambiguous name on another specimen could be this species too.

Gaps: missing species
=====================
Class       Missing  Species
Carbonates        2  Calcite*, Hydrozincite*
Others            2  Hemimorphite*, Pyrope
* The collection may already have this species, under an ambiguous name.

Gaps: elements that no held species requires
============================================
Element  Missing  Species that require it
H              2  Hemimorphite*, Hydrozincite*
Mg             1  Pyrope
Ca             1  Calcite*

Gaps: regions with no specimens
===============================
None.

Gaps: classes that a region lacks
=================================
Region               Class       Expected
Derbyshire, England  Others           1.3
Brazil               Carbonates       0.5
Derbyshire, England  Carbonates       0.3
Expected is how many specimens the region would have, at the whole collection's rate.

Required elements
=================
Element  Specimens  Species held  Listed
O                5             3       7
Si               5             2       4
C                1             1       3
Al               1             1       2
Fe               1             1       1
Zn               1             1       3

Optional elements
=================
None.
The formulas of these species allow the element, but a specimen may have none of it.

Holdings by species
===================
Species      Specimens  Class       Formula
Almandine            1  Others      Fe3Al2(SiO4)3
Quartz               4  Others      SiO2
Smithsonite          1  Carbonates  ZnCO3

Labels read in parts
====================
Label                             Specimens  Counted as
Amethyst (Quartz)                         1  Quartz
Calamine (Smithsonite) on Quartz          1  Smithsonite, Quartz
Garnet (var. Almandine)                   1  Almandine
Quartz var. Amethyst                      1  Quartz
Quartz, var. Smoky                        1  Quartz

Replaced minerals
=================
None.

Unresolved names
================
Name                   Specimens  Why
Calamine (Zinc bloom)          1  doubtful: Smithsonite, Hydrozincite, Hemimorphite; see 6
Calcite (twinned)              1  doubtful: Calcite; see 8
Quartz (Calcite)               1  doubtful: Quartz, Calcite; see 7
Smoky                          1  not in the reference list; see 3

Unresolved localities
=====================
None.

Entries to check
================
None.
