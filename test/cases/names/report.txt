Mineral collection profile
==========================
Specimens                          8
  with one species                 4
  with several species             1
  with no resolved species         3
Specimens with an unresolved name  6
Species listed                     7
  held                             4
  held in a sole example           3

Holdings by class
=================
Class            Specimens  Species held  Listed  Coverage
Native elements          .             .       1        0%  --------------------
Sulfides                 1             1       3       33%  #######-------------
Carbonates               3             1       1      100%  ####################
Others                   2             2       2      100%  ####################
A specimen counts once in each class that it has a species of.

Holdings by region
==================
Region        Specimens  Share  Species
England               5    63%        3
  Cumbria             2    25%        1
  Derbyshire          3    38%        3
Brazil                3    38%        1

Specimens by class and region
=============================
Region        Sulfides  Carbonates  Others
England              1           3       1
  Cumbria            .           1       .
  Derbyshire         1           2       1
Brazil               .           .       1

Richest places
==============
Place                Species  Specimens
Derbyshire, England        3          3
Cumbria, England           1          2
Brazil                     1          3

Most repeated species
=====================
Species  Specimens  Share  Places
Calcite          3    38%       2

Repeats from one place
======================
Species  Specimens  Place
Calcite          2  Derbyshire, England

Sole examples
=============
Species        Specimen  Locality as cataloged
Galena         4         Derbyshire, England
Monazite-(Ce)  6         Brazil
Quartz         5         Derbyshire, England

Gaps: missing species
=====================
Class            Missing  Species
Sulfides               2  Proustite*, Pyrargyrite*
Native elements        1  Silver
* The collection may already have this species, under an ambiguous name.

Gaps: elements that no held species requires
============================================
Element  Missing  Species that require it
Ag             3  Proustite*, Pyrargyrite*, Silver
As             1  Proustite*
Sb             1  Pyrargyrite*

Gaps: regions with no specimens
===============================
None.

Gaps: classes that a region lacks
=================================
Region            Class       Expected
Brazil            Carbonates       1.1
Cumbria, England  Others           0.5
Brazil            Sulfides         0.4
Cumbria, England  Sulfides         0.3
Expected is how many specimens the region would have, at the whole collection's rate.

Required elements
=================
Element  Specimens  Species held  Listed
O                5             3       3
C                3             1       1
Ca               3             1       1
Si               1             1       1
P                1             1       1
S                1             1       3
Ce               1             1       1
Pb               1             1       1

Optional elements
=================
None.
The formulas of these species allow the element, but a specimen may have none of it.

Holdings by species
===================
Species        Specimens  Class       Formula
Calcite                3  Carbonates  CaCO3
Galena                 1  Sulfides    PbS
Monazite-(Ce)          1  Others      CePO4
Quartz                 1  Others      SiO2

Labels read in parts
====================
Label                            Specimens  Counted as
Galena on cone in cone                   1  Galena, Calcite
Massive Galena with Quartz               1  Quartz
Monazite-(Ce) and Monazite-(La)          1  Monazite-(Ce)
Silver, ruby on Calcite                  1  Calcite

Replaced minerals
=================
None.

Unresolved names
================
Name                         Specimens  Why
Silver, ruby                         2  ambiguous: Proustite, Pyrargyrite; see 1, 2
Calcite on Quartz (Amethyst          1  not in the reference list; see 7
Massive Galena                       1  not in the reference list; see 5
Monazite-(La)                        1  not in the reference list; see 6
with                                 1  not in the reference list; see 8

Unresolved localities
=====================
None.

Entries to check
================
None.
