Mineral collection profile
==========================
Specimens                           2
  with one species                  2
  with several species              0
  with no resolved species          0
Specimens with an unresolved name   0
Species listed                     18
  held                              2
  held in a sole example            2

Holdings by class
=================
Class            Specimens  Species held  Listed  Coverage
Native elements          .             .       2        0%  --------------------
Sulfides                 1             1       6       17%  ####----------------
Oxides                   1             1       2       50%  ##########----------
(other classes)          .             .       8        0%  --------------------
A specimen counts once in each class that it has a species of.
Other classes: Halides, Carbonates, Borates, Phosphates, Silicates

Holdings by region
==================
Region     Specimens  Share  Species
England            1    50%        1
  Cumbria          1    50%        1
Brazil             1    50%        1

Specimens by class and region
=============================
Region     Sulfides  Oxides
England           1       .
  Cumbria         1       .
Brazil            .       1

Richest places
==============
Place             Species  Specimens
Cumbria, England        1          1
Brazil                  1          1

Most repeated species
=====================
None.

Repeats from one place
======================
None.

Sole examples
=============
Species  Specimen  Locality as cataloged
Galena   M1        Cumbria
Quartz   M2        Brazil

Gaps: missing species
=====================
Class            Missing  Species
Sulfides               5  Marcasite, Proustite, Pyrargyrite, Pyrite, Sphalerite
Carbonates             3  Calcite, Hydrozincite, Smithsonite
Silicates              3  Almandine, Hemimorphite, Pyrope
Native elements        2  Gold, Silver
Halides                1  Fluorite
Oxides                 1  Goethite
Phosphates             1  Monazite-(Ce)

Gaps: elements that no held species requires
============================================
Element  Missing  Species that require it
Fe             4  Almandine, Goethite, Marcasite, Pyrite
H              3  Goethite, Hemimorphite, Hydrozincite
C              3  Calcite, Hydrozincite, Smithsonite
Zn             3  Hemimorphite, Hydrozincite, Smithsonite
Ag             3  Proustite, Pyrargyrite, Silver
Al             2  Almandine, Pyrope
Ca             2  Calcite, Fluorite
F              1  Fluorite
Mg             1  Pyrope
P              1  Monazite-(Ce)
… and 4 more

Gaps: regions with no specimens
===============================
Region               Places inside
Derbyshire, England              .

Gaps: classes that a region lacks
=================================
Region   Class     Expected
England  Oxides         0.5
Brazil   Sulfides       0.5
Expected is how many specimens the region would have, at the whole collection's rate.

Required elements
=================
Element  Specimens  Species held  Listed
O                1             1       9
Si               1             1       4
S                1             1       6
Pb               1             1       1

Optional elements
=================
None.
The formulas of these species allow the element, but a specimen may have none of it.

Holdings by species
===================
Species  Specimens  Class     Formula
Galena           1  Sulfides  PbS
Quartz           1  Oxides    SiO2

Unresolved names
================
None.

Unresolved localities
=====================
None.

Entries to check
================
None.
