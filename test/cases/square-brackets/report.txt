Mineral collection profile
==========================
Specimens                           4
  with one species                  0
  with several species              1
  with no resolved species          3
Specimens with an unresolved name   3
Species listed                     18
  held                              2
  held in a sole example            2

Holdings by class
=================
Class            Specimens  Species held  Listed  Coverage
Native elements          .             .       2        0%  --------------------
Sulfides                 1             1       6       17%  ####----------------
Carbonates               1             1       3       33%  #######-------------
Others                   .             .       7        0%  --------------------
A specimen counts once in each class that it has a species of.

Holdings by region
==================
Region     Specimens  Share  Species
England            4   100%        2
  Cumbria          4   100%        2

Specimens by class and region
=============================
Region     Sulfides  Carbonates
England           1           1
  Cumbria         1           1

Richest places
==============
Place             Species  Specimens
Cumbria, England        2          4

Most repeated species
=====================
None.

Repeats from one place
======================
None.

Sole examples
=============
Species      Specimen  Locality as cataloged
Galena*      2         Cumbria
Smithsonite  2         Cumbria
* An ambiguous name on another specimen could be this species too.

Gaps: missing species
=====================
Class            Missing  Species
Others                 7  Almandine, Fluorite*, Goethite, Hemimorphite, Monazite-(Ce), Pyrope,
                          Quartz*
Sulfides               5  Marcasite, Proustite, Pyrargyrite, Pyrite, Sphalerite
Native elements        2  Gold*, Silver
Carbonates             2  Calcite*, Hydrozincite
* The collection may already have this species, under an ambiguous name.

Gaps: elements that no held species requires
============================================
Element  Missing  Species that require it
Si             4  Almandine, Hemimorphite, Pyrope, Quartz*
Fe             4  Almandine, Goethite, Marcasite, Pyrite
H              3  Goethite, Hemimorphite, Hydrozincite
Ag             3  Proustite, Pyrargyrite, Silver
Al             2  Almandine, Pyrope
Ca             2  Calcite*, Fluorite*
F              1  Fluorite*
Mg             1  Pyrope
P              1  Monazite-(Ce)
As             1  Proustite
… and 3 more

Gaps: regions with no specimens
===============================
Region               Places inside
Derbyshire, England              .
Brazil                           .

Gaps: classes that a region lacks
=================================
None.

Required elements
=================
Element  Specimens  Species held  Listed
C                1             1       3
O                1             1       9
S                1             1       6
Zn               1             1       3
Pb               1             1       1

Optional elements
=================
None.
The formulas of these species allow the element, but a specimen may have none of it.

Holdings by species
===================
Species      Specimens  Class       Formula
Galena               1  Sulfides    PbS
Smithsonite          1  Carbonates  ZnCO3

Labels read in parts
====================
Label                             Specimens  Counted as
Calamine [Smithsonite] on Galena          1  Smithsonite, Galena

Replaced minerals
=================
None.

Unresolved names
================
Name                                      Specimens  Why
Gold                                              1  doubtful: Gold; see 3
Quartz [after Calcite, Fluorite, Galena]          1  doubtful: Galena, Fluorite, Quartz, Calcite; see 1
Silver on Calcite [big                            1  not in the reference list; see 4
[?]                                               1  doubtful; see 3

Unresolved localities
=====================
None.

Entries to check
================
None.
