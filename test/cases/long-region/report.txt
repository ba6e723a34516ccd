Mineral collection profile
==========================
Specimens                           3
  with one species                  3
  with several species              0
  with no resolved species          0
Specimens with an unresolved name   0
Species listed                     18
  held                              1
  held in a sole example            0

Holdings by class
=================
Class            Specimens  Species held  Listed  Coverage
Native elements          3             1       2       50%  ##########----------
Sulfides                 .             .       6        0%  --------------------
Carbonates               .             .       3        0%  --------------------
Others                   .             .       7        0%  --------------------
A specimen counts once in each class that it has a species of.

Holdings by region
==================
Region                                                               Specimens  Share  Species
Africa                                                                       3   100%        1
  Saint Helena and Ascension and Tristan da Cunha (British Overseas          1    33%        1
  Territory)
  Namibia                                                                    2    67%        1

Specimens by class and region
=============================
Region                                                               Native elements
Africa                                                                             3
  Saint Helena and Ascension and Tristan da Cunha (British Overseas                1
  Territory)
  Namibia                                                                          2

Richest places
==============
Place                                                              Species  Specimens
Saint Helena and Ascension and Tristan da Cunha (British Overseas        1          1
Territory), Africa
Namibia, Africa                                                          1          2

Most repeated species
=====================
Species  Specimens  Share  Places
Gold             3   100%       2

Repeats from one place
======================
Species  Specimens  Place
Gold             2  Namibia, Africa

Sole examples
=============
None.

Gaps: missing species
=====================
Class            Missing  Species
Others                 7  Almandine, Fluorite, Goethite, Hemimorphite, Monazite-(Ce), Pyrope,
                          Quartz
Sulfides               6  Galena, Marcasite, Proustite, Pyrargyrite, Pyrite, Sphalerite
Carbonates             3  Calcite, Hydrozincite, Smithsonite
Native elements        1  Silver

Gaps: elements that no held species requires
============================================
Element  Missing  Species that require it
O              9  Almandine, Calcite, Goethite, Hemimorphite, Hydrozincite, Monazite-(Ce),
                  Pyrope, Quartz, Smithsonite
S              6  Galena, Marcasite, Proustite, Pyrargyrite, Pyrite, Sphalerite
Si             4  Almandine, Hemimorphite, Pyrope, Quartz
Fe             4  Almandine, Goethite, Marcasite, Pyrite
H              3  Goethite, Hemimorphite, Hydrozincite
C              3  Calcite, Hydrozincite, Smithsonite
Zn             3  Hemimorphite, Hydrozincite, Smithsonite
Ag             3  Proustite, Pyrargyrite, Silver
Al             2  Almandine, Pyrope
Ca             2  Calcite, Fluorite
… and 7 more

Gaps: regions with no specimens
===============================
None.

Gaps: classes that a region lacks
=================================
None.

Required elements
=================
Element  Specimens  Species held  Listed
Au               3             1       1

Optional elements
=================
None.
The formulas of these species allow the element, but a specimen may have none of it.

Holdings by species
===================
Species  Specimens  Class            Formula
Gold             3  Native elements  Au

Unresolved names
================
None.

Unresolved localities
=====================
None.

Entries to check
================
None.
