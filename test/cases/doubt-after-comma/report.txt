Mineral collection profile
==========================
Specimens                           7
  with one species                  4
  with several species              0
  with no resolved species          3
Specimens with an unresolved name   7
Species listed                     18
  held                              4
  held in a sole example            4

Holdings by class
=================
Class            Specimens  Species held  Listed  Coverage
Native elements          1             1       2       50%  ##########----------
Sulfides                 .             .       6        0%  --------------------
Carbonates               1             1       3       33%  #######-------------
Others                   2             2       7       29%  ######--------------
A specimen counts once in each class that it has a species of.

Holdings by region
==================
Region     Specimens  Share  Species
England            7   100%        4
  Cumbria          7   100%        4

Specimens by class and region
=============================
Region     Native elements  Carbonates  Others
England                  1           1       2
  Cumbria                1           1       2

Richest places
==============
Place             Species  Specimens
Cumbria, England        4          7

Most repeated species
=====================
None.

Repeats from one place
======================
None.

Sole examples
=============
Species   Specimen  Locality as cataloged
Calcite   4         Cumbria
Fluorite  6         Cumbria
Goethite  7         Cumbria
Silver    5         Cumbria

Gaps: missing species
=====================
Class            Missing  Species
Sulfides               6  Galena*, Marcasite*, Proustite, Pyrargyrite, Pyrite*, Sphalerite*
Others                 5  Almandine, Hemimorphite, Monazite-(Ce), Pyrope, Quartz
Carbonates             2  Hydrozincite, Smithsonite
Native elements        1  Gold*
* The collection may already have this species, under an ambiguous name.

Gaps: elements that no held species requires
============================================
Element  Missing  Species that require it
S              6  Galena*, Marcasite*, Proustite, Pyrargyrite, Pyrite*, Sphalerite*
Si             4  Almandine, Hemimorphite, Pyrope, Quartz
Zn             3  Hemimorphite, Hydrozincite, Smithsonite
Al             2  Almandine, Pyrope
Mg             1  Pyrope
P              1  Monazite-(Ce)
As             1  Proustite
Sb             1  Pyrargyrite
Ce             1  Monazite-(Ce)
Au             1  Gold*
… and 1 more

Gaps: regions with no specimens
===============================
Region               Places inside
Derbyshire, England              .
Brazil                           .

Gaps: classes that a region lacks
=================================
None.

Required elements
=================
Element  Specimens  Species held  Listed
O                2             2       9
Ca               2             2       2
H                1             1       3
C                1             1       3
F                1             1       1
Fe               1             1       4
Ag               1             1       3

Optional elements
=================
None.
The formulas of these species allow the element, but a specimen may have none of it.

Holdings by species
===================
Species   Specimens  Class            Formula
Calcite           1  Carbonates       CaCO3
Fluorite          1  Others           CaF2
Goethite          1  Others           FeO(OH)
Silver            1  Native elements  Ag

Labels read in parts
====================
Label                                      Specimens  Counted as
Calcite on Galena, altered to Smithsonite          1  Calcite
Fluorite, Blende?                                  1  Fluorite
Goethite after Pyrite, or Marcasite                1  Goethite
Silver with ?                                      1  Silver

Replaced minerals
=================
Name    Specimens  Numbers
Pyrite          1  7

Unresolved names
================
Name                    Specimens  Why
?                               2  doubtful; see 2, 5
Pyrite                          2  doubtful: Pyrite; see 1, 3
or Marcasite                    2  doubtful: Marcasite; see 1, 7
Blende?                         1  doubtful: Sphalerite; see 6
Galena                          1  doubtful: Galena; see 4
Gold                            1  doubtful: Gold; see 2
altered to Smithsonite          1  not in the reference list; see 4
replaced by Goethite            1  not in the reference list; see 3

Unresolved localities
=====================
None.

Entries to check
================
None.
