Mineral collection profile
==========================
Specimens                          8
  with one species                 8
  with several species             0
  with no resolved species         0
Specimens with an unresolved name  0
Species listed                     8
  held                             8
  held in a sole example           8

Holdings by class
=================
Class              Specimens  Species held  Listed  Coverage
Alloys                     1             1       1      100%  ####################
Sulfides                   1             1       1      100%  ####################
Perhaps fluorides          1             1       1      100%  ####################
Vanadates                  .             .       .
Sulfates                   1             1       1      100%  ####################
Halides                    1             1       1      100%  ####################
Oxides                     3             3       3      100%  ####################
A specimen counts once in each class that it has a species of.

Holdings by region
==================
Region  Specimens  Share  Species
Brazil          8   100%        8

Specimens by class and region
=============================
Region  Alloys  Sulfides  Perhaps fluorides  Sulfates  Halides  Oxides
Brazil       1         1                  1         1        1       3

Richest places
==============
Place   Species  Specimens
Brazil        8          8

Most repeated species
=====================
None.

Repeats from one place
======================
None.

Sole examples
=============
Species     Specimen  Locality as cataloged
Apatite     3         Brazil
Awaruite    1         Brazil
Gypsum      4         Brazil
Hollandite  5         Brazil
Limonite    6         Brazil
Pyrrhotite  2         Brazil
Vanadinite  7         Brazil
Wulfenite   8         Brazil

Gaps: missing species
=====================
None.

Gaps: elements that no held species requires
============================================
None.

Gaps: regions with no specimens
===============================
Region   Places inside
England              2

Gaps: classes that a region lacks
=================================
None.

Required elements
=================
Element  Specimens  Species held  Listed
O                5             5       5
S                2             2       2
Ca               2             2       2
Fe               2             2       2
Pb               2             2       2
H                1             1       1
P                1             1       1
Cl               1             1       1
V                1             1       1
Mn               1             1       1
Ni               1             1       1
Mo               1             1       1
W                1             1       1

Optional elements
=================
Element  Specimens  Species held  Listed
H                2             2       2
F                1             1       1
Ba               1             1       1
The formulas of these species allow the element, but a specimen may have none of it.

Holdings by species
===================
Species     Specimens  Class              Formula
Apatite             1  Perhaps fluorides  Ca5(PO4)3(F,OH)
Awaruite            1  Alloys             Ni3Fe
Gypsum              1  Sulfates           CaSO4.2H2O
Hollandite          1  Oxides             (Ba,□)Mn⁴⁺₈O₁₆·xH2O
Limonite            1  Oxides
Pyrrhotite          1  Sulfides           Fe1-xS
Vanadinite          1  Halides            Pb5(V+5O4)3Cl
Wulfenite           1  Oxides             Pb(Mo0.5W0.5)O4

Unresolved names
================
None.

Unresolved localities
=====================
None.

Entries to check
================
None.
