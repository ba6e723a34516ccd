Mineral collection profile
==========================
Specimens                           5
  with one species                  2
  with several species              2
  with no resolved species          1
Specimens with an unresolved name   1
Species listed                     18
  held                              5
  held in a sole example            4

Holdings by class
=================
Class            Specimens  Species held  Listed  Coverage
Halides                  2             1       1      100%  ####################
(other classes)          4             4      17       24%  #####---------------
A specimen counts once in each class that it has a species of.
Other classes: Native elements, Sulfides, Oxides, Carbonates, Borates, Phosphates, Silicates

Holdings by region
==================
Region   Specimens  Share  Species
England          3    60%        4
Brazil           2    40%        1

Specimens by class and region
=============================
Region   Halides  (other classes)
England        2                3
Brazil         .                1

Richest places
==============
Place                Species  Specimens
Cumbria, England           2          1
Derbyshire, England        2          1
England                    1          1
Brazil                     1          2

Most repeated species
=====================
Species   Specimens  Share  Places
Fluorite          2    40%       2

Repeats from one place
======================
None.

Sole examples
=============
Species   Specimen  Locality as cataloged
Calcite   M1        Derbyshire
Galena    M2        Cumbria
Goethite  M3        Brazil
Silver    M5        England

Gaps: missing species
=====================
Class            Missing  Species
Sulfides               5  Marcasite, Proustite, Pyrargyrite, Pyrite, Sphalerite
Silicates              3  Almandine, Hemimorphite, Pyrope
Carbonates             2  Hydrozincite, Smithsonite
Native elements        1  Gold*
Oxides                 1  Quartz
Phosphates             1  Monazite-(Ce)
* The collection may already have this species, under an ambiguous name.

Gaps: elements that no held species requires
============================================
Element  Missing  Species that require it
Si             4  Almandine, Hemimorphite, Pyrope, Quartz
Zn             3  Hemimorphite, Hydrozincite, Smithsonite
Al             2  Almandine, Pyrope
Mg             1  Pyrope
P              1  Monazite-(Ce)
As             1  Proustite
Sb             1  Pyrargyrite
Ce             1  Monazite-(Ce)
Au             1  Gold*

Gaps: regions with no specimens
===============================
None.

Gaps: classes that a region lacks
=================================
Region   Class            Expected
Brazil   Halides               0.8
England  Oxides                0.6
Brazil   Native elements       0.4
Brazil   Sulfides              0.4
Brazil   Carbonates            0.4
Expected is how many specimens the region would have, at the whole collection's rate.

Required elements
=================
Element  Specimens  Species held  Listed
O                2             2       9
F                2             1       1
Ca               2             2       2
H                1             1       3
C                1             1       3
S                1             1       6
Fe               1             1       4
Ag               1             1       3
Pb               1             1       1

Optional elements
=================
None.
The formulas of these species allow the element, but a specimen may have none of it.

Holdings by species
===================
Species   Specimens  Class            Formula
Calcite           1  Carbonates       CaCO3
Fluorite          2  Halides          CaF2
Galena            1  Sulfides         PbS
Goethite          1  Oxides           FeO(OH)
Silver            1  Native elements  Ag

Labels read in parts
====================
Label                  Specimens  Counted as
Calcite on Fluorite            1  Calcite, Fluorite
Fluorspar with Galena          1  Fluorite, Galena
Goethite after Pyrite          1  Goethite

Replaced minerals
=================
Name    Specimens  Numbers
Pyrite          1  M3

Unresolved names
================
Name   Specimens  Why
Gold?          1  doubtful: Gold; see M4

Unresolved localities
=====================
None.

Entries to check
================
None.
