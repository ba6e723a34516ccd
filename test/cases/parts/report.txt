Mineral collection profile
==========================
Specimens                          6
  with one species                 2
  with several species             4
  with no resolved species         0
Specimens with an unresolved name  2
Species listed                     7
  held                             5
  held in a sole example           1

Holdings by class
=================
Class            Specimens  Species held  Listed  Coverage
Native elements          1             1       1      100%  ####################
Sulfides                 3             2       2      100%  ####################
Carbonates               3             1       2       50%  ##########----------
Others                   2             1       2       50%  ##########----------
A specimen counts once in each class that it has a species of.

Holdings by region
==================
Region        Specimens  Share  Species
England               5    83%        4
  Cumbria             3    50%        3
  Derbyshire          2    33%        2
Brazil                1    17%        1

Specimens by class and region
=============================
Region        Native elements  Sulfides  Carbonates  Others
England                     .         3           3       2
  Cumbria                   .         3           1       .
  Derbyshire                .         .           2       2
Brazil                      1         .           .       .

Richest places
==============
Place                Species  Specimens
Cumbria, England           3          3
Derbyshire, England        2          2
Brazil                     1          1

Most repeated species
=====================
Species     Specimens  Share  Places
Calcite             3    50%       2
Galena              3    50%       1
Fluorite            2    33%       1
Sphalerite          2    33%       1

Repeats from one place
======================
Species     Specimens  Place
Galena              3  Cumbria, England
Calcite             2  Derbyshire, England
Fluorite            2  Derbyshire, England
Sphalerite          2  Cumbria, England

Sole examples
=============
Species  Specimen  Locality as cataloged
Gold     5         Brazil

Gaps: missing species
=====================
Class       Missing  Species
Carbonates        1  Smithsonite*
Others            1  Hemimorphite*
* The collection may already have this species, under an ambiguous name.

Gaps: elements that no held species requires
============================================
Element  Missing  Species that require it
Zn             2  Hemimorphite*, Smithsonite*
H              1  Hemimorphite*
Si             1  Hemimorphite*

Gaps: regions with no specimens
===============================
None.

Gaps: classes that a region lacks
=================================
Region               Class            Expected
Cumbria, England     Others                1.0
Derbyshire, England  Sulfides              1.0
England              Native elements       0.8
Brazil               Sulfides              0.5
Brazil               Carbonates            0.5
Brazil               Others                0.3
Expected is how many specimens the region would have, at the whole collection's rate.

Required elements
=================
Element  Specimens  Species held  Listed
C                3             1       2
O                3             1       3
S                3             2       2
Ca               3             2       2
Pb               3             1       1
F                2             1       1
Au               1             1       1

Optional elements
=================
Element  Specimens  Species held  Listed
Fe               2             1       1
Zn               2             1       1
The formulas of these species allow the element, but a specimen may have none of it.

Holdings by species
===================
Species     Specimens  Class            Formula
Calcite             3  Carbonates       CaCO3
Fluorite            2  Others           CaF2
Galena              3  Sulfides         PbS
Gold                1  Native elements  Au
Sphalerite          2  Sulfides         (Zn,Fe)S

Labels read in parts
====================
Label                            Specimens  Counted as
Calcite on Fluorspar                     2  Calcite, Fluorite
Calamine with Galena                     1  Galena
Galena & Sphalerite with Blende          1  Galena, Sphalerite
Galena, Blende, and Calcite              1  Galena, Sphalerite, Calcite
Gold in matrix                           1  Gold

Replaced minerals
=================
None.

Unresolved names
================
Name      Specimens  Why
Calamine          1  ambiguous: Smithsonite, Hemimorphite; see 6
matrix            1  not in the reference list; see 5

Unresolved localities
=====================
None.

Entries to check
================
Why                           Specimens  Numbers
Several rows have one number          1  1
