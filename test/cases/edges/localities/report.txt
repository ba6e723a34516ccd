Mineral collection profile
==========================
Specimens                          7
  with one species                 5
  with several species             1
  with no resolved species         1
Specimens with an unresolved name  0
Species listed                     3
  held                             3
  held in a sole example           1

Holdings by class
=================
Class            Specimens  Species held  Listed  Coverage
Native elements          1             1       1      100%  ####################
Sulfides                 2             1       1      100%  ####################
Carbonates               .             .       .
Others                   4             1       1      100%  ####################
A specimen counts once in each class that it has a species of.

Holdings by region
==================
Region           Specimens  Share  Species
England                  3    43%        2
  Cornwall               3    43%        2
    Wheal Kitty          1    14%        1
USA                      1    14%        1
  New York               1    14%        1
(no place)               3    43%        2

Specimens by class and region
=============================
Region           Native elements  Sulfides  Others
England                        .         1       3
  Cornwall                     .         1       3
    Wheal Kitty                .         .       1
USA                            .         .       1
  New York                     .         .       1

Richest places
==============
Place                           Species  Specimens
Cornwall, England                     2          2
Wheal Kitty, Cornwall, England        1          1
New York, USA                         1          1

Most repeated species
=====================
Species  Specimens  Share  Places
Quartz           4    57%       3
Galena           2    29%       1

Repeats from one place
======================
Species  Specimens  Place
Quartz           2  Cornwall, England

Sole examples
=============
Species  Specimen  Locality as cataloged
Gold     6         Cornwall (and 1 more)

Gaps: missing species
=====================
None.

Gaps: elements that no held species requires
============================================
None.

Gaps: regions with no specimens
===============================
Region                   Places inside
Illinois, USA                        1
Missouri, USA                        1
New York, New York, USA              .

Gaps: classes that a region lacks
=================================
Region                          Class            Expected
England                         Native elements       0.4
Wheal Kitty, Cornwall, England  Sulfides              0.3
USA                             Sulfides              0.3
USA                             Native elements       0.1
Expected is how many specimens the region would have, at the whole collection's rate.

Required elements
=================
Element  Specimens  Species held  Listed
O                4             1       1
Si               4             1       1
S                2             1       1
Pb               2             1       1
Au               1             1       1

Optional elements
=================
None.
The formulas of these species allow the element, but a specimen may have none of it.

Holdings by species
===================
Species  Specimens  Class            Formula
Galena           2  Sulfides         PbS
Gold             1  Native elements  Au
Quartz           4  Others           SiO2

Unresolved names
================
None.

Unresolved localities
=====================
Locality                         Specimens  Why
Cornwall, UK                             1  not in the list of places; see 7
Springfield, USA                         1  ambiguous: (Springfield, Illinois, USA), (Springfield, Missouri, USA);
                                            see 3
Wheal Kitty, St Agnes, Cornwall          1  matched only as far as Cornwall, England; see 2

Entries to check
================
Why                             Specimens  Numbers
No mineral is named                     1  7
Several rows have one number            2  5, 6
Its rows disagree on the place          1  6
