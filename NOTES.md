# Notes

## Open questions
- **Is the first of several interchangeable elements required?** Mineralogists often write the
  dominant one first, as in `(Zn,Fe)S`. The spec only calls them interchangeable, so both are
  optional here. A curator who wants zinc to be required writes `ZnS`.
- **What if a current species' name is also listed as an old name of another species?** Then a label
  can mean either, so the name is ambiguous and stays unresolved.
- **What is a gap?** The spec doesn't say. Here it's measured against the curator's own lists: the
  species, elements and places that she lists and doesn't hold, and the classes that a region lacks.
- **Are rows with the same catalog number one specimen?** Here they are, since many catalogs have a
  row for each mineral. The report lists those numbers, in case one was given out twice.
- **Is a period before water a dot or a decimal point?** `SiO2.0-2H2O` and `Na1.0-2H2O` look alike.
  Both are read as hydrates with optional water. A curator who means 1.0 to 2 writes `Na(1.0-2)H2O`.
  So `Mg2.00(H2O)6` is refused until it's written `Mg(2.00)(H2O)6`.
- **And a period before another compound?** `CuSO4.3Cu(OH)2` looks like `O3.5F0.5`, so it's read as
  4.3 oxygens, and `has SO4` misses it. `·` or `*` is read rightly. The alternative is to refuse every
  unbracketed decimal amount of oxygen.
- **Is `Fe3+x` a charge and x, or 3+x?** It's read as 3+x, like `Fe1+xS`, so iron is required. A
  curator who means the charge writes `Fe³⁺x` or `Fe3+(x)`. Likewise `(Mg+Fe)` is read as a charge and
  requires both, `NO2-` as having one oxygen, and `CaSO4-2(H2O)` as a range. Each could be refused
  instead, along with the valid formulas that look the same.
- **Can `1-x` be zero?** Here it can't, so pyrrhotite's `Fe1-xS` requires iron. But then
  `(Mg1-xFex)O` requires magnesium, which is wrong if x reaches 1.
- **Should an unlikely formula be refused?** A slip that's still a formula is read as it's written:
  `Al203` is 203 aluminiums, `CaCo3` has cobalt, and `CnH2n` has copernicium.
- **May a CSV cell have several lines?** Here it may. So a quote that opens a cell and is never
  closed, with an inch mark such as `3"` lower in its column, hides the rows between them. Only
  refusing such cells would rule that out.

## Rules that must always hold
1. A specimen counts once in every total of specimens, however many minerals or rows it has.
2. A specimen counts once under each species that it bears, however many names it has for it.
3. A variety or an old name never adds a species.
4. An ambiguous name stays unresolved, whether it's a mineral's or a place's. Nothing is guessed.
5. An element is never called required if the formula can do without it, and no element is both
   required and optional in one species.
6. A species has one class, which comes from the first of my rules that fits it.
7. Nothing in my catalog is dropped silently. What can't be resolved is counted and listed.

## Other rules
- A name on a label is looked up whole. `Calcite?` and `Quartz var. Amethyst` are unresolved unless
  they're in the reference list. Accents count.
- Catalog numbers are compared exactly, apart from spacing. A row with no number is a mistake.
- A bare ditto mark (`"`) in a CSV file is a mistake, since with another quote it would hide rows.
- In `refers to`, a species' name means that species, even if it's also an old name of another.
- A formula on a row that isn't a species is ignored. A species' unreadable formula is a mistake.
- An amount may be zero if its first term has `x`, `y` or `z`, or if it's a range from or to 0. That
  makes its part optional. `n` and `1-x` are taken to be above zero.
- `Fe2+x`, `Al1+0.5x` and `Na3-(x+y)` are amounts. A plus before a bracket, as in `Fe3+(1-x)`, is a
  charge.
- A period before an amount of `H2O` is a hydrate's dot, unless it follows a lone 0. A period
  between a lowered digit and a full-size one is a dot too.
- A comma between two digits is a mistake, so a choice is written `(CO3, 2Cl)`. Only single
  elements, as in `Au,Ag`, are interchangeable without brackets.
- A dash before another part, as in `Mg2SiO4-Fe2SiO4`, is a mistake, and so is a sign in place of
  water's dot, as in `CaSO4+2H2O`. A charge there is raised, or written as `^2-^`.
- After H, O or F, a digit before a sign is a count, as in `NO3-`, except in `O2-`. Two digits there,
  as in `CO32-`, are a mistake, and so is a raised number with no sign, as in `SiO²`.
- A Roman numeral is an oxidation state only by itself in round brackets, after a part. Elsewhere a
  lone `I` or `V` is the element, and a longer one, as in `FeII`, is a mistake. So is `(I)` or `(V)`
  after a group, as in `(PO4)3(I)`.
- The H and O of water count as elements of the species, in the tables and in the rules.
- A group in a rule matches atoms that are written side by side with those counts, so `SO4` isn't
  found in `S2O8`. A vacancy, or a bracket around several atoms, keeps its neighbors apart.
- A rule below `otherwise` is a mistake, unless it names a species that has no formula.
- A locality is matched from its largest part inward, and the specimen counts at the last part that
  matched. If the largest part is unknown, the specimen has no place.
- If a name belongs to a place and to one inside it, as New York does, it means the outer one.
- A specimen with several rows is at the smallest of their places, if that's inside all the others.
  If it isn't, or if a row's locality is unknown or ambiguous, the specimen has no place.
- A specimen with no resolved species still counts in the total and in its region.
- The richest places and the repeats go by the smallest place that matched, whatever `--depth` is.
- A gap in a region isn't repeated for the regions inside it.
- The files are checked in the order species, rules, places, catalog, and the command stops after
  the first that has mistakes.
