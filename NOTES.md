# Notes

## Rules that must always hold
1. A specimen counts once in every total of specimens, and once under each species that it bears,
   however many minerals, names or rows it has.
2. A variety or an old name never adds a species.
3. Nothing is guessed. An ambiguous name stays unresolved, whether it's a mineral's or a place's, and a
   doubtful or replaced mineral never puts a specimen under a species. A pair such as
   `Calamine (Smithsonite)` names its species, so with `--read-labels` it isn't ambiguous.
4. Nothing in my catalog is dropped silently. What can't be resolved is counted and listed, and every
   part of a label is counted, or is listed as unresolved or as replaced. A specimen whose cell may hide
   other rows, by README.md's test, is always listed.
5. An element is never called required if the formula can do without it, and no element is both
   required and optional in one species.
6. A species has one class, which comes from the first of my rules that fits it.
7. Every class in my rules has its own row in "Holdings by class" or is named under "Other classes",
   and never both.
8. A region's indent shows its level, however long its name is.

## Other rules
These are the ones that neither SPEC.md nor README.md gives.

### The files
- The files are checked in the order species, rules, places, catalog, and the command stops after
  the first that has mistakes.
- Catalog numbers are compared exactly, apart from spacing. A row with no number is a mistake. The
  report lists each number that's on several rows, in case it was given out twice.
- A bare ditto mark (`"`) in a CSV file is a mistake, since with another quote it would hide rows.
- The lines in a CSV cell end in LF or CR LF. A lone CR in a cell doesn't end one.
- A species' name that's also listed as an old name of another species is ambiguous in the catalog. In
  `refers to`, it means that species.
- A formula on a row that isn't a species is ignored. A species' unreadable formula is a mistake.

### Labels, with `--read-labels`
- A word ends at a space, a comma, `&`, `?` or a round or square bracket, and `var.`, `cf.` and
  `ps.` need no space after them. So `cone-in-cone` and `and/or` are single words.
- A round bracket may be closed by a square one, and a square one by a round one.
- `Monazite-[Ce]` counts as the listed `Monazite-(Ce)`, since its brackets are read as round. The reverse
  doesn't hold: `Ore (old)` isn't a listed `Ore [old]`.
- A `?` or a word such as `or`, `after` or `altered` has no effect inside a listed name.
- An afterthought reaches back one part, and a bracket before its first word, as in
  `Pyrite, (or Marcasite)`, stops it from being one. So does any word beside its `?`, even `cf.` or `!`.
- A doubtful part's names are what stands between its brackets, marks and joining words. So
  `Quartz (with Calcite)` could mean either, and `Massive Galena?` is just `doubtful`.
- A part with one `var.` or one pair of brackets that isn't a pair of names, such as `(Quartz)`,
  `Quartz var.` or `Quartz (Amethyst) crystals`, is looked up whole.
- A part with three names, as in `Quartz var. Amethyst (twinned)`, is doubtful, even if all agree.
- A mark of doubt still has its effect inside `(var. …)`.
- Empty parts are ignored, so the quartz in `Goethite after on Quartz` is replaced.
- `Silver,ruby` is the listed `Silver, ruby`, though without the option it's unknown. If such
  spellings are both listed, with different meanings, each has its own, and a third is unknown.
- A wording has a row in "Unresolved names" for each reason. So `Calamine` has two if it's ambiguous
  alone, and doubtful in `Quartz after Calcite and Calamine`.

### Formulas
- Interchangeable elements are all optional, even the first. For zinc to be required, `(Zn,Fe)S` is
  written `ZnS`.
- An amount may be zero if its first term has `x`, `y` or `z`, or if it's a range from or to 0. That
  makes its part optional. `n` and `1-x` are taken to be above zero, so `Fe1-xS` requires iron, and
  `(Mg1-xFex)O` requires magnesium.
- `Fe2+x`, `Al1+0.5x` and `Na3-(x+y)` are amounts. A plus before a bracket, as in `Fe3+(1-x)`, is a
  charge. `Fe3+x` is 3+x, and the charge is written `Fe³⁺x` or `Fe3+(x)`.
- `(Mg+Fe)` has a charge and requires both, and `CaSO4-2(H2O)` has a range.
- A slip that's still a formula is read as it's written: `Al203` is 203 aluminiums, `CaCo3` has cobalt,
  and `CnH2n` has copernicium.
- A period before an amount of `H2O` is a hydrate's dot, unless it follows a lone 0. A period
  between a lowered digit and a full-size one is a dot too. So `SiO2.0-2H2O` and `Na1.0-2H2O` are both
  hydrates with optional water, and 1.0 to 2 is written `Na(1.0-2)H2O`. `Mg2.00(H2O)6` is refused until
  it's written `Mg(2.00)(H2O)6`.
- A period before another compound is a decimal point. `CuSO4.3Cu(OH)2` has 4.3 oxygens, and `has SO4`
  misses it, unless it's written with `·` or `*`.
- A comma between two digits is a mistake, so a choice is written `(CO3, 2Cl)`. Only single
  elements, as in `Au,Ag`, are interchangeable without brackets.
- A dash before another part, as in `Mg2SiO4-Fe2SiO4`, is a mistake, and so is a sign in place of
  water's dot, as in `CaSO4+2H2O`. A charge there is raised, or written as `^2-^`.
- Spaces don't hide a polytype's suffix, and a range can look like one. So `MoS2-2 H` and `Fe2-3C` are
  mistakes, and the range is written `Fe(2-3)C`. With a charge, as in `(2H⁺)`, it isn't a suffix.
- After H, O or F, a digit before a sign is a count, as in `NO3-`, except in `O2-`, so `NO2-` has one
  oxygen. Two digits there, as in `CO32-`, are a mistake, and so is a raised number with no sign, as in
  `SiO²`.
- A Roman numeral is an oxidation state only by itself in round brackets, after a part. Elsewhere a
  lone `I` or `V` is the element, and a longer one, as in `FeII`, is a mistake. So is `(I)` or `(V)`
  after a group, as in `(PO4)3(I)`.
- The H and O of water count as elements of the species, in the tables and in the rules.

### Classes
- A group in a rule matches atoms that are written side by side with those counts, so `SO4` isn't
  found in `S2O8`. A vacancy, or a bracket around several atoms, keeps its neighbors apart.
- In a rule, an element by itself matches any count of it. So does `S1`, which is the same as `S`.
- A rule below `otherwise` is a mistake, unless it names a species that has no formula.
- `--classes` ranks by all of a class's specimens, even those with no place. A class with none still
  counts as one of my classes, and is kept if there's room.
- A class that my rules name `(other classes)` is a class like any other. If it's kept, two rows have
  that name, and the later is the joined one.

### Places and gaps
- If a name belongs to a place and to one inside it, as New York does, it means the outer one.
- A specimen with no resolved species still counts in the total and in its region.
- A long region's name is wrapped as it would be at the top level, and each line has the region's indent.
- The richest places and the repeats go by the smallest place that matched, whatever `--depth` is.
- A gap is measured against my own lists: the species, elements and places that I list and don't hold,
  and the classes that a region lacks. A gap in a region isn't repeated for the regions inside it.
