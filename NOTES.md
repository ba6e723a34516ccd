# Notes

## Open questions
- **Is the first of several interchangeable elements required?** Mineralogists often write the
  dominant one first, as in `(Zn,Fe)S`. The spec only calls them interchangeable, so both are
  optional here. A curator who wants zinc to be required writes `ZnS`.
- **What if a current species' name is also listed as an old name of another species?** Then a label
  can mean either, so the name is ambiguous and stays unresolved.
- **What is a gap?** The spec doesn't say. Here it's measured against the curator's own lists: the
  species, elements and places that she lists and doesn't hold, and the classes that a region lacks.
- **Are rows with the same catalog number one specimen?** Here they are, since many catalogs have a
  row for each mineral. The report lists those numbers, in case one was given out twice.

## Rules that must always hold
1. A specimen counts once in every total of specimens, however many minerals or rows it has.
2. A specimen counts once under each species that it bears, however many names it has for it.
3. A variety or an old name never adds a species.
4. An ambiguous name stays unresolved, whether it's a mineral's or a place's. Nothing is guessed.
5. An element is never called required if the formula can do without it, and no element is both
   required and optional in one species.
6. A species has one class, which comes from the first of my rules that fits it.
7. Nothing in my catalog is dropped silently. What can't be resolved is counted and listed.
