# Reviews

## 2027-01-07, of 08f7665
Two small bugs, and neither is in `--classes`.

I read the program and its claims, and ran it on about 120 odd formulas, 50 odd labels, and the edges
of each option's number. I tried files that were empty, doubled, cut short or piped in, or had
byte-order marks, other line endings or stray quotes. There was no panic on 400,000 random labels or
400,000 random formulas. Nothing took over 6 seconds, with 400,000 specimens, 6,000 species and classes,
100,000 places, or labels of about a megabyte.

### Bugs
**1. A region with a long name is shown at the top level, and the regions after it seem to be inside
it.** The places are:

    Africa
      Saint Helena and Ascension and Tristan da Cunha (British Overseas Territory)
      Namibia

The catalog has one specimen of `Gold` from that long name, and two from `Namibia`. Both regions should
be indented under Africa, since only the indent says what's inside what. "Holdings by region" has:

    Region                                                             Specimens  Share  Species
    Africa                                                                     3   100%        1
    Saint Helena and Ascension and Tristan da Cunha (British Overseas          1    33%        1
    Territory)
      Namibia                                                                  2    67%        1

So Namibia is in Saint Helena, and the top level adds up to 133%. "Specimens by class and region" has
the same fault. At this level a name of 70 letters is shown rightly, and one of 71 isn't.

**2. A part with three names is counted if two of them are inside `(var. …)`.** NOTES.md says that a
part with three names "is doubtful, even if all agree", and by rule 8 it then gives no species. With
the example's reference list and `--read-labels`, all of these should be doubtful:

| Label | What the program did |
|-|-|
| `Quartz (var. Chalcedony var. Agate)` | **Counted Quartz**, and listed `Chalcedony var. Agate` as not in the reference list. |
| `Quartz (var. Emerald (green))` | **Counted Quartz**, though emerald is beryl, and listed `Emerald (green)` likewise. |
| `Quartz var. Chalcedony var. Agate` | Rightly `doubtful: Quartz`. |
| `Quartz var. Emerald (green)` | Rightly `doubtful: Quartz, Beryl`. |

This one is milder, and arguable: README.md's "If B follows `var.` and isn't listed" allows it if B can
be two names. But that reading would count the last two labels as well.

### For the owner to decide
I saw each of these. They follow a written rule, or no rule settles them, but each could hurt.

Specimens that are lost or miscounted:
- A quote that's never closed, with an inch mark below it, hides rows. The three rows
  `1,Quartz,"Cornwall`, `2,Gold,Japan` and `3,Silver,vein 3"` give one specimen, and exit 0. The only sign
  is an odd unresolved locality. This is in NOTES.md, but goes against its rule 7.
- The reverse: a valid last cell that has a line break and then `Wheal Kitty, Cornwall, England` is
  refused as a ditto mark.
- Two gold specimens that are both numbered `s.n.` become one, so gold is called a sole example.
  "Entries to check" does list the number.
- If two catalogs are joined, the second header counts as a specimen, with the number `number`.

Formulas that are misread with no warning:
- A polytype's suffix becomes a required element. `MoS2-2H` and `ZnS(2H)` require hydrogen, and
  `Fe7S8-4C` requires carbon.
- By the example's rules, these sulfates are all Oxides: `CuSO4.3Cu(OH)2` and `CaSO₄-2(H₂O)`, as NOTES.md
  allows, and also `CuSO4-3Cu(OH)2`, `CaSO4+n(H2O)`, `CaSO₄2H₂O` and `CuSO_4_.3Cu(OH)_2_`. NOTES.md calls a
  dash before another part, or a sign in place of water's dot, a mistake. But two of these get past as
  the amounts `4-3` and `4+n`.
- `(Mg1-xFe3+x)` requires iron, as NOTES.md says, though its writer means x of Fe³⁺.

Labels that count a species that's in doubt or replaced:
- `Gold, ?` counts gold, and `Pyrite, Galena or Gold` counts pyrite, as doubt covers only its own part.
- `Malachite after Azurite and, in part, Copper` counts copper, as counting resumes at `in`.

Places and gaps:
- With a Springfield in two states, `Springfield, USA` has no place at all. If it's the only specimen
  from there, USA is listed under "Gaps: regions with no specimens".
- A place named `#2 Mine` is a comment, so the places under it silently move into the mine above it.
- A region whose only specimen is `Garnet` is said to lack Silicates, with no star, though every garnet
  is one.

The two open questions in NOTES.md are answered as it says. A kept class named `(other classes)` also
gives two columns with that title.

## 2027-01-07, a second review, of 45e5de1
One bug that gives a wrong class with no warning, and one small one. The code hasn't changed since the
review above, so its two bugs are still open.

I looked where that review didn't: about 35 odd rules, chains and circles of names, localities that
match in part, names in other alphabets, the line numbers of mistakes, links, and a full disk. In 500
random collections, the holdings, rankings and gaps stayed the same when the rows were shuffled, doubled,
put in capitals and relabeled with synonyms joined by `with`. Nothing took over 5 seconds, with 3,000
places of one name, a chain of 5,000 synonyms, or 400,000 specimens at `--depth 9 --top 1000000`. The
most memory was 1.7 GB, for 400,000 specimens whose names each lead to a group of 200 species.

### Bugs
**1. A rule accepts a number before a group, and ignores it.** The rules are:

    Heptahydrates: has SO4 and has 7H2O
    Dihydrates: has SO4 and has 2H2O
    Other sulfates: has SO4

The catalog has one specimen of each of these species:

| Species | Formula | Right class | What the program gave |
|-|-|-|-|
| Epsomite | `MgSO4·7H2O` | Heptahydrates | Heptahydrates |
| Gypsum | `CaSO4·2H2O` | Dihydrates | **Heptahydrates** |
| Kieserite | `MgSO4·H2O` | Other sulfates | **Heptahydrates** |

It exits with 0 and no warning, and shows the other two classes as empty. Gypsum doesn't have `7H2O`, so
by rule 6 the first line shouldn't decide its class. Refusing the rule would be right too, as
`has (H2O)7` is refused. Likewise `lacks 7H2O` doesn't fit gypsum, and `has 2S` fits all 13 of the
example's species that require sulfur.

**2. Case matters in a Turkish name.** README.md says "Case and spacing don't matter in names". The
places are `Türkiye`, with `Balıkesir`, `Kütahya` and `Kırka` inside it. The localities `BALIKESİR`,
`Balıkesir, TÜRKİYE` and `KIRKA` are those names in capitals, so they should match, as `KÜTAHYA` does.
Each is "not in the list of places", its specimen counts under `(no place)`, and Kırka is listed as having
no specimens. This is mild, since the localities are listed as unresolved, and an owner might call the
dot an accent.

### For the owner to decide
I saw each of these. They follow a written rule, or no rule settles them, but each could hurt.

Classes and elements, by the example's rules, with no warning:
- A charge with its sign first is read as a count. `Pb5(V+5O4)3Cl` is in Halides and `Pb(Cr+6O4)` in
  Oxides, though `V5+`, `Cr6+` and `Cr⁺⁶` give Phosphates and Sulfates. This spelling could mean two things,
  but it isn't refused, and NOTES.md doesn't say how it's read.
- Proportions hide a group. `Pb(Mo,W)O4` is in Sulfates, but `Pb(Mo0.5W0.5)O4`, `Pb(Mo0.5,W0.5)O4`,
  `Pb(Mo1-xWx)O4` and even `Ba1.00S1.00O4` are in Oxides.
- `(HREE)PO4`, for heavy rare earths, requires hydrogen. `LREE` is refused.
- A period typed for a comma, as in `(Mg.Fe)2SiO4`, makes both elements required.
- The mistyped rules `has SI` and `has Co3` are accepted, and fit nothing.

Labels that count a mineral that isn't there, with `--read-labels`:
- `Pyrite, replaced by Goethite` and `Azurite, altered to Malachite` count just the mineral that's gone.
- `Goethite (after Pyrite; Galena; Calcite)` counts just galena, and
  `Quartz [after Calcite, Fluorite, Baryte]` just fluorite.
- `Quartz with Copper and Iron stains` counts native copper.

Places:
- With Wheal Kitty listed in Cornwall, `Wheal Kitty, St Agnes, Cornwall` stops at Cornwall, and Wheal
  Kitty is listed as having no specimens. With README.md's own `Czechia = Bohemia; Czech Republic`, the same
  happens to `Příbram, Bohemia, Czech Republic`, though every part of it is listed.
- If only Elba is listed in Italy, two rows with one number, from `Sicily, Italy` and `Elba, Italy`, put the
  specimen in Elba. It isn't listed under "Its rows disagree on the place".
- Gold from the unlisted Sicily, Piedmont and Sardinia is three "Repeats from one place", in Italy.
- One space too many before `Norway` silently puts it inside `Germany`, on the line above.
- If two files with byte-order marks are joined, the second mark becomes an unseen part of a name. Then
  `Japan, Asia` isn't found, and in the rules one class gets two rows.

Printing:
- A coverage of 96% has a full bar.
- The "Other classes" line passes a terminal's escape codes through, though the tables replace them.
