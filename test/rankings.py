#!/usr/bin/env python3
"""Runs the built program on many small made-up collections, where ties and gaps are common, and
compares each ranking, row by row, with one that's worked out here."""
import random

from harness import cells_of, run, sections_of
from harness import write_catalog, write_places, write_rules, write_species

SPECIES = {  # In alphabetical order, each with its formula, its class and its required elements.
    "Galena": ("PbS", "Sulfides", {"Pb", "S"}),
    "Gold": ("Au", "(no class)", {"Au"}),
    "Hematite": ("Fe2O3", "Oxides", {"Fe", "O"}),
    "Pyrite": ("FeS2", "Sulfides", {"Fe", "S"}),
    "Quartz": ("SiO2", "Oxides", {"Si", "O"}),
    "Sphalerite": ("(Zn,Fe)S", "Sulfides", {"S"}),
}
CLASSES = ["Sulfides", "Oxides", "(no class)"]
ELEMENTS = ["O", "Si", "S", "Fe", "Au", "Pb"]
GLANCE = {"Galena", "Sphalerite"}  # An ambiguous name.
PLACES = ["A", "AA", "AAA", "AAB", "AB", "B", "BA", "BAA", "BB", "C"]  # AAB is in AA, which is in A.


def full_name(place):
    return ", ".join(place[:size] for size in range(len(place), 0, -1))


def rankings(specimens, depth, top):
    """Each section's rows, as (size, cells), in the order that settles a tie."""

    def count(species=None, inside="", at=None):
        return sum(
            (species is None or bool(names & species)) and place.startswith(inside)
            for names, place in specimens if at in (None, place)
        )

    def listing(species):
        is_hidden = count({"Glance"}) > 0
        names = [s + "*" * (is_hidden and s in GLANCE) for s in species]
        return ", ".join(names[:top] + ["…"] * (len(names) > top))

    def missing_under(headings, belongs):
        lists = {h: [s for s in SPECIES if belongs(s, h) and not count({s})] for h in headings}
        return [(len(l), [h, len(l), listing(l)]) for h, l in lists.items() if l]

    def is_gap(species, region):
        return not count(species, region) and (len(region) == 1 or count(species, region[:-1]))

    regions = [place for place in PLACES if len(place) <= depth]
    covered = {e for s in SPECIES if count({s}) for e in SPECIES[s][2]}
    members = {c: {s for s in SPECIES if SPECIES[s][1] == c} for c in CLASSES[:2]}
    return {
        "Richest places": [
            (n, [full_name(p), n, count(at=p)])
            for p in PLACES if (n := sum(count({s}, at=p) > 0 for s in SPECIES))
        ],
        "Most repeated species": [
            (n, [s, n, f"{n * 100 // len(specimens)}%", sum(count({s}, at=p) > 0 for p in PLACES)])
            for s in SPECIES if (n := count({s})) > 1
        ],
        "Repeats from one place": [
            (n, [s, n, full_name(p)])
            for s in SPECIES for p in PLACES if (n := count({s}, at=p)) > 1
        ],
        "Gaps: missing species": missing_under(CLASSES, lambda s, c: SPECIES[s][1] == c),
        "Gaps: elements that no held species requires":
            missing_under(ELEMENTS, lambda s, e: e in SPECIES[s][2] - covered),
        "Gaps: regions with no specimens": [
            (n := sum(p.startswith(r) for p in PLACES) - 1, [full_name(r), n])
            for r in regions if is_gap(None, r)
        ],
        "Gaps: classes that a region lacks": [
            (n := count(inside=r) * count(species) / len(specimens), [full_name(r), c, f"{n:.1f}"])
            for r in regions for c, species in members.items()
            if count(inside=r) and count(species) and is_gap(species, r)
        ],
    }


write_rules(["Sulfides: has S", "Oxides: has O"])
write_places(" " * (len(place) - 1) + place for place in PLACES)
write_species([("Glance", "old name", "", "Galena; Sphalerite")] + [
    (name, "species", formula, "") for name, (formula, _, _) in reversed(SPECIES.items())
])

rng = random.Random(1)
for trial in range(300):
    specimens = [
        (set(rng.sample([*SPECIES, "Glance"], rng.randrange(4))), rng.choice(PLACES + [""]))
        for _ in range(rng.choice([0, 1, 2, 5, 10]))  # With these sizes, no share is rounded.
    ]
    write_catalog(
        (at, ";".join(sorted(names)), place) for at, (names, place) in enumerate(specimens)
    )

    depth, top = rng.randint(1, 3), rng.choice([1, 2, 99])
    sections = sections_of(run(f"--depth {depth} --top {top}"))

    for title, rows in rankings(specimens, depth, top).items():
        ranked = sorted(rows, key=lambda row: -row[0])
        expected = [[str(cell or ".") for cell in cells] for _, cells in ranked[:top]]
        lines = sections[title][1:]
        found = [cells_of(line) for line in lines if "  " in line]
        assert found == expected, (trial, title, found, expected)
        assert (f"… and {len(rows) - top} more" in lines) == (len(rows) > top), (trial, title)
