#!/usr/bin/env python3
"""Runs the built program with and without --classes on many small made-up collections, where ties and
specimens in several classes are common. The two class tables are compared with ones that are worked
out here, and the other sections with the report that has every class."""
import math
import random

from harness import cells_of, run, sections_of
from harness import write_catalog, write_places, write_rules, write_species

METALS = ["Zn", "Ag", "Pb", "Cu", "Fe", "Au"]  # A class is named for its metal.
PLACES = ["A", "AA", "AB", "B", "BA"]  # AB is in A.
TABLES = ["Holdings by class", "Specimens by class and region"]
NOTE = "A specimen counts once in each class that it has a species of."


def class_tables(classes, metal_of, specimens, depth, limit):
    """The cells of each line of the two tables."""

    def species_in(metals):
        return {species for species, metal in metal_of.items() if metal in metals}

    def count(species, region=""):
        return sum(bool(names & species) and place.startswith(region) for names, place in specimens)

    joined = list(classes)
    for _ in classes[:limit]:
        joined.remove(max(joined, key=lambda c: count(species_in([c]))))  # The first, in a tie.

    members = {c: species_in([c]) for c in classes if c not in joined}
    if joined:
        members["(other classes)"] = species_in(joined)
    if unclassified := set(metal_of) - species_in(classes):
        members["(no class)"] = unclassified

    holdings = [["Class", "Specimens", "Species held", "Listed", "Coverage"]]
    for name, species in members.items():
        held, listed = sum(count({s}) > 0 for s in species), len(species)
        holdings.append([name, count(species), held, listed])
        if listed:
            bar = "#" * math.ceil(20 * held / listed)
            holdings[-1] += [f"{int(100 * held / listed + 0.5)}%", bar.ljust(20, "-")]
    holdings.append([NOTE])
    if joined:
        holdings.append([f"Other classes: {', '.join(joined)}"])

    columns = [name for name in members if count(members[name])]
    rows = [
        [region, *(count(members[name], region) for name in columns)]
        for region in PLACES
        if len(region) <= depth and any(place.startswith(region) for _, place in specimens)
    ]
    return holdings, [["Region", *columns], *rows] if rows and columns else [["None."]]


write_places(" " * (len(place) - 1) + place for place in PLACES)

rng = random.Random(1)
for trial in range(300):
    classes = rng.sample(METALS, rng.randint(0, len(METALS)))
    metal_of = {f"S{at}": rng.choice(METALS) for at in range(rng.randint(3, 12))}
    specimens = [
        (set(rng.sample(list(metal_of), rng.randrange(4))), rng.choice(PLACES + [""]))
        for _ in range(rng.randrange(12))
    ]

    # Each class has a second rule, in the opposite order, which mustn't settle a tie.
    write_rules(f"{c}: has {c}" for c in classes + classes[::-1])
    write_species((species, "species", f"{metal}S", "") for species, metal in metal_of.items())

    divider, mode = rng.choice([(";", ""), (" on ", "--read-labels")])
    write_catalog(
        (at, divider.join(sorted(names)), place) for at, (names, place) in enumerate(specimens)
    )

    depth, limit = rng.randint(1, 2), rng.choice([1, 1, 2, 2, 3, 5, 6])
    options = f"--depth {depth} --top {rng.choice([1, 99])} {mode}"
    full, short = sections_of(run(options)), sections_of(run(f"{options} --classes {limit}"))
    assert list(short) == list(full), trial
    for report, kept in [(full, len(classes)), (short, limit)]:
        for title, rows in zip(TABLES, class_tables(classes, metal_of, specimens, depth, kept)):
            found = [cells_of(line.strip()) for line in report.pop(title)]
            expected = [[str(cell or ".") for cell in row] for row in rows]
            assert found == expected, (trial, title, found, expected)
    assert short == full, trial
