#!/usr/bin/env python3
"""Runs the built program on a national museum's worth of made-up data, and compares its tables
with counts that are worked out here from what was generated, without parsing anything."""
import collections
import os
import random
import re

from harness import cells_of, run, sections_of
from harness import write_catalog, write_places, write_rules, write_species

SPECIES = 6_000
SPECIMENS = int(os.environ.get("SPECIMENS", 200_000))
METALS = "Na Mg Al K Ca Mn Fe Co Ni Cu Zn Ag Ba Pb".split()
CLASSES = {  # Each has the anion that its formulas end with, that anion's elements, and its rule.
    "Carbonates": ("(CO3)2", {"C", "O"}, "has CO3"),
    "Sulfates": ("SO4·2H2O", {"S", "O", "H"}, "has SO4"),
    "Silicates": ("[Si2O5(OH)]", {"Si", "O", "H"}, "has Si and has O"),
    "Sulfides": ("S2", {"S"}, "has S and lacks O"),
    "Oxides": ("O3", {"O"}, "otherwise"),
}
rng = random.Random(1)

# The reference list. `meaning` has each name's species, or None if it mustn't be resolved.
rows = []
meaning, class_of, required, optional = {"Mud": None}, {}, {}, {}
for n in range(SPECIES):
    name, fixed, choices = f"S{n}", rng.choice(METALS), rng.sample(METALS, 2)
    class_of[name] = rng.choice(list(CLASSES))
    anion, anion_elements, _ = CLASSES[class_of[name]]
    required[name] = {fixed} | anion_elements
    optional[name] = set(choices) - {fixed}
    rows += [
        (name, "species", f"{fixed}({','.join(choices)})2{anion}", ""),
        (f"V{n}", "variety", "", name),
        (f"O{n}", "old name", "", f"V{n}"),
        (f"A{n}", "old name", "", f"O{n}; S{(n + 1) % SPECIES}"),
    ]
    meaning.update({name: name, f"V{n}": name, f"O{n}": name, f"A{n}": None})
write_species(rows)

write_rules(f"{name}: {rule}" for name, (_, _, rule) in CLASSES.items())

# Every country has the same names for its mines.
outline = []
for country in range(200):
    if country % 40 == 0:
        outline.append(f"Continent {country // 40}")
    outline += [f"  Country {country}"] + [f"    Mine {mine}" for mine in range(100)]
write_places(outline)

rows, specimens, unresolved_names, unresolved_localities = [], [], [], []
for number in range(SPECIMENS):
    picks = [int(SPECIES * rng.random() ** 40) for _ in range(rng.randrange(5))]
    names = [rng.choice("SSVOA") + str(pick) for pick in picks] + ["Mud"] * (number % 50 == 0)
    country, mine = int(190 * rng.random() ** 3), f"Mine {rng.randrange(100)}"
    is_placed = number % 20 != 0
    locality = f"{mine}, Country {country}" if is_placed else mine
    parts = [names[:1], names[1:]] if number % 7 == 0 else [names]
    rows += [(number, "; ".join(part).lower(), locality) for part in parts]
    regions = [f"Continent {country // 40}", f"Country {country}"] if is_placed else ["(no place)"]
    specimens.append((str(number), {meaning[name] for name in names} - {None}, regions))
    unresolved_names.append({name.lower() for name in names if meaning[name] is None})
    unresolved_localities.append(set() if is_placed else {locality})
rng.shuffle(rows)
write_catalog(rows)

report = run()


def table(title):
    """A section's rows of cells, by their first cell, without its column titles or its note."""
    rows = [cells_of(line.strip()) for line in sections_of(report)[title][1:]]
    return {row[0].rstrip("*"): row[1:] for row in rows if len(row) > 1}


def number_in(cell):
    return 0 if cell == "." else int(cell.replace(",", ""))


def check(title, column, headings):
    """`headings` has a set for each thing that the column counts."""
    expected = collections.Counter(heading for each in headings for heading in each)
    found = {name: number_in(cells[column]) for name, cells in table(title).items()}
    assert expected and {name: n for name, n in found.items() if n} == expected, (title, column)


held = set().union(*(species for _, species, _ in specimens))
assert re.search(rf"^Specimens +{SPECIMENS:,}$", report, re.M)
assert re.search(rf"^Species listed +{SPECIES:,}\n  held +{len(held):,}$", report, re.M)

check("Holdings by species", 0, (species for _, species, _ in specimens))
check("Holdings by class", 0, ({class_of[s] for s in species} for _, species, _ in specimens))
check("Holdings by class", 1, ({class_of[s]} for s in held))
check("Holdings by class", 2, ({name} for name in class_of.values()))
check("Holdings by region", 0, (regions for _, _, regions in specimens))
finds = {(region, s) for _, species, regions in specimens for region in regions for s in species}
check("Holdings by region", 2, ({region} for region, _ in finds))
check("Gaps: missing species", 0, ({name} for s, name in class_of.items() if s not in held))

check("Unresolved names", 0, unresolved_names)
check("Unresolved localities", 0, unresolved_localities)

for column, name in enumerate(CLASSES):
    check("Specimens by class and region", column, (
        set(regions) - {"(no place)"}
        for _, species, regions in specimens if any(class_of[s] == name for s in species)
    ))

for title, elements in [("Required elements", required), ("Optional elements", optional)]:
    check(title, 0, ({e for s in species for e in elements[s]} for _, species, _ in specimens))
    check(title, 1, (elements[s] for s in held))

bearers = collections.defaultdict(list)
for number, species, _ in specimens:
    for s in species:
        bearers[s].append(number)
sole = {s: numbers[0] for s, numbers in bearers.items() if len(numbers) == 1}
assert sole and {s: cells[0] for s, cells in table("Sole examples").items()} == sole

report = run("--classes 2")
sizes = collections.Counter(c for _, species, _ in specimens for c in {class_of[s] for s in species})
kept = sorted(CLASSES, key=lambda name: -sizes[name])[:2]
heading_of = {s: name if name in kept else "(other classes)" for s, name in class_of.items()}
check("Holdings by class", 0, ({heading_of[s] for s in species} for _, species, _ in specimens))
check("Holdings by class", 1, ({heading_of[s]} for s in held))
check("Holdings by class", 2, ({name} for name in heading_of.values()))
check("Specimens by class and region", 2, (
    set(regions) - {"(no place)"}
    for _, species, regions in specimens if any(class_of[s] not in kept for s in species)
))
