#!/usr/bin/env python3
"""Runs the built program with --read-labels on labels that are put together here from parts whose
meanings are known, so that the report can be worked out without parsing anything."""
import collections
import random
import re

from harness import run, sections_of
from harness import write_catalog, write_places, write_rules, write_species

SPECIES = [f"S{n}" + "-(Ce)" * (n % 7 == 0) for n in range(40)]
# A name's candidates are positions in SPECIES. Its species is None unless it resolves.
Name = collections.namedtuple("Name", "text status candidates species")
# `why` is None unless the part is unresolved.
Part = collections.namedtuple("Part", "text species why candidates is_replaced",
                              defaults=(None, None, (), False))
rng = random.Random(1)

NAMES = []
for n, species in enumerate(SPECIES):
    both = sorted([n, (n + 1) % len(SPECIES)])
    NAMES += [
        Name(species, "species", [n], n),
        Name(f"É{n} in cone", "variety", [n], n),
        Name(f"Q{n} or x after y?", "synonym", [n], n),
        Name(f"{species}, ruby", "old name", both, None),
        Name(f"G{n}", "group", both, None),
        Name(f"Massive {species}", None, [], None),
        Name(f"U{n}-(La, Nd)", None, [], None),
        Name(f"U{n}-[La, Nd]", None, [], None),
        Name(f"B{n} [old, worn", "synonym", [n], n),
        Name(f"Altered to A{n}", "synonym", [n], n),
    ]


def names_of(ids):
    return ", ".join(SPECIES[n] for n in ids)


def alone(name):
    if name.species is not None:
        return Part(name.text, name.species)
    why = f"ambiguous: {names_of(name.candidates)}" if name.status else "not in the reference list"
    return Part(name.text, None, why, name.candidates)


def doubtful(text, names):
    ids = sorted({n for name in names for n in name.candidates})
    return Part(text, None, f"doubtful: {names_of(ids)}" if ids else "doubtful", ids)


def make_piece():
    """Returns its text, its names, and its parts if it hasn't been replaced."""
    at = rng.randrange(len(NAMES))
    a, b = rng.sample([NAMES[at], NAMES[at - rng.randrange(11)]], 2)
    form = rng.choice(["{}"] * 8 + ["{}?", "cf. {}", "{} (?)", "{} or {}", "{} var. {}?"]
                      + ["{} var. {}", "{}, VAR. {}", "{} (var. {})", "{} ({})", "{}( {} )"]
                      + ["? {}", "{} (after {}, x, y)"])
    if rng.randrange(3) == 0:
        form = form.replace("(", "[").replace(")", "]")
    text, names = form.format(a.text, b.text), [a, b][:form.count("{}")]
    if form == "{}":
        return text, names, [alone(a)]
    if not any(mark in form for mark in ["?", "cf.", " or ", "after"]):
        if "var." in form.lower() and not b.status:
            return text, names, [alone(a), alone(b)]
        for one, other in [(a, b), (b, a)]:
            if one.species in other.candidates:
                return text, names, [Part(text, one.species)]
    return text, names, [doubtful(text, names)]


def make_afterthought():
    """Like make_piece, but just commas before this one put the piece before it in doubt."""
    name = rng.choice([name for name in rng.sample(NAMES, 99) if name.status])
    form = rng.choice(["?", "??", "(?)", "[ ? ]", "or {}", "OR {}", "replaced by {}", "Altered to {}"])
    text, names = form.format(name.text), [name] * form.lower().startswith("or")
    if names or "{}" not in form:
        return text, names, [doubtful(text, names)]
    return text, names, [alone(Name(text, None, [], None))]


def make_label(pieces):
    texts, parts, may_be_replaced = [], [], False
    as_doubtful = []  # What the last piece's parts become, if an afterthought follows.
    for at in range(pieces):
        is_afterthought = rng.randrange(6) == 0
        text, names, own = make_afterthought() if is_afterthought else make_piece()
        joint = "" if at == 0 else rng.choice(
            [",", ", ", " ,, ", "&", " and ", ", and ", " with ", ", on ", " in "] * 2
            + [" after ", " pseudomorph after ", " ps. after "])
        if is_afterthought and set(joint.replace(" ", "")) == {","}:
            parts[-1] = as_doubtful
        if joint in [" with ", ", on ", " in "]:
            may_be_replaced = False
        if "after" in joint:
            own, may_be_replaced = [Part(text, is_replaced=True)], True
        elif may_be_replaced:
            own = [doubtful(text, names)]
        texts += [rng.choice([joint, joint.upper()]), text]
        parts.append(own)
        as_doubtful = own if "after" in joint else [doubtful(text, names)]
    return "".join(texts), [part for own in parts for part in own]


def merged(mentions):
    """Turns each (wording, detail, specimen) into rows of (wording, detail, specimens)."""
    rows = {}
    for wording, detail, number in mentions:
        rows.setdefault((wording.lower(), detail), (wording, detail, {}))[2][str(number)] = None
    return sorted(rows.values(), key=lambda row: (-len(row[2]), row[0]))


def check(specimens, top):
    """Each specimen is a list of labels."""
    write_catalog(
        (number, ";".join(text for text, _ in labels), "") for number, labels in enumerate(specimens)
    )
    report = run(f"--read-labels --top {top}")
    sections = sections_of(report)

    def compare(title, expected):
        # Each table's second column is a count, which is blank where a long row goes on below.
        header, *lines = sections[title]
        start, rows = header.find("Specimens"), []
        for line in lines:
            cells = [line[:start], line[start:start + 9], line[start + 9:]]
            if line.startswith("… and "):
                break
            if cells[1].strip():
                rows.append([])
            rows[-1].append(cells)
        found = [["".join(column).replace(" ", "") for column in zip(*row)] for row in rows]
        assert found == [[cell.replace(" ", "") for cell in row] for row in expected], title

    def few(numbers):
        return ", ".join(list(numbers)[:top] + ["…"] * (len(numbers) > top))

    held, starred, unsettled = collections.Counter(), set(), set()
    counted, replaced, unresolved = [], [], []
    listed = {name.text.lower() for name in NAMES if name.status}
    for number, labels in enumerate(specimens):
        own = {part.species for _, parts in labels for part in parts} - {None}
        held.update(own)
        for text, parts in labels:
            ids = dict.fromkeys(part.species for part in parts if part.species is not None)
            if ids and text.lower() not in listed:
                counted.append((text, names_of(ids), number))
            for part in parts:
                if part.is_replaced:
                    replaced.append((part.text, None, number))
                if part.why:
                    unresolved.append((part.text, part.why, number))
                    unsettled.add(number)
                    starred.update(set(part.candidates) - own)

    assert re.search(rf"^Specimens with an unresolved name +{len(unsettled):,}$", report, re.M)
    assert dict(line.split()[:2] for line in sections["Holdings by species"][1:]) == {
        SPECIES[n]: f"{count:,}" for n, count in held.items()}
    assert set(re.findall(r"(\S+)\*", report)) == {SPECIES[n] for n in starred if held[n] < 2}
    compare("Labels read in parts",
            [(text, f"{len(on):,}", species) for text, species, on in merged(counted)[:top]])
    compare("Replaced minerals", [(text, f"{len(on):,}", few(on)) for text, _, on in merged(replaced)])
    compare("Unresolved names",
            [(text, f"{len(on):,}", f"{why}; see {few(on)}") for text, why, on in merged(unresolved)])


write_species(
    (text, status, "", "" if status == "species" else ";".join(SPECIES[n] for n in candidates))
    for text, status, candidates, _ in NAMES if status
)
write_places([])
write_rules([])

# With a --top this long, every species that has a star is shown.
top = len(SPECIES)
for size in range(60):
    check([[make_label(rng.randint(1, 6)) for _ in range(rng.randrange(3))] for _ in range(size)], top)

megabyte = make_label(50_000)
assert len(megabyte[0]) > 2**20
check([[megabyte]], top)

pool = [make_label(rng.randint(1, 3)) for _ in range(100_000)]
check([[rng.choice(pool)] for _ in range(400_000)], top)
