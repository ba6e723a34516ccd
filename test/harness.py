"""What the Python scripts share: writing the curator's four files in the working folder, running the
built program on them, and cutting its report into sections."""
import csv
import os
import re
import subprocess


def write_lines(name, lines):
    with open(name, "w", encoding="utf-8") as file:
        file.writelines(f"{line}\n" for line in lines)


def write_csv(name, header, rows):
    with open(name, "w", newline="", encoding="utf-8") as file:
        csv.writer(file).writerows([header, *rows])


def write_catalog(rows):
    write_csv("catalog.csv", ("number", "minerals", "locality"), rows)


def write_species(rows):
    write_csv("species.csv", ("name", "status", "formula", "refers to"), rows)


def write_places(lines):
    write_lines("places.txt", lines)


def write_rules(lines):
    write_lines("rules.txt", lines)


def run(options=""):
    """Returns the report. The time limit catches work that grows much faster than the input."""
    files = "catalog.csv --species species.csv --places places.txt --rules rules.txt"
    return subprocess.run(
        [os.environ["PROGRAM"], *f"{files} {options}".split()],
        check=True, stdout=subprocess.PIPE, encoding="utf-8", timeout=60,
    ).stdout


def sections_of(report):
    """Each section's lines, by its title. In a table, the first line has the column titles."""
    return {lines[0]: lines[2:] for lines in map(str.splitlines, report.split("\n\n"))}


def cells_of(line):
    """An indent makes an empty first cell, so strip a region's line first."""
    return re.split(r" {2,}", line)
