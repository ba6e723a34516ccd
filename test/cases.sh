#!/bin/sh
# Runs the built program, $PROGRAM, on each catalog in cases/, and compares the whole report.
# A case has the shared rules and places, unless it has its own.
set -e

cases=$(dirname "$0")/cases
for case in "$cases"/*/; do
  rules=${case}rules.txt
  [ -f "$rules" ] || rules=$cases/rules.txt
  places=${case}places.txt
  [ -f "$places" ] || places=$cases/places.txt
  "$PROGRAM" "${case}catalog.csv" --species "${case}species.csv" \
    --places "$places" --rules "$rules" $(cat "${case}options") > report.txt
  diff -u "${case}report.txt" report.txt
done
