#!/bin/sh
# Runs the built program, $PROGRAM, on each catalog in cases/, and compares the whole report.
# A case has the shared rules, unless it has its own.
set -e

cases=$(dirname "$0")/cases
for case in "$cases"/*/; do
  rules=${case}rules.txt
  [ -f "$rules" ] || rules=$cases/rules.txt
  "$PROGRAM" "${case}catalog.csv" --species "${case}species.csv" \
    --places "$cases/places.txt" --rules "$rules" $(cat "${case}options") > report.txt
  diff -u "${case}report.txt" report.txt
done
