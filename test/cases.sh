#!/bin/sh
# Runs the built program, $PROGRAM, on each catalog in cases/, and compares the whole report.
set -e

cases=$(dirname "$0")/cases
for case in "$cases"/*/; do
  "$PROGRAM" "${case}catalog.csv" --species "${case}species.csv" \
    --places "$cases/places.txt" --rules "$cases/rules.txt" $(cat "${case}options") > report.txt
  diff -u "${case}report.txt" report.txt
done
