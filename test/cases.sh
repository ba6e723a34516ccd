#!/bin/sh
# Runs the built program, $PROGRAM, on each case in cases/, and compares the whole report.
# A case is a folder with a report.txt. Files that several cases share are in a folder above them.
set -e

cases=$(dirname "$0")/cases

# Prints the path of the case's own file of this name, or else of the nearest one above it.
nearest() {
  for folder in "$case" "$case/.." "$cases"; do
    if [ -f "$folder/$1" ]; then break; fi
  done
  echo "$folder/$1"
}

for expected in "$cases"/*/report.txt "$cases"/*/*/report.txt; do
  case=$(dirname "$expected")
  "$PROGRAM" "$case/catalog.csv" --species "$(nearest species.csv)" \
    --places "$(nearest places.txt)" --rules "$(nearest rules.txt)" \
    $(cat "$case/options") > report.txt
  diff -u "$expected" report.txt
done
