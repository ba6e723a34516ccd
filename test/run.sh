#!/bin/sh
# Runs the built program, $PROGRAM, on the example. It starts in an empty folder.
set -e

example=$(dirname "$0")/../example
"$PROGRAM" "$example/catalog.csv" --species "$example/species.csv" \
  --places "$example/places.txt" --rules "$example/rules.txt" > report.txt
diff "$example/report.txt" report.txt

"$PROGRAM" --help | grep -q usage
