#!/bin/sh
# Runs the built program, $PROGRAM, on the example. It starts in an empty folder.
set -e

example=$(dirname "$0")/../example
profile() {
  "$PROGRAM" "$example/catalog.csv" --species "$example/species.csv" \
    --places "$example/places.txt" --rules "$example/rules.txt"
}

profile > report.txt
diff "$example/report.txt" report.txt

# A report that can't be written mustn't pass for a whole one.
if [ -c /dev/full ]; then
  code=0
  profile > /dev/full 2> errors.txt || code=$?
  [ "$code" = 3 ]
  grep -q "the report is incomplete" errors.txt
fi

"$PROGRAM" --help | grep -q usage
