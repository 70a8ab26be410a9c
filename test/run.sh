#!/bin/sh
# Runs the built program, $PROGRAM, on the example. It starts in an empty folder.
set -eu
example="$(dirname "$0")/../examples/serpent.json"

"$PROGRAM" "$example" -o saved.svg
"$PROGRAM" - < "$example" > printed.svg
cmp saved.svg printed.svg
grep -q '</svg>' saved.svg
