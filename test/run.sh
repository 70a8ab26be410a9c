#!/bin/sh
# Runs the built program, $PROGRAM, on the example. It starts in an empty folder.
set -eu
example="$(dirname "$0")/../examples/serpent.json"

"$PROGRAM" "$example" -o saved.svg
"$PROGRAM" - < "$example" > printed.svg
cmp saved.svg printed.svg
grep -q '</svg>' saved.svg

# However the scene is named, --out doesn't overwrite it.
cp "$example" scene.json
ln -s scene.json soft.json
ln scene.json hard.json
for scene in scene.json soft.json hard.json -; do
  for out in scene.json soft.json hard.json; do
    code=0
    "$PROGRAM" "$scene" -o "$out" < scene.json || code=$?
    cmp "$example" "$out"
    test "$code" = 2
  done
done

# Another file that's already there is replaced.
echo old > saved.svg
"$PROGRAM" - -o saved.svg < scene.json
cmp saved.svg printed.svg
