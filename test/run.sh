#!/bin/sh
# Runs the built program, $PROGRAM, on the example. It starts in an empty folder.
set -eu
example="$(dirname "$0")/../examples/serpent.json"

"$PROGRAM" "$example" -o saved.svg
"$PROGRAM" - < "$example" > printed.svg
cmp saved.svg printed.svg
grep -q '</svg>' saved.svg

# However the scene is named, --out doesn't overwrite it.
cp "$example" scene.json
ln -s scene.json soft.json
ln scene.json hard.json
for scene in scene.json soft.json hard.json -; do
  for out in scene.json soft.json hard.json; do
    code=0
    "$PROGRAM" "$scene" -o "$out" < scene.json || code=$?
    cmp "$example" "$out"
    test "$code" = 2
  done
done

# Another file that's already there is replaced.
echo old > saved.svg
"$PROGRAM" - -o saved.svg < scene.json
cmp saved.svg printed.svg

exits() {
  expected=$1 code=0
  shift
  "$PROGRAM" "$@" || code=$?
  test "$code" = "$expected"
}

small() {
  echo '{"plates": [{"pattern": "jade", "diameter": 50, "impacts": [[3, 4]]}], "outline": "'"$1"'"}'
}

# A refused scene makes no folder, even if it's only refused as its shards are fitted.
small "M0 0H99999V99999" | exits 1 - --frames refused
test ! -e refused

# Anything at all in the folder stops a take, and so does a file in its place.
small "M0 0H90V30H0Z" > small.json
mkdir -p hidden nested/folder empty
touch hidden/.file
for folder in hidden nested; do
  exits 3 small.json --frames "$folder"
  test "$(ls -A "$folder" | wc -l)" -eq 1
done
exits 3 small.json --frames small.json
exits 0 small.json --frames empty/
exits 0 small.json --frames takes/of/today

# Of several takes at once, just one is saved, and all of it.
for seed in 1 2 3 4; do
  (exits 3 small.json --seed "$seed" --frames raced || echo "$seed" >> winners) &
done
wait
exits 0 small.json --seed "$(cat winners)" --frames alone
diff -r raced alone
