# Notes

## Open questions
- The spec doesn't say how patterns, impacts and the outline are given. They come in one JSON file, with lengths in millimetres and shapes as SVG path data.
- The spec doesn't say what happens when the plates can't fill the outline. The mosaic is laid from the head, the tail stays bare, and the command says so.

## Rules that must always hold
1. A plate's shards fit back into the whole plate, with no gap and no overlap.
2. A crack stops where it meets an older one, or the rim. It never crosses one.
3. Each shard keeps its own piece of the decoration, and nothing from beyond its edge.
4. No shard changes size or shape in flight.
5. Placed shards never overlap or cross the outline, and there's room for grout around each.
6. Every shard ends either in the mosaic or on the leftover pile, where it can be seen.
7. The mosaic settles from head to tail.
