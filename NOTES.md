# Notes

## Open questions
- The spec doesn't say how patterns, impacts and the outline are given. They come in one JSON file, with lengths in millimetres and shapes as SVG path data.
- The spec doesn't say what happens when the plates can't fill the outline. The mosaic is laid from the head, the tail stays bare, and the command says so.
- Should the place where the body crosses itself, or where two of the outline's loops overlap, be tiled? It's a hole now, as an eye is. The alternative is to tile it, and have eyes drawn the other way round.
- Should every impact leave a crack? Rarely, a later one on the rim, between or beside older cracks, flashes and adds none. The alternatives are to allow a sliver there, or to move the flash to the older crack.
- Should a scene with too many shards be refused? There's no limit, and time grows faster than the count. A 10 m plate in 2 mm shards is accepted, and would make about 17 million.
- Should the dark line around a shard shrink with it? It's 0.4 mm wide, or the grout's width if that's less, so it hides most of the paint on the smallest 2 mm shards.

## Rules that must always hold
1. A plate's shards fit back into the whole plate, with no gap and no overlap.
2. A crack stops where it meets an older one, or the rim. It never crosses one.
3. Each shard keeps its own piece of the decoration, and nothing from beyond its edge.
4. No shard changes size or shape in flight.
5. Placed shards never overlap or cross the outline, and there's room for grout around each.
6. Every shard ends either in the mosaic or on the leftover pile, where it can be seen.
7. The mosaic settles from head to tail.

## Other rules that a user would notice
- An impact has to be on its plate. One that's within about a fifth of a shard of an older crack, or else of the rim, breaks the plate from there. It adds no crack that would leave a sliver.
- A pattern's paint is cut off at the plate's rim.
- A plate always breaks, even if it's smaller than `shard_size`.
- Shards are never trimmed or flipped to fit. They may pass over each other in flight.
- Head to tail is measured along the body, however thin that gets, and even where it touches or crosses itself. A `head` that's outside the outline counts as the outline's nearest point. A part of the outline that isn't joined to the rest is filled after the part that's nearer the head.
- Each stripe takes its shards from one plate, but any plate's may fill a spot where none of those fits.
- Running out of shards, or finding no room for any, isn't an error. The command also says where the body is first left bare because the remaining shards are too wide, if the room there adds up to about a shard's area.
- Lengths are rounded to 0.01 mm, and the outline's curves are followed to about 0.03 mm. Coordinates may be up to 100 m from the origin.
- The joints widen once the rectangle around the outline is larger than about 160 by 160 shards. Beyond about 1,000 by 1,000, the scene is refused.
- A scene's own pattern replaces a built-in one of the same name. A field that isn't known is refused.
