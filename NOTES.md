# Notes

## Rules that must always hold
1. A plate's shards fit back into the whole plate, with no gap and no overlap.
2. A crack stops where it meets an older one, or the rim. It never crosses one.
3. Each shard keeps its own piece of the decoration, and nothing from beyond its edge.
4. No shard changes size or shape in flight.
5. Placed shards never overlap, leave the body or enter a hole, and there's room for grout around each, in a crossing too.
6. Every shard ends in view, either in the mosaic or on the leftover pile, and the title covers none.
7. The mosaic settles from head to tail, along the body, with no shortcut. A hole only takes body away, and never joins two stretches.
8. A still shows just what the animation shows at that moment.
9. `film` never changes how the plates break, which shards are laid, where, or in what order.
10. A close-up is over by the first burst, and after it the film looks just as it does without one.
11. A viewer that animates never shows the ending before the plates.

## Other rules that a user would notice
These are the ones that neither SPEC.md nor README.md gives.

### The scene
- A field that isn't known is refused. A scene's own pattern replaces a built-in one of the same name.
- Coordinates may be up to 100 m from the origin. Lengths are rounded to 0.01 mm, and the curves of the outline and the title are followed to about 0.03 mm.
- What's nearer than 0.01 mm only touches, or 0.05 mm if either path has curves. So a loop that pokes out of the body by less is still a hole, and a title whose fill comes that near to the body is refused. A line of the title or the outline that has no fill beside it doesn't count for that.
- A loop that's under about 0.01 mm thick on average, or 0.04 mm if the outline has curves, counts as a line. A single straight line in a title or a pattern counts for nothing.
- The joints widen once the rectangle around the outline is larger than about 160 by 160 shards. Beyond about 1,000 by 1,000, the scene is refused.

### Breaking
- An impact has to be on its plate. One that's within about a fifth of a shard of an older crack, or else of the rim, breaks the plate from there. It adds no crack that would leave a sliver, so a later blow beside older cracks may flash and add none.
- A plate always breaks, even if it's smaller than `shard_size`.
- A pattern's paint is cut off at the plate's rim.
- The dark line around a shard is as wide as the least of 0.4 mm, the grout and `shard_size` / 25, rounded to 0.01 mm.

### Laying
- Shards are never trimmed or flipped to fit. They may pass over each other in flight.
- A `head` that's outside the outline counts as the outline's nearest point, and one that's in an overlap is on the stretch whose edge is nearest. If a hole has taken away the edge that's nearest to it, the laying starts at the nearest body along that edge.
- The laying follows the body however thin that gets. Pieces that only holes have parted are linked through those holes, each within its own stretch, even if another stretch is nearer.
- Of gaps that are equally narrow, the one that's nearest to the head in a straight line is linked first. A part is filled from where its link ends.
- Each stripe takes its shards from one plate, but any plate's may fill a spot where none of those fits.
- Running out of shards, which leaves the tail bare, isn't an error. Nor is finding no room for any, even if the holes leave no body. Then all of them go on the pile.
- The command also says where the body is first left bare because the remaining shards are too wide, if the room there adds up to about a shard's area. It does so even while a wide stretch beside it is being filled, and never for ordinary joints.

### The film
- The limits on `seconds` and `close_up` apply to each number as it's written, and half a millisecond then rounds up. The title's fade is rounded down to a millisecond, and `--at` is taken to the nearest nanosecond.
- With `seconds`, each phase keeps the proportions that it has without. But a flash never takes more than 0.25 s, nor a shard's last flight more than 1.1 s. If the mosaic or the pile is empty, the other takes all of `settle`.
- With a `frame`, the plates stand in the rows that suit its shape, and it's the rectangle around them that's centered, both ways. The pile is on the right in a wide frame, and in the middle in a square or upright one.
- Without a `frame`, the picture grows to hold the title. The plates stand in front of the outline, even if a title moves that off center.
- A close-up keeps the plates' rows, and enlarges the lines around the plates and their cracks with them. One that the first burst cuts short brings no refusal or warning. If that leaves it under half a second, the plates ease back from the start.
- `--frames` looks at DIR once the scene is accepted and its shards are fitted. A hidden file there counts. Of two runs at once, the second waits, and then finds DIR not empty. If a frame can't be written, the earlier frames stay.
