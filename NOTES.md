# Notes

## Open questions
- If a hole cuts right through the body, and one piece is nearer to another stretch than to the piece beyond the hole, which gap links it? The narrowest would be a shortcut, against rule 7. For now, pieces that only holes have parted are linked through those holes, each within its own stretch.
- What should an SVG that's written right into a page's HTML show, in a browser that has SVG's animations turned off? With no script, that can't be told from a page that's still loading. For now rule 12 wins, and it shows just the wall and the shelf. By itself, or in an `<img>` or an `<object>`, it shows the finished picture within half a second.

## Rules that must always hold
1. A plate's shards fit back into the whole plate, with no gap and no overlap.
2. A crack stops where it meets an older one, or the rim. It never crosses one.
3. Each shard keeps its own piece of the decoration, and nothing from beyond its edge.
4. No shard changes size or shape in flight. So a close-up is over by the first burst.
5. Placed shards never overlap, leave the body or enter a hole, and there's room for grout around each, in a crossing too.
6. Every shard ends either in the mosaic or on the leftover pile, where it can be seen.
7. The mosaic settles from head to tail, along the body, with no shortcut. A hole only takes body away, and never joins two stretches.
8. A still shows just what the animation shows at that moment.
9. `film` never changes how the plates break, which shards are laid, where, or in what order.
10. Every shard ends in view, and the title covers none.
11. After a close-up, the film looks just as it does without one.
12. A viewer that animates never shows the ending before the plates.

## Other rules that a user would notice
- A scene is one JSON file, with lengths in millimetres and shapes as SVG path data.
- A scene is refused, before any plate is broken, if (diameter / `shard_size`)² adds up to more than 50,000 over its plates.
- An impact has to be on its plate. One that's within about a fifth of a shard of an older crack, or else of the rim, breaks the plate from there. It adds no crack that would leave a sliver, so a later blow beside older cracks may flash and add none.
- A pattern's paint is cut off at the plate's rim.
- A plate always breaks, even if it's smaller than `shard_size`.
- Shards are never trimmed or flipped to fit. They may pass over each other in flight.
- The dark line around a shard is as wide as the least of 0.4 mm, the grout and `shard_size` / 25, rounded to 0.01 mm.
- Each of the outline's loops covers what SVG fills for it alone by default. They're taken from the one that covers most to the one that covers least, and equal ones as written. One that's wholly within the body so far is a hole, even if it touches the edge, and any other adds to the body.
- A loop that pokes out of the body by a sliver, less than 0.01 mm thick, only touches its edge. That's 0.05 mm if the outline has curves.
- Where the body crosses or overlaps itself, it has its dark ground and its shards. The outline's lines stay there as joints.
- Head to tail is measured along the body, however thin that gets, and even where it touches or crosses itself. A `head` that's outside the outline counts as the outline's nearest point.
- Of gaps that are equally narrow, the one that's nearest to the head in a straight line is linked first. A part is filled from where its link ends.
- A `head` that's in an overlap is on the stretch whose edge is nearest. If a hole has taken away the edge that's nearest to it, the laying starts at the nearest body along that edge.
- An outline whose holes leave no body isn't refused. All of the shards go on the pile.
- A loop that's under about 0.01 mm thick on average, or 0.04 mm if the outline has curves, counts as a line. A single straight line in a title or a pattern counts for nothing.
- Each stripe takes its shards from one plate, but any plate's may fill a spot where none of those fits.
- If the plates can't fill the outline, the tail stays bare, and the command says so.
- Running out of shards, or finding no room for any, isn't an error. The command also says where the body is first left bare because the remaining shards are too wide, if the room there adds up to about a shard's area. It does so even while a wide part beside it is being filled, and never for ordinary joints.
- Lengths are rounded to 0.01 mm, and the outline's curves are followed to about 0.03 mm. Coordinates may be up to 100 m from the origin.
- The joints widen once the rectangle around the outline is larger than about 160 by 160 shards. Beyond about 1,000 by 1,000, the scene is refused.
- A scene's own pattern replaces a built-in one of the same name. A field that isn't known is refused.
- Each of the film's `seconds`, and its `close_up`, has to be 0.5 to 60 as it's written, and half a millisecond then rounds up. The title's fade is rounded down to a millisecond.
- With `seconds`, each part keeps the proportions that it has without. But a flash never takes more than 0.25 s, nor a shard's last flight more than 1.1 s. If the mosaic or the pile is empty, the other takes all of `settle`.
- With a `frame`, the plates stand in the rows that suit its shape, and the rectangle around them is centered both ways on the wall above the shelf. The pile is on the right in a wide frame, and in the middle in a square or upright one.
- Without a `frame`, the picture is 16:9, and grows to hold the title. The plates' usual places are in front of the outline, even if a title moves that off center.
- A `close_up` that's later than the first burst brings no refusal or warning.
- A close-up is centered on the wall with or without a `frame`, and keeps the plates' rows. The lines around the plates and their cracks are enlarged with them. If it ends in under half a second, because a plate bursts that soon, the plates ease back from the start.
- A title's path is rounded, and its curves followed, as the outline's are. It touches the body if its fill comes nearer than 0.01 mm, or 0.05 mm if either has curves. A line of either that has no fill beside it touches nothing.
- `--at` is taken to the nearest nanosecond.
- `--frames` looks at DIR once the scene is accepted and its shards are fitted. A hidden file there counts. Of two runs at once, the second waits, and then finds DIR not empty. If a frame can't be written, the command exits with 3, and the earlier frames stay.
