# Reviews

Bugs 1 to 3 and 5 to 7 have since been fixed, and the owner has answered the questions. README.md gives bug 4 as a limit.

## 2027-01-08, at ee2bab4

### What I tried
- 1,500 random scenes, from the least to the greatest sizes and grout, with blows on the rim and outlines that cross themselves. None panicked. Part of them also went through `check` in test/rules.py, which found no overlap, lost shard or wrong paint. It disputed the ground of two outlines 2 mm wide, but passed both at 100 times the size, so I took that for the rule about slivers.
- About 1,400 random serpents and 70 made by hand, for the order of laying: coils, knots, holes and separate parts.
- Large scenes: close to the 50,000 limit (66 s), 2,000 plates, 1,000 impacts, 18,000 dots of paint, 40,000 corners and 2,000 holes.
- Links, pipes, a scene cut short or given twice, the SVG as a scene, odd options and folders, and titles that just touch or miss the body. No bug.
- Eight stills of examples/opening.json beside the paused animation in Chromium, with the close-up. They looked the same.

### Bugs, worst first
Each uses this scene, with the outline given. Shards are numbered from 1 in order of landing, as they are in the SVG, and are located by their centers.

    {"plates": [{"pattern": "delft", "diameter": 400, "impacts": [[1, 2]]}], "outline": "…"}

**1. Where a coil's turns overlap along their length, the laying takes a shortcut to the tail.**
- Input: one loop, 60 mm wide, that goes round twice and leaves to the right. `M0 30H200A100 100 0 0 1 298 147A70 70 0 1 1 275 82A100 100 0 1 1 210 58H510V-2H210A160 160 0 1 0 313 36A130 130 0 1 0 358 158A160 160 0 0 0 200-30H0Z`
- Right: the tail (x > 380) is laid last, and is what stays bare if the shards run out. NOTES.md has the laying go "on round the coil, with no shortcut to the tail".
- Seen: the tail gets shards 77 to 90 of 109, and the lower left of the outer turn then gets 88 to 108. With a diameter of 250, the tail has six shards while the outer turn's left side is bare. Of up to 400 serpents made of such arcs, 12 had three or more shards well out of order.

**2. A hole that meets two stretches of the body is a shortcut too.**
- Input: a serpent folded back against itself, with a 20 mm hole on the fold's line. `M0 0H600V120H0V60H540H0Z M50 50h20v20h-20Z`
- Right: along the top, round the bend and back. Head to tail is measured along the body "even where it touches or crosses itself", and a hole only takes body away. Without the hole, the tail's tip (x < 100, y > 60) gets shards 82 to 88 of 88.
- Seen: the tip gets shards 8 to 20 of 90, and the bend (x > 500) is last. With a diameter of 220, the tip is tiled and the bend is bare.
- Likewise with a round hole that just fits a crossing, in `M0 100H400V-100H200V300H260V-40H340V40H0Z M200 70a30 30 0 0 0 60 0a30 30 0 0 0-60 0Z`. The tail (y > 100) starts at shard 18 of 62, and the coil's far corner at 44. Without the hole, the tail starts at 63 of 74.

**3. Separate parts aren't filled in order from the head.**
- Input: a body with an eye and a pupil at its head, and a rattle 5 mm beyond its tail. `M0 0H600V120H0Z M20 20h80v80h-80Z M35 35h50v50h-50Z M605 0h100v120h-100Z`
- Right: the pupil before the rattle. By NOTES.md, a part that isn't joined to the rest "is filled after the part that's nearer the head". The pupil is 50 mm from the head, and the rattle 605 mm.
- Seen: the rattle gets shards 83 to 95, and the pupil 96 to 98. With a diameter of 260, the rattle has nine shards and the pupil none.

**4. A scene of 98 shards takes over five minutes, when the last of them fit nowhere.**
- Input: a diameter of 250, and a 6 m body with 2,000 spots. In Python, the outline is `"M0 0H6000V300H0Z" + "".join(f"M{11+30*i} {11+30*j}h8v8h-8Z" for i in range(200) for j in range(10))`.
- Right: seconds. README.md gives 35 s for 12,500 shards. This scene takes 3 s with a `shard_size` of 15, and under 1 s without the spots.
- Seen: 325 s on four cores, and then "71 in the mosaic, 27 on the pile" and "The shards that fit ran out 2% of the way to the tail".

### For the owner to decide
- **Should a `close_up` that's cut short bring a warning?** In examples/opening.json, 1.909, 3 and 60 give the same SVG and the same message. This is NOTES.md's open question.
- **Should a serpent that's drawn in separate segments be laid along their chain?** `M0 0h200v60h-200Z M210 0h200v60h-200Z M420 0h60v140h-60Z M210 80h200v60h-200Z M0 80h200v60h-200Z` is a U of five, laid 1, 2, 5, 3, 4. Its tail is near the head in a straight line, so NOTES.md allows that. But with a diameter of 180, the tail is tiled and the fourth segment is bare.
- **Should an outline that leaves no body be refused?** A path that's pasted twice, as in `M0 0H600V100H0Z M0 0H600V100H0Z`, is a hole in itself, as the rule says. The command exits with 0, and only "0 in the mosaic" shows that there's no serpent.

## 2027-01-08, at 1b98df0

A second look, where the review above didn't go. Its four bugs are still open, so these are numbered on from them.

### What I tried
- 500 random patterns, with every path command, beside Chromium's own drawing of them, on the whole plate and on its shards. The paint was right, to within rounding.
- 70 random films, each at 14 moments, with the stills beside Chromium's paused animation. Places, turns, zoom, cracks, flashes and fades agreed, also 0.3 ms either side of the first burst.
- The example as it loads from a slow server (bug 5), and the ground of overlaps in pixels (bug 7).
- 2,500 plates, many struck near the rim. Each first blow cracked its plate, and no shard was oversized.
- 160 bodies, with the largest bare spot measured against the warnings, and 150 mixes of large and small plates with room to spare. No warning was missing, and no shard that had room was left over.
- 200 places for `head` on and off a spiral, serpents made of overlapping circles, `stripes`, and outlines with stray lines (bug 6).
- A pile of 33,000 shards (25 s), a title of 1,000 loops, odd JSON, the extreme seeds, a full or closed output, and one, two and four cores, which gave the same SVG. No bug.

### Bugs, worst first

**5. While the SVG loads, it shows the ending: the title, the ground and the laid shards.**
- Input: the SVG of examples/opening.json, which is 1.1 MB, served at 500 KB a second. Open it in Chromium, by itself or in an `<object>`.
- Right: nothing of the ending before the plates. The film "opens with the plates", and the title "fades in from the last landing". README.md only gives the finished picture to a viewer that doesn't animate.
- Seen: a third of the way through the download, MOSAIC, the ground and the tiled head are fully shown, with no plates. At three quarters, most of the serpent is tiled. When the download ends, after about two seconds, all of that vanishes and the film starts. In an `<img>`, it's blank until then.

**6. If the outline starts with a single straight line, such as a tongue, the serpent can be laid from tail to head.**
- Input: `{"plates": [{"pattern": "delft", "diameter": 130, "impacts": [[1, 2]]}], "outline": "M650 30H600 M0 0H600V60H0Z"}`
- Right: the laying starts at x = 600, by the tongue, and the far end stays bare. By README.md, `head` defaults to "the outline's first point", which is (650, 30). It does start there with `"head": [650, 30]`, or with the same tongue written as `M650 30H620H600`.
- Seen: the first shard lands at (12, 17), and all 44 lie at x < 320. The head is bare, yet the command says "The shards ran out 51% of the way to the tail".

**7. Where the body overlaps itself along curves, the wall can show through the ground in faint dotted lines.**
- Input: bug 1's outline, with a diameter of 100 and `"film": {"frame": [1920, 1080]}`. Look at `--at 99` in Chromium, which I ran without a GPU.
- Right: an even ground. By README.md, "a crossing or an overlap gets the dark ground".
- Seen: specks along the lines that run through the overlap. About 200 pixels are lighter than the ground, by up to a quarter of the way to the wall's color. A round head over a neck had none at that size.

### For the owner to decide
- **Should a single straight line across the body be a joint?** In `M0 0H300V100H0Z M150 0V100`, with a diameter of 220, four shards lie across the line. Written as `M150 0V50V100`, it's a joint, and none does. It encloses nothing, so it could fairly be ignored, but README.md promises grout "beside every line of the outline", and the command gives no warning.
