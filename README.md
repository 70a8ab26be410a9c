# Plates Shatter Into Mosaic

`shatter` makes an opening sequence for a mosaic studio, in which broken plates become a serpent. You give it the plates' patterns, the points where they're struck, and the serpent's outline. It writes an animated SVG in which the plates crack, burst and settle into a mosaic from head to tail. Each shard keeps its own piece of the decoration, and those that don't fit end on a pile.

## Your first film

From the project's folder, build the command, write a scene, and run it.

```sh
stet build -o tmp/shatter
cat > tmp/scene.json <<'END'
{
  "patterns": {
    "daisy": {
      "glaze": "#2b59a8",
      "layers": [
        {"color": "#fff", "path": "M0-15 Q25-50 0-80 Q-25-50 0-15", "repeat": 9},
        {"color": "#f4b728", "dot": [0, 16]},
        {"color": "#f4b728", "band": [88, 96]}
      ]
    }
  },
  "plates": [
    {"pattern": "daisy", "diameter": 180, "impacts": [[20, -30]]},
    {"pattern": "imari", "diameter": 160, "impacts": [[-40, 0], [35, 35]]}
  ],
  "outline": "M0 90 C30-40 200-20 290 70 S480 130 620 20 C520 200 350 230 240 140 S60 150 0 90Z",
  "shard_size": 18
}
END
tmp/shatter tmp/scene.json -o tmp/film.svg
```

The command counts the shards on standard error.

    204 shards: 137 in the mosaic, 67 on the pile

Open tmp/film.svg in a browser. It's 16:9, and plays once in about 15 seconds, unless the scene's [film](#the-film) says otherwise.

There are two larger scenes to start from. [examples/serpent.json](examples/serpent.json) is a whole serpent from five plates, and [examples/opening.json](examples/opening.json) makes that a ten-second film that opens on a close-up and ends on a title.

Without `-o` the SVG is printed, and a scene named `-` is read from standard input. `--seed N` breaks the plates another way. A warning follows the count if the shards ran out and left some of the body bare. The exit code is 1 for a mistake in the scene, 2 for a wrong option or a scene that can't be read, and 3 if the SVG or the frames can't be written.

## The scene

A scene is one JSON file. Lengths are in millimetres, and y points down. It needs `plates` and an `outline`, and the other fields are optional.

| Field | Meaning | Default |
|-|-|-|
| `plates` | Round plates, each with a `pattern`, a `diameter` (10 to 10,000), and `impacts` in the order that they strike, measured from its center | |
| `outline` | The serpent, as SVG path data. It may cross itself, and have [several loops](#drawing-the-outline) | |
| `head` | Where the laying starts, as `[x, y]` | the outline's first point |
| `grout` | The least gap between shards, and from the outline (0.1 to 100) | 2 |
| `shard_size` | About how wide a shard is (2 to 10,000). They're finer near an impact | 25 |
| `stripes` | How many times the plates' colors repeat along the body | 2 |
| `seed` | The same scene and seed give the same SVG | 1 |
| `patterns` | Your own, beside the built-in `delft`, `imari`, `iznik`, `jade` and `talavera` | |
| `film` | The timing, size, colors, title and close-up. See [below](#the-film) | |

Shards cover about three quarters of the outline, so plates with about the outline's own area will fill it and leave a small pile.

A pattern is drawn on a plate of radius 100, centered on the origin. It has a `glaze`, and `layers` that are painted over that in order. A layer has a `color` and one shape: a `band` (inner and outer radius), a `dot` (distance above the center, and radius) or a `path`, which is filled as SVG fills one by default. `turn` turns the shape clockwise by degrees, and `repeat` (up to 360) copies it evenly around the plate. [src/patterns.json](src/patterns.json) has the built-in ones.

## The film

A scene's `film` may have any of these five fields. It never changes how the plates break, or how the shards are laid.

```json
"film": {
  "seconds": {"break": 3, "scatter": 1, "settle": 4, "hold": 2},
  "close_up": 1.9,
  "frame": [1080, 1920],
  "colors": {"wall": "#14202b", "shelf": "#3b2f26", "grout": "#d9d2c3"},
  "title": {"path": "M290 240H330V250H315V290H305V250H290Z", "color": "#f4b728"}
}
```

- **`seconds`** needs all four phases, each 0.5 to 60, and they add up to the film's length. The last plate bursts as `break` ends. The first shard lands as `scatter` ends, with the ground fully shown, and the last as `settle` ends. No shard moves during `hold`. Without `seconds`, the film ends 2 seconds after the last landing.
- **`close_up`** is the time by which the plates are back at their true size, from 0.5 to 60 seconds. The film opens with them enlarged as one group, centered on the wall above the shelf, with 90% of its width or height. They ease to their usual sizes and places in the close-up's last half second, and nothing else changes. If they already take that much of the wall, there's no close-up. No shard may change size in flight, so **it ends at the first plate's burst if that's sooner**. That's at 2.8 seconds without `seconds`, and with them at 58% to 100% of `break`, sooner the more plates there are. So for a longer close-up, lengthen `break`.
- **`frame`** is the width and height in whole pixels, each 16 to 8,192. Wall and shelf fill it, and the plates start centered above the shelf.
- **`colors`** has any of `wall`, `shelf` and `grout`. The grout's is also that of the ground, the cracks and the line around each shard. A `wall` of `"none"` is transparent.
- **`title`** is path data in the outline's coordinates, filled as SVG fills by default. So, unlike in the outline, the hole in an O has to run the other way round. It fades in from the last landing, over one second or half the hold, whichever is shorter. The pile and shelf are below it. It may be in a coil or a hole, or ring the serpent, but is refused if it encloses nothing, or overlaps or touches the body.

## Stills and frames

    tmp/shatter examples/opening.json --at 5.5 -o tmp/still.svg
    tmp/shatter examples/opening.json --frames tmp/take --fps 30

`--at SECONDS` prints or saves that moment, as an SVG with no animation in it. A time past the end gives the finished picture.

`--frames DIR` saves a still for each time k / N before the film's end, as `00000.svg`, `00001.svg` and so on, and counts them on standard error. N is `--fps`, from 10 to 60, or else 25. DIR is made if it's missing. If it holds anything, the command exits with 3 and changes nothing. `--frames` can't be used with `--at` or `-o`. At 25 a second, that example's 250 frames take about 2 seconds, and 110 MB of disk.

## Drawing the outline

A simple serpent is one closed loop that starts at its head. More loops can add eyes, a tongue or a rattle.

Each of the outline's loops covers what SVG fills for it alone by default, so its own crossings are covered. The loops are taken from the one that covers most to the one that covers least, and equal ones as written. A loop that lies wholly within the body so far is a hole, even if it touches the edge. Any other adds to the body. Which way round a loop is drawn doesn't matter. So a round head can be drawn over the neck, an eye there is a hole, and its pupil is tiled. An eye that pokes out of the head isn't a hole.

A single straight line counts as part of the outline too, so a tongue can give the default `head`, and a line across the body is a joint. A move that draws nothing counts for nothing.

A crossing or an overlap gets the dark ground and its shards, and the lines that run through it stay as joints.

## From head to tail

The laying follows the body, even where that folds back against itself, crosses itself or overlaps along its length. A crossing or an overlap is laid when it's first reached, and the laying then goes on round the coil. A hole only takes body away. If it cuts right through, the laying goes on beyond it in the same stretch.

Separate parts are linked across their gaps, narrowest first, leaving out a gap between parts that are already linked. They're filled one by one, in order of how far from the head each is reached, along the body and those links. So segments follow their chain, and the eye's pupil comes after the body but before a rattle.

An outline can't always settle which way the body runs. Then these rules decide:
- **One loop is read as the narrowest body that it could be the edge of.** If it overlaps and needs more than 800 corners to follow, this reading smooths over its finest detail.
- **Separate loops are joined wherever they only touch, or one ends inside the other,** as a neck does in a head. Where each runs on through the other, they cross. So a separate head that lies over the ends of both neck and tail is joined to both, and a loop that ends in a crossing or an overlap is joined to all that's there. Draw such a serpent as one loop.
- **A line leads to the parts that it ends on,** as a tongue or a thin neck does, and links them if nothing else has. One that runs right across the body is only a joint.

## Limits

**Showing the film**
- While the SVG loads, only the wall and the shelf show. The ending can still show early if a server sends all of the SVG, and then takes over half a second to end its reply.
- A viewer that doesn't animate shows the finished picture. A browser that has animations turned off does so within half a second, if the SVG is by itself or in an `<img>` or an `<object>`. But **an SVG that's written right into a page's HTML then shows only the wall and the shelf.**

**Size and speed**
- Add up (`diameter` / `shard_size`)² over the plates. If that's more than 50,000, the scene has too many shards, and is refused before any plate is broken.
- The 477 shards of examples/serpent.json take about a second on four cores, and 12,500 take about 35 seconds.
- A body with thousands of holes can take minutes. One with 2,000 holes took 278 seconds for 98 shards.
- Large overlaps are slow too. With the default `shard_size`, 16 square metres of them add about 30 seconds and 2 GB of memory.

**The order of laying**
- The way from head to tail is measured on a grid. Its cell is a 26th of the average shard's width plus the grout, or about 1 mm with the defaults, and up to six times that in an outline larger than 160 by 160 shards.
- Of gaps that differ by less than three cells, either may be taken. A way that slants across the grid may be measured up to 8% too long.

## What's proved, and what's only tested

The proofs are about runs that finish. They start from the scene once it's read, with its lengths rounded and its curves turned into short straight lines. They end at the planned shards and flights. So reading the scene and drawing the SVG are only tested.

The proofs about shapes hold at every point, but leave out the width of the dark line around each shard. For a shard that has landed, they use its corners rounded to 0.01 mm. It's only tested that the drawn corners are within 0.01 mm of those. "Inside", "overlap" and "gap" are defined in [src/plane.stet](src/plane.stet), which calls none of the code that it judges.

**Proved**
- However the cracks run, a plate's shards, put back at their homes, add up to the whole plate. That its rim is a circle of the right size is only tested.
- Every shard gets exactly one flight. It starts at its home in its plate, unturned, when that plate bursts.
- The shards that land in the mosaic are wholly inside the body and out of its holes, and never overlap. They leave room for the grout, with 0.02 mm to spare, between each other and beside every line of the outline, in a crossing too.
- The body is made of just the outline's loops, and a loop that's wholly within the body so far always takes away what it covers. That the loops are taken in order of size, and that no other loop does that, is only tested.
- The mosaic's shards land where they were fitted, in the order that they were fitted. That this order runs from head to tail is only tested.
- Every leftover shard lands in view, below the outline and any title, and no sooner than the mosaic's last.
- All of the outline and the title is in view, above the shelf.
- Each plate's time for cracking begins after the film does, and ends before it bursts. The ground's fade ends by the first landing. That the drawn cracks keep to that time is only tested.
- With `seconds`, the last burst, the first and last landings and the film's end are exactly on time, if there are two shards or more. That every plate gives at least two is only tested.
- A close-up is timed to end at `close_up` or the first burst, whichever is sooner, so it's over before any shard flies. The shrinking has its last half second, or all of a shorter one. That there is one when it's asked for, and that the drawn zoom keeps to those times, is only tested.
- `--frames` counts a frame for just the times k / N before the film's end. Saving them is only tested. So is the length of a film without `seconds`, and thus that its frames reach the finished picture.

**Checked on every run**

It's proved that these checks can't be skipped.
- A crack is kept only if neither half is twisted or inside out, which could hide an overlap in the plate. This check's own geometry is only tested.
- No shard in the pile covers another, or else the command stops. This check's geometry is proved. That the pile is then moved to the shelf in one piece is only tested.

**Only tested**
- Cracks spread from the impacts, stop at older ones, and never cross. The drawn cracks are the shards' edges.
- Each shard shows just its own piece of the decoration, in the plate's colors, and no paint goes beyond a shard or a plate.
- Shards are only moved and turned, so none changes size, and none jumps as it lands.
- A plate goes just as its shards appear, and no shard is hidden after that.
- The mosaic settles from head to tail, even if the serpent is coiled, touches or crosses itself, or its `head` is at the far end. A crossing or an overlap is laid when it's first reached, no hole or joint is a shortcut, and separate parts come in the order of their links.
- The dark ground covers just the body, and has no seam where the wall could show through.
- Shards do get laid, which no proof says. All of them are if there's plenty of room, and the example's mosaic covers over 70% of its outline. A long bare stretch is reported, and so is a bare limb beside a stretch that's filled.
- A scene with too many shards is refused, and the line around a shard thins with `shard_size` and the grout.
- No title, ground or shard shows while the SVG loads. In Chromium, that also holds in an `<object>`, and in a page that's still loading. The one exception is under [Limits](#limits).
- A still, and each frame, shows just what the animation shows at that moment.
- `film` changes neither the shards nor the mosaic. The code that breaks and fits them is never given it.
- A title that's empty or touches the body is refused, and no other. It's drawn behind the shards, so it covers none.
- In any `frame`, wall and shelf fill the picture, the plates start apart and centered, and shards stay in view as they fly.
- A close-up centers the plates on 90% of the wall, keeps them in view and eases them back smoothly. It enlarges only the whole plates, with their cracks and flashes, and after it the film looks as it does without one.
- Two takes never mix, even if they run at once.
- The scene is read as it was written, `-o` doesn't overwrite it, and the SVG says what was planned.

`stet prove` runs the proofs, and `stet test --scripts` runs the tests. The Python scripts in [test/](test) check the SVG that the built command writes, and need Python 3.10. They play it with [test/player.py](test/player.py), which shares no code with the program. The scripts in [slow/](slow) need Chromium, and are run by hand, as in `PROGRAM=tmp/shatter slow/loading.py`.

## The code

[src/main.stet](src/main.stet) runs these steps in order.

| Step | Modules in src/ |
|-|-|
| Read the scene | `scene`, `film`, `title`, `pattern`, `path_data`, `body`, `layers`, `ground`, `trapezoids` |
| Break the plates | `shards`, `cracks`, `fracture`, `decoration` |
| Find the way from head to tail | `route`, and those in src/route/ |
| Fit the shards | `fitting`, `grid`, `nestle`, `mosaic` |
| Plan the flights | `sequence`, `timing`, `pile`, `stage` |
| Draw | `svg`, `motion` |

The top of [src/route.stet](src/route.stet) says how the route's modules fit together, and what their words mean. The lemmas behind the claims about grout and overlap are in [src/proofs](src/proofs).

Each script in test/ has one subject: `rules.py` the shards and the mosaic, `order.py` the order of laying, `bare.py` the warnings, `film.py` the film, `close_up.py` the close-up, `stills.py` the stills and frames, `loading.py` the loading, and `run.sh` the files. The other modules there are their library. `program.py` launches the command, `scenes.py` has the common scenes, `picture.py` and `geometry.py` read the SVG's shapes, and `checks.py` has the checks that apply to any scene.
