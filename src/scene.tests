import ./shapes { point, rectangle }

const plain: Str = `
  {
    "plates": [{"pattern": "delft", "diameter": 100, "impacts": [[30, -40]]}],
    "outline": "M5 0 H200 V50 H5"
  }
  `

fn with_field(field: Str) -> Text { plain.replace(`"outline"`, field + `, "outline"`) }

fn complaint(text: Str) -> Text {
  _ = read(text) catch e { return e.message }
  "none"
}

test "a scene is read into the geometry's units, with defaults" {
  scene = read(plain).scene
  expect scene.plates[0].radius == 5000.0 and scene.plates[0].impacts == [point(3000, -4000)]
  expect scene.body.outline == [rectangle(500, 0, 20000, 5000)]
  expect scene.head == point(500, 0) and scene.grout == 200 and scene.shard_size == 2500.0
  expect read(with_field(`"head": [200, 25]`)).scene.head == point(20000, 2500)
}

test "a scene's own pattern replaces a built-in one of the same name" {
  scene = read(with_field(`"patterns": {"delft": {"glaze": "#123"}}`)).scene
  expect scene.plates[0].decoration == Decoration { glaze: "#123", coats: [] }
}

test "a mistake is refused with its field's name" {
  expect complaint(plain.replace("-40", "-41")) == `"plates[0].impacts[0]": misses the plate`
  expect complaint(plain.replace("[30, -40]", ""))
    == `"plates[0].impacts": needs at least one impact`
  expect complaint(plain.replace("100", "0")) == `"plates[0].diameter": must be 10 to 10000`
  expect complaint(plain.replace("delft", "willow"))
    == `"plates[0].pattern": must be one of delft, imari, iznik, jade, talavera`
  expect complaint(`{"plates": [], "outline": ""}`) == `"plates": needs at least one plate`
  expect complaint(plain.replace("V50", each("H9", "M0 0"))) == `"outline": encloses nothing`
  expect complaint(plain.replace("V50", "V"))
    == `"outline": expected a number, on line 1, column 13`
  expect complaint(with_field(`"grout": 0`)) == `"grout": must be 0.1 to 100`
  expect complaint(with_field(`"grouting": 1`))
    == "line 3: the name at column 3 isn't allowed here. Did you mean grout?"
  expect complaint(with_field(`"patterns": {"delft": {"glaze": "red"}}`))
    .contains("must be a color")
  expect complaint(
    with_field(`"patterns": {"delft": {"glaze": "#123", "layers": [{"color": "#fff"}]}}`)
  ) == `"patterns.delft.layers[0]": a layer needs just one of band, dot and path`
}

fn with_sizes(diameters: [Text], shard_size: Str) -> Text {
  plates =
    diameters.map(size => `{"pattern": "bare", "impacts": [[0, 0]], "diameter": ` + size + "}")
  """
    \{
      "patterns": \{"bare": \{"glaze": "#fff"}}, "plates": [{plates.join(", ")}],
      "outline": "M0 0 H9 V9", "shard_size": {shard_size}
    }
    """
}

test "a scene is accepted at exactly 50,000 shards, and refused just above that" {
  // The plates are 100 and 200 shards wide.
  hundredths = each(200..500)
  plates: List<Text> = ["{hundredths}", "{2 * hundredths}"]
  expect complaint(with_sizes(plates, "{hundredths}e-2")) == "none"
  expect complaint(with_sizes(plates + ["10"], "{hundredths}e-2")).contains("too many shards")
  expect complaint(with_sizes([plates[0], "{plates[1]}.0001"], "{hundredths}e-2"))
    .contains("too many shards")
}

test "a damaged scene is read or refused" (position: u8, new_byte: u8?) {
  var bytes = copy plain.bytes
  index = Int(position) % bytes.size
  if new_byte is some(byte) { bytes[index] = byte } else { bytes.truncate(index) }
  script = read(bytes) catch e {
    expect not e.message.is_empty()
    return
  }

  expect script.scene.plates.size == 1
}

fn with_film(fields: Str) -> Text { with_field(`"film": {` + fields + "}") }

test "a film's colors replace just those that it gives" {
  expect read(each(copy plain, with_film(""), with_film(`"colors": {}`))).film == Film {}
  expect read(with_film(`"colors": {"wall": "none", "grout": "#abc"}`)).film.colors
    == Colors { wall: "none", shelf: "#8a6a4b", grout: "#abc" }
}

test "a bad color is refused with its field's name, and only the wall may be none" {
  (field, color) = each(("wall", "red"), ("wall", "#12"), ("shelf", "none"), ("grout", "none"))
  expect complaint(with_film("\"colors\": \{\"{field}\": \"{color}\"}"))
    .starts_with("\"film.colors.{field}\": must be a color")
}

const seconds: Str = `"seconds": {"break": 1.1, "scatter": 0.5005, "settle": 60, "hold": 0.5004}`

test "a film's seconds are rounded to a millisecond" {
  expect read(with_film(seconds)).film.phases
    == Phases { breaking: 1100, scatter: 501, settle: 60_000, hold: 500 }
}

test "seconds that are missing or out of range are refused with their field's name" {
  expect complaint(with_film(seconds.replace("60", each("0.4", "0.4999", "60.0001", "-1"))))
    == `"film.seconds.settle": must be 0.5 to 60`
  expect complaint(with_film(seconds.replace(`"break": 1.1, `, ""))).contains("break")
  expect complaint(with_film(seconds.replace("1.1", each("null", `"1"`, "1e999"))))
    .contains("film.seconds.break")
}

test "a close-up is rounded as the seconds are" {
  (given, time) = each(("0.5", 500), ("0.5004", 500), ("0.5005", 501), ("2", 2000), ("60", 60_000))
  expect read(with_film(`"close_up": ` + given)).film == Film { close_up: time }
}

test "a bad close-up is refused by name" {
  expect complaint(with_film(`"close_up": ` + each("0.4999", "60.0001", "0", "-1")))
    == `"film.close_up": must be 0.5 to 60`
  expect complaint(with_film(`"close_up": ` + each("true", `"2"`, "[2]", "1e999")))
    .contains("film.close_up")
}

test "a frame is two whole numbers from 16 to 8,192" {
  expect read(with_film(`"frame": [16, 8192]`)).film.frame == Frame { width: 16, height: 8192 }
  bad = each("[15, 99]", "[99, 8193]", "[99.5, 99]", "[99]", "[99, 99, 99]", "99", `["99", 99]`)
  expect complaint(with_film(`"frame": ` + bad)).contains("film.frame")
}

fn with_title(path: Str) -> Text {
  with_film(`"title": {"color": "#fb2", "path": "` + path + `"}`)
}

test "a title is read in the outline's coordinates, and a bad one is refused by name" {
  expect read(with_title("M5 60H9V70H5")).film.title
    == Coat { color: "#fb2", loops: [rectangle(500, 6000, 900, 7000)] }
  expect complaint(with_title("M5 60H9")) == `"film.title.path": encloses nothing`
  expect complaint(with_title("M5 50H9V70")) == `"film.title.path": overlaps or touches the body`
  expect complaint(with_title("M5")).starts_with(`"film.title.path": expected a number`)
  expect complaint(with_title("M5 60H9V70").replace("#fb2", "none"))
    .starts_with(`"film.title.color": must be a color`)
  expect complaint(with_film(`"title": {"path": "M5 60H9V70"}`)).contains("film.title.color")
}

test "a curve that's drawn to touch the body is refused, though its straight pieces miss it" {
  radius = each(1..40)
  circle = "a{radius} {radius} 0 0 0 {2 * radius} 0 a{radius} {radius} 0 0 0 {-2 * radius} 0"
  expect complaint(with_title("M9 {50 + radius} {circle}")).contains("touches")
  expect complaint(with_title("M9 {50 + radius}.06 {circle}")) == "none"
}

test "the outline has every stroke that draws something, and the first gives the head" (
  strokes: List<(List<(shapes.Small, shapes.Small)>, Bool)>,
) {
  var path = "", drawn = List<List<Point>>()
  for (pairs, is_closed) in strokes {
    if pairs.is_empty() { continue }
    path.add("M" + pairs.map(((x, y)) => "{x} {y}").join(" ") + if is_closed { "Z" } else { "" })
    corners = pairs.map(((x, y)) => point(100 * x, 100 * y))
    if Set.of(corners).size > 1 { drawn.push(corners) }
  }

  drawn.push(rectangle(500, 0, 20000, 5000))
  scene = read(plain.replace("M5 0", path + "M5 0")).scene
  expect scene.body.outline.map(corners => Set.of(corners)) == drawn.map(corners => Set.of(corners))
  expect scene.head == drawn[0][0]
}
