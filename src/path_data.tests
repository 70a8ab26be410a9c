import math { pi }
import ./geometry { Bounds }
import ./shapes { points, rectangle }

fn square_mm(text: Str) -> F64 { geometry.area(parse(text)[0]) / 10_000.0 }

test "every spelling of a rectangle gives the same loop" {
  text = each(
    "M1 2 L4 2 L4 6 L1 6 Z",
    "M 1,2 4,2 4,6 1,6 1,2",
    "m1 2h3v4H1z",
    "m1 2 3 0 0 4-3 0",
    "M.1e1 2.0H+4V6H1 M9 9 L8 8",
  )
  expect parse(text) == [rectangle(100, 200, 400, 600)]
}

test "after Z, the next subpath goes from the last one's start" {
  expect parse("M1 1h1v1z m2 0h.5v.5z l0-1h1")[1..]
    == [points([(300, 100), (350, 100), (350, 150)]), points([(300, 100), (300, 0), (400, 0)])]
}

test "curves enclose the right area" {
  expect square_mm("M0 0 Q50 -100 100 0").is_near(10_000.0 / 3.0, 3.0)
  expect square_mm("M0 0 C0 -100 100 -100 100 0").is_near(6000.0, 5.0)
  expect square_mm("M0 0 A50 50 0 0 1 100 0 a50 50 0 01-100 0").is_near(2500.0 * pi, 8.0)
  expect square_mm("M0 0 A1 1 0 0 0 100 0").is_near(-1250.0 * pi, 4.0)
}

test "S and T mirror the last control point, but only after their own kind of curve" {
  expect parse("M0 0 C0 9 9 9 9 0 S18 -9 18 0") == parse("M0 0 C0 9 9 9 9 0 C9 -9 18 -9 18 0")
  expect parse("M0 0 Q5 9 10 0 T20 0") == parse("M0 0 Q5 9 10 0 Q15 -9 20 0")
  expect parse("M0 0 Q5 9 9 0 S18 -9 18 0") == parse("M0 0 Q5 9 9 0 C9 0 18 -9 18 0")
}

test "an arc's flags choose among its four ways, and its ellipse can tilt" {
  (arc, left, top, right, bottom) = each(
    ("50 50 0 0 1 50 50", 0, 0, 50, 50),
    ("50 50 0 0 0 50 50", 0, 0, 50, 50),
    ("50 50 0 1 1 50 50", 0, -50, 100, 50),
    ("50 50 0 1 0 50 50", -50, 0, 50, 100),
    ("80 20 90 0 1 40 0", 0, -80, 40, 0),
  )
  found = Bounds.around(parse("M0 0 A{arc}")[0])
  for miss in [
    found.left - left * 100,
    found.top - top * 100,
    found.right - right * 100,
    found.bottom - bottom * 100,
  ] {
    expect miss.abs() <= 4
  }
}

test "a mistake is reported where it is" {
  expect parse("L1 2") fails scan.ParseError { message: "expected M", offset: 0, .. }
  expect parse("M1 2 X") fails scan.ParseError { message: "expected a command", offset: 5, .. }
  expect parse("M1 2z 3") fails scan.ParseError { message: "expected a command", offset: 6, .. }
  expect parse("M1 2 L3") fails scan.ParseError { message: "expected a number", offset: 7, .. }
  expect parse("M0 0A1 1 0 2") fails scan.ParseError { message: "expected 0 or 1", .. }
  expect parse("M9e4 0h9e4") fails scan.ParseError { message: "it's beyond 100 m", .. }
  expect parse("M1e999 0") fails scan.ParseError { offset: 1, .. }
  expect parse("M0 0A.001 99 0 0 0 99 0") fails scan.ParseError { .. }
}

// In `form`, each # stands for a number.
table Command | form: Str {
  move        | "M # #"
  line        | "l # #"
  curve       | "c # # # # # #"
  smooth      | "T # #"
  long_arc    | "a # # # 1 0 # #"
  short_arc   | "A # # # 0 1 # #"
  close       | "z"
}

table Number | text: Str {
  zero       | "0"
  one        | "1"
  ten        | "-10"
  tiny       | "1e-5"
  large      | "49999"
}

test "any commands with any numbers are read or refused" (steps: List<(Command, [Number; 6])>) {
  var text = "M0 0 h5 v5"
  for (command, numbers) in steps {
    for at, word in command.form.words().list() {
      text.add(" ")
      text.add(if word == "#" { numbers[at % 6].text } else { word })
    }
  }

  loops = parse(text) catch e {
    expect e.message.contains("beyond 100 m")
    return
  }

  expect not loops.is_empty() and loops.all(corners => corners.size >= 3)
}
