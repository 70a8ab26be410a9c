// Reads SVG path data, the `d` of a <path>, into loops. Its numbers are taken as millimetres.
import math { tau }
import scan { Scanner }
import ./geometry { Point, Vec, direction, units_per_mm, vec }

// 100 metres, which keeps the products in exact geometry far from overflow.
const max_coordinate = 100_000.0

// How far, in millimetres, the straight pieces that stand for a curve may stray from it.
const tolerance = 0.03

const separators = ascii_set(" \t\r\n,")
const digits = ascii_set("0123456789")
const curve_commands = ascii_set("CcSsQqTtAa")

type Pen {
  input: Scanner,
  place: Vec,
  control: Vec,  // The last curve's last control point, which S and T mirror.
  stroke: List<Vec> = [],
  loops: List<List<Point>> = [],
}

// For a shape that's only filled, where a single line adds nothing.
pub fn parse(text: Str) -> List<List<Point>> {
  parse_with_lines(text).filter(corners => corners.size >= 3)
}

// Every subpath is closed, with or without a Z, and those that are only a point are dropped.
pub fn parse_with_lines(text: Str) -> List<List<Point>> {
  var pen = Pen { input: scan.new(text), place: vec(0.0, 0.0), control: vec(0.0, 0.0) }
  var previous: u8? = none
  while pen.next_byte() is some(byte) {
    command: u8 = match previous {
      none if byte is not 'M' | 'm' => fail pen.input.error("expected M")
      _ if byte.is_letter() => byte
      // More numbers repeat the last command, except that those after a move are lines.
      some('M') => 'L'
      some('m') => 'l'
      some('Z' | 'z') | none => fail pen.input.error("expected a command")
      some(repeated) => repeated
    }

    start = pen.input.offset()
    if byte.is_letter() { _ = pen.input.next() }
    pen.obey(command, previous else command, start)
    previous = command
  }

  pen.close()
  pen.loops
}

// How far apart, in units, two lines of this path may be read that were drawn to touch. Corners are
// rounded, and curves stray by the tolerance as well.
pub fn blur(text: Str) -> F64 {
  if text.find_in(curve_commands) is none { 1.0 } else { 2.0 + tolerance * units_per_mm }
}

fn Pen.obey(edit self, command: u8, previous: u8, start: Size) {
  origin = if command is 'a'..='z' { @place } else { vec(0.0, 0.0) }
  from = @place
  mirrored = from * 2.0 - @control
  match command.lower_ascii() {
    'm' => {
      to = @point(origin)
      @close()
      @place = to
    }
    'z' => @close()
    'l' => @line_to(@point(origin))
    'h' => @line_to(vec(@number(origin.x), from.y))
    'v' => @line_to(vec(from.x, @number(origin.y)))
    'c' => @cubic(@point(origin), @point(origin), @point(origin))
    's' => {
      first = if previous.lower_ascii() is 'c' | 's' { mirrored } else { from }
      @cubic(first, @point(origin), @point(origin))
    }
    'q' => @quadratic(@point(origin), @point(origin))
    't' => {
      control = if previous.lower_ascii() is 'q' | 't' { mirrored } else { from }
      @quadratic(control, @point(origin))
    }
    'a' => {
      radii = @point(vec(0.0, 0.0)).abs()
      @arc(radii, @number(0.0).to_radians(), @flag(), @flag(), @point(origin))
    }
    else => fail @input.error_at(start, "expected a command")
  }
}

fn Pen.next_byte(edit self) -> u8? {
  @input.skip_while(separators)
  @input.peek_byte()
}

// Reads a number, which ends at a second point or a sign, as in "1.5.5-2", and adds it to `origin`.
fn Pen.number(edit self, origin: F64) -> F64 {
  _ = @next_byte()
  start = @input.offset()
  _ = @input.eat("-") or @input.eat("+")
  @input.skip_while(digits)
  if @input.eat(".") { @input.skip_while(digits) }
  if @input.eat("e") or @input.eat("E") {
    _ = @input.eat("-") or @input.eat("+")
    @input.skip_while(digits)
  }

  number = @input.text_since(start).to_float() else fail @input.error_at(start, "expected a number")
  if (origin + number).abs() > max_coordinate { fail @input.error_at(start, "it's beyond 100 m") }
  origin + number
}

fn Pen.point(edit self, origin: Vec) -> Vec { vec(@number(origin.x), @number(origin.y)) }

fn Pen.flag(edit self) -> Bool {
  _ = @next_byte()
  if @input.eat("1") { return true }
  if @input.eat("0") { return false }
  fail @input.error("expected 0 or 1")
}

fn Pen.line_to(edit self, to: Vec) {
  if @stroke.is_empty() { @stroke.push(@place) }
  @stroke.push(to)
  @place = to
}

fn Pen.close(edit self) {
  @place = @stroke.first() else return
  var corners = @stroke.map(place => Point.near(place * units_per_mm))
  corners.dedup()
  if corners[0] == corners[corners.size - 1] { _ = corners.pop() }
  if corners.size >= 2 { @loops.push(corners) }
  @stroke.clear()
}

fn Pen.quadratic(edit self, control: Vec, to: Vec) {
  @cubic(@place.mix(control, 2.0 / 3.0), to.mix(control, 2.0 / 3.0), to)
  @control = control
}

fn Pen.cubic(edit self, first: Vec, second: Vec, to: Vec) {
  from = @place
  sharpest = max((from - first * 2.0 + second).length(), (first - second * 2.0 + to).length())
  pieces = geometry.whole((0.75 * sharpest / tolerance).sqrt().ceil())
  for piece in 1..pieces {
    t = F64(piece) / F64(pieces)
    middle = first.mix(second, t)
    @line_to(from.mix(first, t).mix(middle, t).mix(middle.mix(second.mix(to, t), t), t))
  }

  @line_to(to)
  @control = second
}

fn Pen.arc(edit self, radii: Vec, tilt: F64, is_large: Bool, is_clockwise: Bool, to: Vec) {
  from = @place
  if min(radii.x, radii.y) < 1e-6 or (to - from).length() < 1e-6 { return @line_to(to) }

  // Work where the ellipse is a unit circle. One that's too small to span the gap is enlarged.
  half_gap = ((to - from) * 0.5).rotate(direction(-tilt)).over(radii)
  enlargement = max(half_gap.length(), 1.0)
  axes = radii * enlargement
  if max(axes.x, axes.y) > max_coordinate { fail @input.error("the arc is beyond 100 m") }

  half_chord = half_gap / enlargement
  rise = max(1.0 / half_chord.length_squared() - 1.0, 0.0).sqrt()
  center = half_chord.perpendicular() * if is_large == is_clockwise { -rise } else { rise }
  short_way = 2.0 * min(half_chord.length(), 1.0).asin()
  sweep = if is_large { tau - short_way } else { short_way }
  pieces = geometry.whole((sweep * (max(axes.x, axes.y) / (8.0 * tolerance)).sqrt()).ceil())
  for piece in 1..pieces {
    angle = sweep * F64(piece) / F64(pieces) * if is_clockwise { 1.0 } else { -1.0 }
    on_circle = center - (half_chord + center).rotate(direction(angle))
    @line_to(from.mix(to, 0.5) + on_circle.times(axes).rotate(direction(tilt)))
  }

  @line_to(to)
}
