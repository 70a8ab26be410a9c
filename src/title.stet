// Checks the studio's lettering against the body. Only what's filled counts, of either of them, so
// a line that's retraced may run anywhere.
import ./body { Body }
import ./geometry { Bounds, Point }
import ./trapezoids { Trapezoid }

pub table Fault | reason: Str {
  empty         | "encloses nothing"
  touching      | "overlaps or touches the body"
}

// Where several lines cross at one point, floats may leave a speck of this many square units.
const speck = 1e-6

// Fills that are less than `blur` units apart may have been drawn to touch.
pub fn fault(loops: [List<Point>], body: Body, blur: F64) -> Fault? {
  letters = trapezoids.of_loops(loops).filter(trapezoid => {
    trapezoid.covers.sum(cover => cover.depth) != 0 and trapezoid.area() > speck
  })

  if letters.is_empty() { return :empty }

  reaches = letters.map(letter => Bounds.around(letter.corners()).grown(geometry.whole(blur) + 2))
  for trapezoid in body.trapezoids().filter(trapezoid => trapezoid.area() > speck) {
    bounds = Bounds.around(trapezoid.corners())
    for at, reach in reaches {
      if reach.meets(bounds) and letters[at].distance(trapezoid) < blur { return :touching }
    }
  }

  none
}
