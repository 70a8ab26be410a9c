// Shapes that several modules' tests use.
import ./geometry { Point }

// Few values, so that generated points often coincide or line up.
pub type Small = Int where -6 <= it <= 6

pub fn point(x: Int, y: Int) -> Point { Point { x, y } }

pub fn points(pairs: [(Int, Int)]) -> List<Point> { pairs.map(((x, y)) => point(x, y)) }

pub fn rectangle(left: Int, top: Int, right: Int, bottom: Int) -> List<Point> {
  points([(left, top), (right, top), (right, bottom), (left, bottom)])
}

// A serpent that goes round twice, with its turns overlapping along their length.
pub const double_coil: Str = `
  M0 30H200A100 100 0 0 1 298 147A70 70 0 1 1 275 82A100 100 0 1 1 210 58H510V-2H210
  A160 160 0 1 0 313 36A130 130 0 1 0 358 158A160 160 0 0 0 200-30H0Z
  `
