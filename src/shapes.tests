// Shapes that several modules' tests use.
import ./geometry { Point }

// Few values, so that generated points often coincide or line up.
pub type Small = Int where -6 <= it <= 6

pub fn point(x: Int, y: Int) -> Point { Point { x, y } }

pub fn points(pairs: [(Int, Int)]) -> List<Point> { pairs.map(((x, y)) => point(x, y)) }

pub fn rectangle(left: Int, top: Int, right: Int, bottom: Int) -> List<Point> {
  points([(left, top), (right, top), (right, bottom), (left, bottom)])
}
