// Draws the shards as SVG. Its user units are the geometry's, so every shape is written exactly.
import markup
import ./decoration { Decoration }
import ./geometry { Bounds, Point }
import ./scene { Scene }
import ./shards { Debris }

const wall_color: Str = "#d9cfbd"
const crack_color: Str = "#2a211b"

// The plates in a row, each with its shards drawn a little apart.
pub fn draw(scene: Scene, debris: Debris) -> Text {
  var centers = List<Point>(), view = Bounds.at(Point { x: 0, y: 0 })
  for plate in scene.plates {
    reach = geometry.whole(plate.radius * 1.2)
    center = Point { x: view.right + reach, y: 0 }
    centers.push(center)
    view = view.joined(Bounds.at(center).grown(reach))
  }

  pieces = debris.shards.map(shard => {
    place = centers[shard.plate].plus(Point.near(shard.home.vec() * 1.1))
    piece: Html = """
      <g transform="translate({place.x} {place.y})">{ceramic(shard.edge, shard.decoration)}</g>

      """
    piece
  })

  document: Html = """
    <svg xmlns="http://www.w3.org/2000/svg" viewBox="{view.left} {view.top} {view.width()} {view.height()}" stroke-width="40" stroke-linejoin="round">
    <rect x="{view.left}" y="{view.top}" width="{view.width()}" height="{view.height()}" fill="{wall_color}"/>
    {pieces}</svg>

    """
  document.xml()
}

// A decorated piece of a plate, with a dark line around it.
fn ceramic(edge: [Point], decoration: Decoration) -> Html {
  outline = loops_data([copy edge])
  var coats = List<Html>()
  for coat in decoration.coats {
    coats.push("<path fill=\"{coat.color}\" d=\"{loops_data(coat.loops)}\"/>")
  }

  """
    <path fill="{decoration.glaze}" d="{outline}"/>{coats}<path fill="none" stroke="{crack_color}" d="{outline}"/>
    """
}

fn loops_data(loops: [List<Point>]) -> Text {
  loops.map(corners => line_data(corners) + "z").join("")
}

// Steps from point to point are about half as long to write as the points.
fn line_data(points: [Point]) -> Text {
  var text = "M{points[0].x} {points[0].y}l"
  for at in 1..points.size {
    step = points[at].minus(points[at - 1])
    text.add(if at == 1 { "{step.x} {step.y}" } else { " {step.x} {step.y}" })
  }

  text
}
