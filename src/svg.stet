// Draws the shards as SVG. Its user units are the geometry's, so every shape is written exactly.
import markup
import ./decoration { Decoration }
import ./geometry { Bounds, Point }
import ./mosaic { Mosaic }
import ./shards { Shard }

const wall_color: Str = "#d9cfbd"
const crack_color: Str = "#2a211b"

// The finished mosaic on its bed of grout.
pub fn draw(mosaic: Mosaic, shards: [Shard]) -> Text {
  view = Bounds.around(mosaic.outline.join([])).grown(3000)
  pieces = mosaic.tiles.map(tile => {
    shard = shards[tile.shard]
    piece: Html = """
      <g transform="translate({tile.pose.at.x} {tile.pose.at.y}) rotate({F64(tile.pose.angle) / 10.0})">{ceramic(shard.edge, shard.decoration)}</g>

      """
    piece
  })

  document: Html = """
    <svg xmlns="http://www.w3.org/2000/svg" viewBox="{view.left} {view.top} {view.width()} {view.height()}" stroke-width="40" stroke-linejoin="round">
    <rect x="{view.left}" y="{view.top}" width="{view.width()}" height="{view.height()}" fill="{wall_color}"/>
    <path fill="{crack_color}" fill-rule="evenodd" d="{loops_data(mosaic.outline)}"/>
    {pieces}</svg>

    """
  document.xml()
}

// A decorated piece of a plate, with a dark line around it.
fn ceramic(edge: [Point], decoration: Decoration) -> Html {
  outline = loops_data([copy edge])
  var coats = List<Html>()
  for coat in decoration.coats {
    coats.push("<path fill=\"{coat.color}\" d=\"{loops_data(coat.loops)}\"/>")
  }

  """
    <path fill="{decoration.glaze}" d="{outline}"/>{coats}<path fill="none" stroke="{crack_color}" d="{outline}"/>
    """
}

fn loops_data(loops: [List<Point>]) -> Text {
  loops.map(corners => line_data(corners) + "z").join("")
}

// Steps from point to point are about half as long to write as the points.
fn line_data(points: [Point]) -> Text {
  var text = "M{points[0].x} {points[0].y}l"
  for at in 1..points.size {
    step = points[at].minus(points[at - 1])
    text.add(if at == 1 { "{step.x} {step.y}" } else { " {step.x} {step.y}" })
  }

  text
}
