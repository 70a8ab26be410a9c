// Draws a sequence as an SVG that plays once, or as a still of one moment. Its user units are the
// geometry's, so every shape is written exactly. Without its animations it's the last frame, which
// is what a viewer that doesn't animate shows.
//
// It's built as Text, since Html doesn't allow values in an animation's attributes. That needs no
// escaping as long as only numbers and Colors go in.
import ./cracks { Breakage }
import ./decoration { Coat, Color, Decoration }
import ./film { Film, Frame }
import ./geometry { Bounds, Point }
import ./motion { Cracking, Passing, easing, zoom_easing }
import ./scene { Plate, Scene }
import ./sequence { CloseUp, Flight, Sequence }
import ./shards { Debris, Shard }
import ./stage { Stage, Zoom }
import ./timing { Break, Span }

// The line around each shard is never wider than this, in units.
const max_edge_width = 40

// An animated crack's path has length 1, and one dash that long slides onto it. The gap of 2 keeps
// the next dash off the path. An offset of just 1 would end the waiting dash right on the path's
// start, where a viewer's rounding could leave a speck, so it waits a hundredth farther back.
const crack_dashes: Str = ` stroke-dasharray="1 2" stroke-dashoffset="1.01"`

// Chromium caps a <rect>'s numbers at about 2²⁵ units, which a very narrow frame can exceed.
const longest_rect = 33_000_000.0

// With a time, in milliseconds, it's a still.
pub fn draw(scene: Scene, film: Film, debris: Debris, sequence: Sequence, still_at: F64?) -> Text {
  painter = Painter { grout_color: film.colors.grout, still_at }
  plates = List.filled_by(scene.plates.size, index => {
    center = sequence.stage.plates[index]
    plate = scene.plates[index]
    crack_width = geometry.whole(min(plate.radius / 60.0, scene.shard_size / 12.0))
    breakage = debris.breakages[index]
    painter.whole_plate(plate, breakage, center, sequence.timing.breaks[index], crack_width)
  })

  group = painter.plate_group(plates.join(""), sequence.close_up)
  ground = painter.ground(scene.body.ground, sequence.timing.ground_fade)
  lettering = film.title.map(coat => painter.title(coat, sequence.timing.title_fade)) else ""
  pieces = sequence.flights.map(flight => painter.flying_shard(debris.shards[flight.shard], flight))
  action = "{ground}{lettering}{group}{pieces.join("")}"
  """
    {opening(sequence.stage, film, edge_width(scene))}
    {if still_at is none { hidden_until_start(action) } else { action }}</svg>

    """
}

// This many elements follow the film's group, and end the SVG.
const closing_count = 2

// A browser draws what has arrived, but only starts the film once it has loaded. So the first style
// hides the action and the last shows it, and a viewer that ignores styles loses nothing.
fn hidden_until_start(action: Str) -> Text {
  closing: [Text; closing_count] = [waiting_style(), "<style>.shatter-film\{opacity:1}</style>"]
  """
    <style>.shatter-film\{opacity:0}</style>
    <g class="shatter-film">
    <set attributeName="opacity" to="1" dur="1ms" fill="freeze"/>
    {action}</g>
    {closing[..].join("\n")}

    """
}

// The film may start a frame after the last style arrives, or much later if it's written into a
// page. A CSS animation doesn't wait for that, so this one hides the action until the <set>
// overrides it. In a file of its own, it gives up half a second after the closing tag, in case the
// browser has SVG's animations turned off.
//
// :nth-last-child is what waits for the closing tag. A browser can't count back from the last child
// until it has them all, and then the film's group is the one before the closing elements.
fn waiting_style() -> Text {
  """
    <style>@supports selector(:has(set))\{
    @keyframes shatter-wait\{from,to\{--shatter-shown:0}}
    .shatter-film:has(>set)\{opacity:var(--shatter-shown,1);animation:shatter-wait .5s paused}
    :root>.shatter-film:nth-last-child({closing_count + 1})\{animation-play-state:running}
    }</style>
    """
}

// The SVG's first tag, the wall and the shelf.
fn opening(stage: Stage, film: Film, line_width: Int) -> Text {
  view = stage.view
  (width, height) = exact_size(view, film.frame)
  size = film.frame.map(frame => " width=\"{frame.width}\" height=\"{frame.height}\"") else ""
  corner = Point { x: view.left, y: view.top }
  wall = backdrop("wall", corner, width, height, film.colors.wall)
  depth = height - F64(stage.pile.y - view.top)
  shelf = backdrop("shelf", Point { ..corner, y: stage.pile.y }, width, depth, film.colors.shelf)
  """
    <svg xmlns="http://www.w3.org/2000/svg"{size} viewBox="{view.left} {view.top} {width} {height}" stroke-width="{line_width}" stroke-linejoin="round">
    {if film.colors.wall == "none" { shelf } else { wall + "\n" + shelf }}
    """
}

fn backdrop(id: Str, corner: Point, width: F64, height: F64, color: Str) -> Text {
  if [F64(corner.x), F64(corner.y), width, height].any(length => length.abs() > longest_rect) {
    return """
      <path id="{id}" d="M{corner.x} {corner.y}l{width} 0 0 {height} {-width} 0z" fill="{color}"/>
      """
  }

  """
    <rect id="{id}" x="{corner.x}" y="{corner.y}" width="{width}" height="{height}" fill="{color}"/>
    """
}

// A view is in whole units, so one side may need a fraction more to have just the frame's shape.
fn exact_size(view: Bounds, frame: Frame?) -> (F64, F64) {
  (width, height) = (F64(view.width()), F64(view.height()))
  shape = frame else return (width, height)
  (across, down) = (F64(shape.width), F64(shape.height))
  (max(width, height * across / down), max(height, width * down / across))
}

// The line thins with the shards, so that small ones still show their paint.
fn edge_width(scene: Scene) -> Int {
  min(min(max_edge_width, scene.grout), geometry.whole(scene.shard_size / 25.0))
}

type Painter { grout_color: Color, still_at: F64? }

fn Painter.ground(self, border: [List<Point>], fade: Span) -> Text {
  @fading_path("id=\"bed\" fill=\"{@grout_color}\" fill-rule=\"evenodd\"", border, fade)
}

fn Painter.title(self, lettering: Coat, fade: Span) -> Text {
  @fading_path("id=\"title\" fill=\"{lettering.color}\"", lettering.loops, fade)
}

fn Painter.fading_path(self, attributes: Str, loops: [List<Point>], fade: Span) -> Text {
  if @still_at is some(time) {
    opacity = fade.progress(time)
    if opacity == 0.0 { return "" }
    return "<path {attributes} opacity=\"{opacity.round_to(4)}\" d=\"{loops_data(loops)}\"/>\n"
  }

  """
    <path {attributes} d="{loops_data(loops)}">
    <set attributeName="opacity" to="0" dur="{fade.begin}ms"/>
    <animate attributeName="opacity" from="0" to="1" begin="{fade.begin}ms" dur="{fade.duration}ms"/>
    </path>

    """
}

// The zoom's place and scale ease together, so each point of a plate goes straight to its own.
fn Painter.plate_group(self, take plates: Text, close_up: CloseUp?) -> Text {
  shot = close_up else return plates
  if @still_at is some(time) {
    zoom = motion.zoom_at(shot, time) else return plates
    return zoomed(plates, zoom, "")
  }

  Zoom { pivot, scale, at } = shot.zoom
  pace = """
    keyTimes="0;1" begin="{shot.shrinking.begin}ms" dur="{shot.shrinking.duration}ms" calcMode="spline" keySplines="{zoom_easing}" fill="freeze"
    """
  animations = """
    <animateTransform attributeName="transform" type="translate" values="{at.x} {at.y};{pivot.x} {pivot.y}" {pace}/>
    <animateTransform attributeName="transform" type="scale" additive="sum" values="{scale};1" {pace}/>

    """
  zoomed(plates, shot.zoom, animations)
}

// With just one group, the translation would grow with the scale, and Chromium caps that too.
fn zoomed(plates: Str, zoom: Zoom, animations: Str) -> Text {
  """
    <g id="close-up" transform="translate({zoom.at.x} {zoom.at.y}) scale({zoom.scale})">
    {animations}<g transform="translate({-zoom.pivot.x} {-zoom.pivot.y})">
    {plates}</g></g>

    """
}

// A plate is drawn in one piece until it bursts, since shards side by side would show their seams.
fn Painter.whole_plate(
  self,
  plate: Plate,
  breakage: Breakage,
  center: Point,
  times: Break,
  crack_width: Int,
) -> Text {
  placing = "transform=\"translate({center.x} {center.y})\""
  (start, dashes): (Text, Str) = match @still_at {
    some(time) if time >= F64(times.burst) => return ""
    some(_) => ("<g class=\"plate\" {placing}>", "")
    none => (shown_until(times.burst, placing), crack_dashes)
  }

  rim = breakage.fracture.rim
  cracking = Cracking(breakage, times)
  lines = breakage.cracks.map(crack => @growing_crack(crack.path, cracking.growth(crack)))
  rings = breakage.blows.map(blow => @shock_ring(blow.point, plate.radius, cracking.flash(blow)))
  """
    {start}
    {@ceramic(rim, plate.decoration.cut(rim))}
    <g fill="none" stroke="{@grout_color}" stroke-width="{crack_width}"{dashes}>
    {lines.join("")}</g>
    {rings.join("")}</g>

    """
}

// The start of an animated plate's group.
fn shown_until(burst: Int, placing: Str) -> Text {
  """
    <g class="plate" display="none" {placing}>
    <set attributeName="display" to="inline" dur="{burst}ms"/>
    """
}

fn Painter.growing_crack(self, path: [Point], growth: Span) -> Text {
  if @still_at is some(time) { return grown_crack(path, growth.progress(time)) }

  """
    <path pathLength="1" d="{line_data(path)}"><animate attributeName="stroke-dashoffset" from="1" to="0" begin="{growth.begin}ms" dur="{growth.duration}ms" fill="freeze"/></path>

    """
}

// The dash is measured in units, since many programs that turn SVG into pixels ignore pathLength.
fn grown_crack(path: [Point], share: F64) -> Text {
  if share == 0.0 { return "" }
  if share == 1.0 { return "<path d=\"{line_data(path)}\"/>\n" }

  length = cracks.path_length(path)
  """
    <path stroke-dasharray="{(length * share).round_to(2)} {(2.0 * length).ceil()}" d="{line_data(path)}"/>

    """
}

fn Painter.shock_ring(self, center: Point, plate_radius: F64, flash: Span) -> Text {
  widest = geometry.whole(plate_radius * 0.4)
  if @still_at is some(time) {
    share = flash.progress(time)
    if share == 0.0 or share == 1.0 { return "" }
    return """
      <circle cx="{center.x}" cy="{center.y}" r="{(F64(widest) * share).round_to(2)}" fill="#fff" opacity="{(1.0 - share).round_to(4)}"/>

      """
  }

  """
    <circle cx="{center.x}" cy="{center.y}" r="0" fill="#fff">
    <animate attributeName="r" from="0" to="{widest}" begin="{flash.begin}ms" dur="{flash.duration}ms"/>
    <animate attributeName="opacity" from="1" to="0" begin="{flash.begin}ms" dur="{flash.duration}ms"/>
    </circle>

    """
}

// The shard is drawn once, and then only ever moved and turned.
fn Painter.flying_shard(self, shard: Shard, flight: Flight) -> Text {
  if @still_at is some(time) {
    Passing { at, degrees } = motion.pose_at(flight, time) else return ""
    return """
      <g class="shard" transform="translate({at.x.round_to(2)} {at.y.round_to(2)}) rotate({degrees.round_to(4)})">
      {@ceramic(shard.edge, shard.decoration)}
      </g>

      """
  }

  start = flight.burst.time
  duration = flight.landing.time - start
  times = motion.key_times(flight).map(share => "{share}").join(";")
  poses = motion.keys(flight).map(key => Passing(key.pose))
  places = poses.map(pose => "{pose.at.x} {pose.at.y}")
  angles = poses.map(pose => "{pose.degrees}")
  """
    <g class="shard" transform="translate({places[3]}) rotate({angles[3]})">
    <set attributeName="display" to="none" dur="{start}ms"/>
    <animateTransform attributeName="transform" type="translate" values="{places.join(";")}" keyTimes="{times}" begin="{start}ms" dur="{duration}ms" calcMode="spline" keySplines="{easing}"/>
    <animateTransform attributeName="transform" type="rotate" additive="sum" values="{angles.join(";")}" keyTimes="{times}" begin="{start}ms" dur="{duration}ms" calcMode="spline" keySplines="{easing}"/>
    {@ceramic(shard.edge, shard.decoration)}
    </g>

    """
}

// A decorated piece of a plate, with a dark line around it.
fn Painter.ceramic(self, edge: [Point], decoration: Decoration) -> Text {
  outline = loops_data([copy edge])
  var coats = ""
  for coat in decoration.coats {
    coats.add("<path fill=\"{coat.color}\" d=\"{loops_data(coat.loops)}\"/>")
  }

  """
    <path fill="{decoration.glaze}" d="{outline}"/>{coats}<path fill="none" stroke="{@grout_color}" d="{outline}"/>
    """
}

fn loops_data(loops: [List<Point>]) -> Text {
  loops.map(corners => line_data(corners) + "z").join("")
}

// Steps from point to point are about half as long to write as the points.
fn line_data(points: [Point]) -> Text {
  var text = "M{points[0].x} {points[0].y}l"
  for at in 1..points.size {
    step = points[at].minus(points[at - 1])
    text.add(if at == 1 { "{step.x} {step.y}" } else { " {step.x} {step.y}" })
  }

  text
}
