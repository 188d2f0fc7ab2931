// Paints pieces as basswood.
import markup
import vectors { vec3 }
import ./courtyard { water_level }
import ./ids
import ./keyframes { Keys, recolor, reshape, transformed }
import ./outline { outline }
import ./solid { Solid, world_axes }
import ./timber { Kind, Piece, Point, depth }
import ./view { camera, lamp, number }

// A beam's front is drawn once for each kind, and turned into place.
pub fn definitions() -> Html {
  fronts = Kind.all.filter(kind => not kind.is_ring).map(beam_front)
  """
    <linearGradient id="{ids.prefix}outer-wall"><stop stop-color="#dfbd86"/><stop offset="1" stop-color="#a07944"/></linearGradient>
    <linearGradient id="{ids.prefix}inner-wall"><stop stop-color="#96703f"/><stop offset="1" stop-color="#d6b27a"/></linearGradient>
    {fronts}
    """
}

// The grain is the same after a half turn, so a beam may come home end for end without a jump.
fn beam_front(kind: Kind) -> Html {
  half = kind.length / 2.0
  grain = "M{-half} -.27Q{number(-half / 3.0)} -.08 {number(half * 0.6)} -.3M{-half} .04L{number(-half * 0.2)} 0"
  """
    <g id="{ids.prefix}front-{Int(kind)}" stroke-width=".06"><rect x="{-half}" y="-.5" width="{kind.length}" height="1" fill="#f8e7c0"/><g fill="none" stroke="#dfc492" stroke-width=".045"><path d="{grain}"/><path d="{grain}" transform="rotate(180)"/></g></g>

    """
}

// Walls are darker than fronts, so that the letters stand out.
fn wall_color(facing: Point) -> Text {
  light = 0.5 + 0.5 * facing.dot(vec3(-0.6, 0.8, 0.0))
  color = vec3(146.0, 106.0, 58.0).mix(vec3(219.0, 185.0, 130.0), light)
  "#{[color.x, color.y, color.z].map(level => level.to_int_clamped(0, 255).hex(2)).join("")}"
}

// A piece's outline only depends on how it's turned, so most moves don't change it.
fn attitudes(track: Keys<Piece>) -> Keys<Piece> {
  track.map(piece => Piece { ..piece, center: vec3(0.0, 0.0, 0.0) })
}

// A marked beam has a red dot, which makes it easy to follow.
pub fn draw(track: Keys<Piece>, is_marked: Bool) -> Html {
  faces = if track.first().kind.is_ring { ring(track) } else { beam(attitudes(track), is_marked) }
  wood: Html = "<g stroke='#a9854f' stroke-width='.4' stroke-linejoin='round'>{faces}</g>"
  transformed(:translate, track.map(piece => camera.at(piece.center)), wood)
}

pub fn shadow(track: Keys<Piece>) -> Html {
  paths = attitudes(track).map(piece => outline(piece, lamp).silhouette())
  shape: Html = "<path d='{paths.first()}'>{reshape(paths)}</path>"
  transformed(:translate, track.map(piece => lamp.at(piece.center)), shape)
}

fn beam(turns: Keys<Piece>, is_marked: Bool) -> Html {
  shapes = turns.map(piece => outline(piece, camera))
  var walls = List<Html>()
  for side in 0..2 {
    paths = shapes.map(shape => shape.walls[side].path)
    colors = shapes.map(shape => wall_color(shape.walls[side].facing))
    walls.push(
      "<path d='{paths.first()}' fill='{colors.first()}'>{reshape(paths)}{recolor(colors)}</path>"
    )
  }

  // Beams only turn in the plane of the letters, so the front can turn as a flat drawing.
  plane = camera.plane(world_axes[2] * (depth / 2.0), world_axes[0], world_axes[1])
  mark: Html = if is_marked { "<circle r='.36' fill='#d23f26' stroke='none'/>" } else { "" }
  front: Html = "<use href='#{ids.prefix}front-{Int(turns.first().kind)}'/>{mark}"
  "{walls}<g transform='{plane}'>{transformed(:rotate, turns.map(piece => number(piece.spin)), front)}</g>"
}

// A ring is only ever flat and low when it's around its pond's water.
fn flooded(piece: Piece) -> F64 {
  if piece.tilt < 90.0 { 0.0 } else { max(water_level - Solid.of(piece).bottom(), 0.0) }
}

fn ring(track: Keys<Piece>) -> Html {
  shapes = track.map(piece => outline(piece, camera, flooded(piece)))
  (inner, outer) =
    (shapes.map(shape => shape.walls[0].path), shapes.map(shape => shape.walls[1].path))
  front = shapes.map(shape => shape.front)
  """
    <path fill="url(#{ids.prefix}inner-wall)" d="{inner.first()}">{reshape(inner)}</path>
    <path fill="url(#{ids.prefix}outer-wall)" d="{outer.first()}">{reshape(outer)}</path>
    <path fill="#f8e7c0" d="{front.first()}">{reshape(front)}</path>
    """
}
