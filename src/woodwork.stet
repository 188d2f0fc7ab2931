// Paints pieces as basswood.
import markup
import vectors { vec3 }
import ./outline { outline }
import ./solid { world_axes }
import ./timber { Kind, Piece, Point, depth }
import ./view { camera, number }

// A beam's front is drawn once for each kind, and turned into place.
pub fn definitions() -> Html {
  fronts = Kind.all.filter(kind => not kind.is_ring).map(beam_front)
  """
    <linearGradient id="outer-wall"><stop stop-color="#dfbd86"/><stop offset="1" stop-color="#a07944"/></linearGradient>
    <linearGradient id="inner-wall"><stop stop-color="#96703f"/><stop offset="1" stop-color="#d6b27a"/></linearGradient>
    {fronts}
    """
}

// The grain is the same after a half turn, so a beam may come home end for end without a jump.
fn beam_front(kind: Kind) -> Html {
  half = kind.length / 2.0
  grain = "M{-half} -.27Q{number(-half / 3.0)} -.08 {number(half * 0.6)} -.3M{-half} .04L{number(-half * 0.2)} 0"
  """
    <g id="front-{Int(kind)}" stroke-width=".06"><rect x="{-half}" y="-.5" width="{kind.length}" height="1" fill="#f8e7c0"/><g fill="none" stroke="#dfc492" stroke-width=".045"><path d="{grain}"/><path d="{grain}" transform="rotate(180)"/></g></g>

    """
}

// Walls are darker than fronts, so that the letters stand out.
fn wall_color(facing: Point) -> Text {
  light = 0.5 + 0.5 * facing.dot(vec3(-0.6, 0.8, 0.0))
  color = vec3(146.0, 106.0, 58.0).mix(vec3(219.0, 185.0, 130.0), light)
  "#{[color.x, color.y, color.z].map(level => level.to_int_clamped(0, 255).hex(2)).join("")}"
}

pub fn draw(piece: Piece) -> Html {
  shape = outline(piece, camera)
  faces: Html = if piece.kind.is_ring {
    """
      <path fill="url(#inner-wall)" d="{shape.walls[0].path}"/><path fill="url(#outer-wall)" d="{shape.walls[1].path}"/><path fill="#f8e7c0" d="{shape.front}"/>
      """
  } else {
    walls: List<Html> =
      shape.walls.map(wall => "<path fill='{wall_color(wall.facing)}' d='{wall.path}'/>")
    plane = camera.plane(world_axes[2] * (depth / 2.0), world_axes[0], world_axes[1])
    """
      {walls}<g transform="{plane}"><use href="#front-{Int(piece.kind)}" transform="rotate({number(piece.spin)})"/></g>
      """
  }

  """
    <g stroke="#a9854f" stroke-width=".4" stroke-linejoin="round" transform="translate({camera.at(piece.center)})">{faces}</g>

    """
}
