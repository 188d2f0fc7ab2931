// The parts of the model that never move. They're all behind or below the timber.
import markup
import vectors { vec3 }
import ./building { ground_floor_height, plot_width, plot_x }
import ./courtyard { Courtyard, seat_height, water_level }
import ./ids
import ./solid { world_axes }
import ./timber { Piece, Point, depth }
import ./view { camera, lamp, number }

// A pane of clear acrylic, cut like a house with a tiled roof, holds up each syllable's letters.
const pane_z = -depth / 2.0 - 0.1
const ridge_height = 27.5

fn pane(x: F64) -> Html {
  var tiles = ""
  for tile in -7..=7 {
    tiles.add("M{tile} 27Q{number(F64(tile) * 1.1)} 25 {number(F64(tile) * 1.4)} 24")
  }

  """
    <g transform="{camera.plane(vec3(x, 0.0, pane_z), world_axes[0], world_axes[1])}" fill="#e4f3ff" stroke="#e4f3ff" stroke-width=".1" stroke-linejoin="round">
    <path d="M-10.6 0V23.6H10.6V0Z" fill-opacity=".07" stroke-opacity=".5"/>
    <path d="M-11.8 24.7Q-11 23.6-8 23.6H8Q11 23.6 11.8 24.7Q9 24.7 8 {ridge_height}Q0 26.5-8 {ridge_height}Q-9 24.7-11.8 24.7Z" fill-opacity=".2" stroke-opacity=".65"/>
    <path d="{tiles}M-10.6 {ground_floor_height + 0.75}H10.6" fill="none" stroke-opacity=".25"/>
    </g>

    """
}

// A beam on two of these is a bench.
fn foot(x: F64, z: F64) -> Html {
  (center, height) = (vec3(x, 0.0, z), seat_height - 1.0)
  (right, up, near) = (world_axes[0] * 0.3, world_axes[1] * height, world_axes[2] * 0.65)
  walls = [center - right + near, center + right + near, center + right - near]
  top = (walls[..] + [center - right - near]).map(corner => corner + up)
  """
    <path d="{camera.polygon(walls[..] + top[..3].reversed())}" fill="#8d9aa5"/><path d="{camera.polygon(top)}" fill="#c3ccd2"/>
    """
}

// A disc of blue resin, which a ring fits around.
fn water(seat: Piece) -> Html {
  radius = seat.kind.length / 2.0 - 1.0
  bed = camera.spot(Point { ..seat.center, y: 0.0 })
  rx = camera.right.length() * radius
  (ry, rise) = (rx * camera.toward.y, -camera.down.y * water_level)
  surface = camera.plane(
    Point { ..seat.center, y: water_level },
    world_axes[0] * radius,
    world_axes[2] * radius,
  )
  """
    <path d="M{number(bed.x - rx)} {number(bed.y - rise)}v{number(rise)}a{number(rx)} {number(ry)} 0 0 0 {number(2.0 * rx)} 0v{number(-rise)}Z" fill="#4aa3b8"/>
    <g transform="{surface}"><circle r="1" fill="#7fd0d8"/><g fill="none" stroke="#e0fbfb" stroke-width=".04" opacity=".7"><circle cx=".2" cy="-.1" r=".22"/><circle cx=".2" cy="-.1" r=".48"/></g><circle cx="-.5" cy="-.2" r=".19" fill="#5fa877"/></g>

    """
}

fn under_seat(seat: Piece) -> Html {
  if seat.kind.is_ring { return water(seat) }
  spread = seat.kind.length * 0.32
  "{foot(seat.center.x - spread, seat.center.z)}{foot(seat.center.x + spread, seat.center.z)}\n"
}

// A model tree is a wire with tufts on it. Each tuft has its offset from the root, and its radius.
const tufts: List<(Point, F64)> = [
  (vec3(0.3, 8.6, -0.8), 19.0),
  (vec3(1.7, 6.6, 0.0), 16.0),
  (vec3(-1.6, 7.0, 0.0), 17.0),
  (vec3(0.0, 6.3, 1.0), 15.0),
  (vec3(-0.4, 8.8, 0.8), 13.0),
]

fn tree(root: Point) -> Html {
  branches = tufts.map(
    ((
      offset,
      _,
    )) => "M{camera.at(root)} {camera.at(root + vec3(0.0, 3.6, 0.0))} {camera.at(root + offset)}"
  )
  crown: List<Html> = tufts.map(((offset, radius)) => {
    "<circle transform='translate({camera.at(root + offset)})' r='{radius}' fill='url(#{ids.prefix}tuft)'/>"
  })

  "<path d='{branches.join("")}' fill='none' stroke='#d9c8a6' stroke-width='2.4' stroke-linecap='round'/>{crown}\n"
}

fn tree_shadow(root: Point) -> Html {
  crown: List<Html> = tufts.map(((offset, radius)) => {
    "<ellipse transform='translate({lamp.at(root + offset)})' rx='{radius}' ry='{radius / 2.0}'/>"
  })

  "<path d='M{lamp.at(root)} {lamp.at(root + tufts[0].0)}' stroke='currentColor' stroke-width='2.4'/>{crown}"
}

// There's a tree at each end of the row.
fn tree_roots(plot_count: Int) -> List<Point> {
  end = F64(plot_count) * plot_width / 2.0
  [vec3(-end - 5.5, 0.0, -2.0), vec3(end + 4.0, 0.0, -4.0)]
}

pub fn definitions() -> Html {
  """
    <radialGradient id="{ids.prefix}tuft" cx=".35" cy=".3" r=".8"><stop stop-color="#c9d9b4"/><stop offset="1" stop-color="#7f9d83"/></radialGradient>

    """
}

pub fn draw(yard: Courtyard, plot_count: Int) -> Html {
  panes = List.filled_by(plot_count, plot => pane(plot_x(plot, plot_count)))
  "{tree_roots(plot_count).map(tree)}{panes}{yard.seats.filter_map(seat => seat).map(under_seat)}"
}

pub fn shadows(plot_count: Int) -> List<Html> { tree_roots(plot_count).map(tree_shadow) }

// The ends of the roofs, which the picture should take in.
pub fn landmarks(plot_count: Int) -> List<Point> {
  end = F64(plot_count) * plot_width / 2.0
  [vec3(-end, ridge_height, pane_z), vec3(end, ridge_height, pane_z)]
}
