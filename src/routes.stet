// The ways that pieces travel. A route has a pose for each tick.
import math { pi }
import vectors { vec3 }
import ./solid { Solid }
import ./timber { Piece, Point }
import ./timing { ease }

// The poses of the pieces that travel together, at each tick.
pub type Route = List<List<Piece>>

// Whether the route goes somewhere, and leaves each piece at its goal.
pub spec fn ends_at(route: Route, goals: [Piece]) -> Bool {
  route.size >= 2
    and route[route.size - 1].size == goals.size
    and every member, goal in goals { route[route.size - 1][member].is_at(goal) }
}

// Sets the pieces down exactly on their goals, which the arithmetic of a route only comes close to.
fn landed(take route: Route, goals: [Piece]) -> Route {
  require route.size >= 2
  claim ends_at(result, goals)

  last = route.size - 1
  route[last] = List.filled_by(goals.size, member => land(route[last][member], goals[member]))
  route
}

fn land(pose: Piece, goal: Piece) -> Piece {
  claim result.is_at(goal)

  // The claim holds without this, but the piece would jump.
  if not pose.coincides(goal) { panic("a route misses its goal") }
  if goal.kind.is_ring { return Piece { ..goal, spin: pose.spin } }
  goal.end_for_end(
    ((pose.spin - goal.spin) / 180.0).round().to_int() else panic("a spin is finite")
  )
}

// A piece passes others by leaving the plane of the letters for a lane in front of it. One that's
// in the way and can't go on yet waits beyond the lanes. Each of these is a z.
pub const lanes = [2.0, 4.0]
const waiting_lane = 6.0

// Pieces cross the courtyard this far above the table, to clear people's heads.
const headroom = 5.5

// A change of lane takes `lane_ticks`. After `clear_ticks`, it's far enough for the next leg to
// begin.
const lane_ticks = 8
const clear_ticks = 6

fn whole_ticks(ticks: F64) -> Int { ticks.ceil().to_int() else panic("a distance is finite") }

fn forward(distance: F64) -> Point { vec3(0.0, 0.0, distance) }

pub fn step_aside(pieces: [Piece]) -> Route {
  duration = 2 * lane_ticks
  List.filled_by(duration + 1, tick => {
    pieces.map(piece => piece.moved(forward(waiting_lane * ease(tick, 0, duration))))
  })
}

// Carries pieces to their goals as one rigid body, in a lane or in the plane of the letters.
pub fn shift(pieces: [Piece], goals: [Piece], turn: F64, lane: F64?) -> Route {
  claim ends_at(result, goals)

  pivot = middle(pieces)
  to_goal = goals[0].center - pieces[0].turned(pivot, turn).center
  offset = Point { ..to_goal, z: 0.0 }
  radius = pieces.map(piece => (piece.center - pivot).length() + piece.kind.length / 4.0).max()
    else panic("nothing to shift")
  travel =
    whole_ticks(12.0 + offset.length() * 0.5 + radius * turn.abs().to_radians() + turn.abs() / 12.0)

  // The path arches just enough that no corner digs into the table.
  var arch = 0.0
  for tick in 1..travel {
    progress = ease(tick, 0, travel)
    for piece in pieces {
      dip = -Solid.of(piece.turned(pivot, turn * progress).moved(offset * progress)).bottom()
      arch = max(arch, dip / (pi * progress).sin())
    }
  }

  lead = if lane is none { 0 } else { clear_ticks }
  duration = travel + 2 * lead
  lane_z = lane else pivot.z
  route = List.filled_by(duration + 1, tick => {
    progress = ease(tick, lead, travel)
    z = (lane_z - pivot.z) * ease(tick, 0, lane_ticks)
      - lane_z * ease(tick, duration - lane_ticks, lane_ticks)
    carried = offset * progress + vec3(0.0, arch * (pi * progress).sin(), z)
    pieces.map(piece => piece.turned(pivot, turn * progress).moved(carried))
  })

  landed(route, goals)
}

// The middle of the box around the pieces.
fn middle(pieces: [Piece]) -> Point {
  var low = pieces[0].center, high = pieces[0].center
  for piece in pieces {
    solid = Solid.of(piece)
    low = low.min(solid.center - solid.extent())
    high = high.max(solid.center + solid.extent())
  }

  (low + high) / 2.0
}

pub fn retire(piece: Piece, seat: Piece) -> Route {
  claim ends_at(result, [seat])

  landed(flight(piece, lined_up(seat, piece)), [seat])
}

pub fn fetch(seated: Piece, goal: Piece) -> Route {
  claim ends_at(result, [goal])

  landed(flight(lined_up(goal, seated), seated).reversed(), [goal])
}

// The same goal, with the spin that the piece reaches by its least turn.
fn lined_up(goal: Piece, piece: Piece) -> Piece {
  Piece { ..goal, spin: piece.spin + piece.turn_to(goal) }
}

// Draws a piece out of its building, carries it over the courtyard and sets it down on its seat.
fn flight(piece: Piece, seat: Piece) -> Route {
  drawn_out = piece.center + forward(4.0)

  // Each leg begins before the last has ended, so that the piece never stops on the way.
  (set_off, leg) = (10, 12)
  crossing = whole_ticks(16.0 + (seat.center - piece.center).length() * 0.4)
  set_down = set_off + crossing - 3
  (first_bottom, last_bottom) = (Solid.of(piece).bottom(), Solid.of(seat).bottom())
  lifted = max(first_bottom, headroom)

  List.filled_by(set_down + leg + 1, tick => {
    progress = ease(tick, set_off, crossing)
    posed = Piece {
      kind: piece.kind,
      center: piece.center.mix(drawn_out, ease(tick, 0, leg))
        + (seat.center - drawn_out) * progress,
      spin: piece.spin + (seat.spin - piece.spin) * progress,
      tilt: seat.tilt * progress,
    }

    // It's steered by its lowest point, which is what has to clear things while it turns.
    bottom = first_bottom
      + (lifted - first_bottom) * ease(tick, clear_ticks, leg)
      + (headroom - lifted) * progress
      + (last_bottom - headroom) * ease(tick, set_down, leg)
    [posed.moved(vec3(0.0, bottom - Solid.of(posed).bottom(), 0.0))]
  })
}
