// The space that something fills, and whether two things keep clear of each other.
import vectors { vec3 }
import ./timber { Piece, Point, depth, rounding }

// A box, or a cylinder around its third axis. Nothing ever goes through a ring's hole.
pub data Solid { center: Point, axes: [Point; 3], half_size: Point, is_round: Bool = false }

pub const world_axes: [Point; 3] = [vec3(1.0, 0.0, 0.0), vec3(0.0, 1.0, 0.0), vec3(0.0, 0.0, 1.0)]

pub fn Solid.of(piece: Piece) -> Solid {
  half_size = vec3(piece.kind.length, piece.kind.width(), depth) / 2.0
  Solid { center: piece.center, axes: piece.axes(), half_size, is_round: piece.kind.is_ring }
}

// How far it extends from its center along a direction.
pub fn Solid.reach(self, direction: Point) -> F64 {
  along = @axes[0].dot(direction) * @half_size.x
  across = @axes[1].dot(direction) * @half_size.y
  through = @axes[2].dot(direction) * @half_size.z
  in_face = if @is_round {
    (along * along + across * across).sqrt()
  } else {
    along.abs() + across.abs()
  }

  in_face + through.abs()
}

// How far it extends from its center along x, y and z.
pub fn Solid.extent(self) -> Point {
  vec3(@reach(world_axes[0]), @reach(world_axes[1]), @reach(world_axes[2]))
}

// The height of its lowest point.
pub fn Solid.bottom(self) -> F64 { @center.y - @reach(world_axes[1]) }

// How far beyond this one `other` begins, along a direction. It's negative if it begins sooner.
pub fn Solid.gap_to(self, other: Solid, direction: Point) -> F64 {
  (other.center - @center).dot(direction) - @reach(direction) - other.reach(direction)
}

// Whether `other` lies wholly farther along the direction. The two may touch.
pub fn Solid.is_before(self, other: Solid, direction: Point) -> Bool {
  @gap_to(other, direction) >= -rounding
}

// Where a solid is at the start and the end of a short, straight movement.
pub data Sweep { from: Solid, to: Solid }

pub fn Sweep.still(solid: Solid) -> Sweep { Sweep { from: solid, to: solid } }

// Finds a plane that's between the two at both ends of their movement, and returns the direction
// across it toward `other` at the start. It returns none if there's no such plane, and may if they
// only come close. The plane can turn with them, and then they may still meet on the way.
pub fn Sweep.parting(self, other: Sweep) -> Point? {
  at_start = likely_partings(@from, other.from)
  at_end = likely_partings(@to, other.to)
  for index, direction in at_start {
    for sign in [1.0, -1.0] {
      if @from.is_before(other.from, direction * sign)
          and @to.is_before(other.to, at_end[index] * sign) {
        return direction * sign
      }
    }
  }

  none
}

// A piece's poses at two moments, which the picture blends between.
pub data Step { from: Piece, to: Piece }

fn Step.halves(self) -> (Step, Step) {
  middle = Piece {
    kind: @from.kind,
    center: @from.center.mix(@to.center, 0.5),
    spin: (@from.spin + @to.spin) / 2.0,
    tilt: (@from.tilt + @to.tilt) / 2.0,
  }

  (Step { from: @from, to: middle }, Step { from: middle, to: @to })
}

// Blending cuts the corner of a turn, so beams that touch may overlap by this much between ticks.
// It's a fifth of a pixel.
const graze = 0.02

// Whether the two are clear at every moment, because a plane that doesn't turn stays between them.
// It takes several to get round a corner, so each half of the step may have its own, and so on. If
// the halvings run out, they're too close to tell, and count as meeting.
pub fn Step.clears(self, other: Step, halvings: Int = 6) -> Bool {
  (from, other_from) = (Solid.of(@from), Solid.of(other.from))
  (to, other_to) = (Solid.of(@to), Solid.of(other.to))
  least_gap = if from.is_round or other_from.is_round { -rounding } else { -graze }
  var directions = likely_partings(from, other_from).flat_map(way => [way, -way])
  if shortest_way(from, other_from) is some(way) { directions.push(way) }
  for way in directions {
    if min(from.gap_to(other_from, way), to.gap_to(other_to, way)) >= least_gap { return true }
  }

  if halvings == 0 { return false }
  (own, others) = (@halves(), other.halves())
  own.0.clears(others.0, halvings - 1) and own.1.clears(others.1, halvings - 1)
}

fn likely_partings(a: Solid, b: Solid) -> [Point; 7] {
  // Something can be beside a ring in any direction. The one to try is toward its center.
  through = if a.is_round { a.axes[2] } else { b.axes[2] }
  offset = b.center - a.center
  radial = if a.is_round or b.is_round {
    (offset - through * offset.dot(through)).normalize()
  } else {
    none
  }

  [a.axes[2], b.axes[2], a.axes[0], a.axes[1], b.axes[0], b.axes[1], radial else a.axes[0]]
}

// Roughly the direction of the shortest line from one to the other, which suits a ring's rim and a
// corner. It's found by going back and forth between their nearest points.
fn shortest_way(a: Solid, b: Solid) -> Point? {
  var on_a = a.center
  for _ in 0..8 { on_a = a.nearest_to(b.nearest_to(on_a)) }
  (b.nearest_to(on_a) - on_a).normalize()
}

fn Solid.nearest_to(self, point: Point) -> Point {
  offset = point - @center
  var local = vec3(offset.dot(@axes[0]), offset.dot(@axes[1]), offset.dot(@axes[2]))
  if @is_round {
    beyond_rim = max(local.x.hypot(local.y) / @half_size.x, 1.0)
    local = vec3(local.x / beyond_rim, local.y / beyond_rim, local.z)
  }

  local = local.max(-@half_size).min(@half_size)
  @center + @axes[0] * local.x + @axes[1] * local.y + @axes[2] * local.z
}
