// The space that something fills, and whether two things keep clear of each other.
import vectors { vec3 }
import ./timber { Piece, Point, depth, rounding }

// A box, or a cylinder around its third axis. Nothing ever goes through a ring's hole.
pub data Solid { center: Point, axes: [Point; 3], half_size: Point, is_round: Bool = false }

pub const world_axes: [Point; 3] = [vec3(1.0, 0.0, 0.0), vec3(0.0, 1.0, 0.0), vec3(0.0, 0.0, 1.0)]

pub fn Solid.of(piece: Piece) -> Solid {
  half_size = vec3(piece.kind.length, piece.kind.width(), depth) / 2.0
  Solid { center: piece.center, axes: piece.axes(), half_size, is_round: piece.kind.is_ring }
}

// How far it extends from its center along a direction.
pub fn Solid.reach(self, direction: Point) -> F64 {
  along = @axes[0].dot(direction) * @half_size.x
  across = @axes[1].dot(direction) * @half_size.y
  through = @axes[2].dot(direction) * @half_size.z
  in_face = if @is_round {
    (along * along + across * across).sqrt()
  } else {
    along.abs() + across.abs()
  }

  in_face + through.abs()
}

// How far it extends from its center along x, y and z.
pub fn Solid.extent(self) -> Point {
  vec3(@reach(world_axes[0]), @reach(world_axes[1]), @reach(world_axes[2]))
}

// The height of its lowest point.
pub fn Solid.bottom(self) -> F64 { @center.y - @reach(world_axes[1]) }

// How far beyond this one `other` begins, along a direction. It's negative if it begins sooner.
pub fn Solid.gap_to(self, other: Solid, direction: Point) -> F64 {
  (other.center - @center).dot(direction) - @reach(direction) - other.reach(direction)
}

// Whether `other` lies wholly farther along the direction. The two may touch.
pub fn Solid.is_before(self, other: Solid, direction: Point) -> Bool {
  @gap_to(other, direction) >= -rounding
}

// Where a solid is at the start and the end of a short, straight movement.
pub data Sweep { from: Solid, to: Solid }

pub fn Sweep.still(solid: Solid) -> Sweep { Sweep { from: solid, to: solid } }

// Finds a plane that stays between the two all through their movement, and returns the direction
// across it toward `other`. It returns none if they collide, and may if they only come close.
pub fn Sweep.parting(self, other: Sweep) -> Point? {
  at_start = likely_partings(@from, other.from)
  at_end = likely_partings(@to, other.to)
  for index, direction in at_start {
    for sign in [1.0, -1.0] {
      if @from.is_before(other.from, direction * sign)
          and @to.is_before(other.to, at_end[index] * sign) {
        return direction * sign
      }
    }
  }

  none
}

fn likely_partings(a: Solid, b: Solid) -> [Point; 7] {
  // Something can be beside a ring in any direction. The one to try is toward its center.
  through = if a.is_round { a.axes[2] } else { b.axes[2] }
  offset = b.center - a.center
  radial = if a.is_round or b.is_round {
    (offset - through * offset.dot(through)).normalize()
  } else {
    none
  }

  [a.axes[2], b.axes[2], a.axes[0], a.axes[1], b.axes[0], b.axes[1], radial else a.axes[0]]
}
