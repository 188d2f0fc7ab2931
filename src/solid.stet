// The space that something fills, and the planes that lie between two things.
import vectors { vec3 }
import ./timber { Piece, Point, depth, rounding }

// A box, or a cylinder around its third axis. Nothing ever goes through a ring's hole.
pub data Solid { center: Point, axes: [Point; 3], half_size: Point, is_round: Bool = false }

pub const world_axes: [Point; 3] = [vec3(1.0, 0.0, 0.0), vec3(0.0, 1.0, 0.0), vec3(0.0, 0.0, 1.0)]

pub fn Solid.of(piece: Piece) -> Solid {
  half_size = vec3(piece.kind.length, piece.kind.width(), depth) / 2.0
  Solid { center: piece.center, axes: piece.axes(), half_size, is_round: piece.kind.is_ring }
}

// How far it extends from its center along a direction.
pub fn Solid.reach(self, direction: Point) -> F64 {
  along = @axes[0].dot(direction) * @half_size.x
  across = @axes[1].dot(direction) * @half_size.y
  through = @axes[2].dot(direction) * @half_size.z
  in_face = if @is_round {
    (along * along + across * across).sqrt()
  } else {
    along.abs() + across.abs()
  }

  in_face + through.abs()
}

// How far it extends from its center along x, y and z.
pub fn Solid.extent(self) -> Point {
  vec3(@reach(world_axes[0]), @reach(world_axes[1]), @reach(world_axes[2]))
}

// The height of its lowest point.
pub fn Solid.bottom(self) -> F64 { @center.y - @reach(world_axes[1]) }

// How far beyond this one `other` begins, along a direction. It's negative if it begins sooner.
pub fn Solid.gap_to(self, other: Solid, direction: Point) -> F64 {
  (other.center - @center).dot(direction) - @reach(direction) - other.reach(direction)
}

// Whether `other` lies wholly farther along the direction. The two may touch.
pub fn Solid.is_before(self, other: Solid, direction: Point) -> Bool {
  @gap_to(other, direction) >= -rounding
}

// Whether a plane is found between the two, which may touch.
pub fn Solid.is_apart_from(self, other: Solid) -> Bool {
  direction_between(Sweep.still(self), Sweep.still(other)) is not none
}

// One tick's movement: where something is at its two ends, which the picture blends between.
pub data Sweep<T> { from: T, to: T }

pub fn Sweep.still<T: Copy>(value: T) -> Sweep<T> { Sweep { from: value, to: value } }

pub fn Sweep.map<T, U>(self, f: fn(T) -> U) -> Sweep<U> { Sweep { from: f(@from), to: f(@to) } }

// Which way `b` lies from `a` at the start, across a plane that's between them at both ends. It's
// none if there's no such plane, and may be if they only come close. The plane can turn with them,
// so this doesn't say that they're clear on the way. `collision.collide` says that.
pub fn direction_between(a: Sweep<Solid>, b: Sweep<Solid>) -> Point? {
  at_start = likely_partings(a.from, b.from)
  at_end = likely_partings(a.to, b.to)
  for index, direction in at_start {
    for sign in [1.0, -1.0] {
      if a.from.is_before(b.from, direction * sign) and a.to.is_before(b.to, at_end[index] * sign) {
        return direction * sign
      }
    }
  }

  none
}

// The directions across the planes that are most likely to lie between the two.
pub fn likely_partings(a: Solid, b: Solid) -> [Point; 7] {
  // Something can be beside a ring in any direction. The one to try is toward its center.
  through = if a.is_round { a.axes[2] } else { b.axes[2] }
  offset = b.center - a.center
  radial = if a.is_round or b.is_round {
    (offset - through * offset.dot(through)).normalize()
  } else {
    none
  }

  [a.axes[2], b.axes[2], a.axes[0], a.axes[1], b.axes[0], b.axes[1], radial else a.axes[0]]
}

// Roughly the direction of the shortest line from one to the other, which suits a ring's rim and a
// corner. It's found by going back and forth between their nearest points.
pub fn shortest_way(a: Solid, b: Solid) -> Point? {
  var on_a = a.center
  for _ in 0..8 { on_a = a.nearest_to(b.nearest_to(on_a)) }
  (b.nearest_to(on_a) - on_a).normalize()
}

fn Solid.nearest_to(self, point: Point) -> Point {
  offset = point - @center
  var local = vec3(offset.dot(@axes[0]), offset.dot(@axes[1]), offset.dot(@axes[2]))
  if @is_round {
    beyond_rim = max(local.x.hypot(local.y) / @half_size.x, 1.0)
    local = vec3(local.x / beyond_rim, local.y / beyond_rim, local.z)
  }

  local = local.max(-@half_size).min(@half_size)
  @center + @axes[0] * local.x + @axes[1] * local.y + @axes[2] * local.z
}
