// The kit of wooden pieces. Lengths are in beam widths. x runs to the right, y up from the table,
// and z toward the viewer. Angles are in degrees.
import vectors { Vec3, vec3 }

pub type Point = Vec3<F64>

// Every piece is this deep, from its front face to its back.
pub const depth = 1.5

// The kit is small so that almost any piece of one word fits somewhere in the next.
// A ring's length is its outer diameter.
pub table Kind | length: F64 | is_ring: Bool {
  beam_2       | 2.0         | false
  beam_3       | 3.0         | false
  beam_5       | 5.0         | false
  beam_11      | 11.0        | false
  small_ring   | 4.5         | true
  large_ring   | 7.5         | true
}

pub fn Kind.width(self) -> F64 {
  if @is_ring { @length } else { 1.0 }
}

pub data Piece {
  kind: Kind,
  center: Point,
  spin: F64 = 0.0,  // counterclockwise, seen from the front. At 0 a beam is level.
  tilt: F64 = 0.0,  // backward. At 90 a ring lies flat.
}

// Returns the directions of the piece's length, its width and its depth.
pub fn Piece.axes(self) -> [Point; 3] {
  (spin, tilt) = (@spin.to_radians(), @tilt.to_radians())
  right = vec3(1.0, 0.0, 0.0)
  up = vec3(0.0, tilt.cos(), -tilt.sin())
  [
    right * spin.cos() + up * spin.sin(),
    up * spin.cos() - right * spin.sin(),
    vec3(0.0, tilt.sin(), tilt.cos()),
  ]
}

pub fn Piece.moved(self, offset: Point) -> Piece { Piece { ..self, center: @center + offset } }

// Turns the piece in the plane of the letters.
pub fn Piece.turned(self, pivot: Point, angle: F64) -> Piece {
  arm = @center - pivot
  (cos, sin) = (angle.to_radians().cos(), angle.to_radians().sin())
  center = pivot + vec3(arm.x * cos - arm.y * sin, arm.x * sin + arm.y * cos, arm.z)
  Piece { ..self, center, spin: @spin + angle }
}

// Returns the least turn that lines the piece up with `other`. A beam's two ends are alike, and a
// ring looks the same at any angle.
pub fn Piece.turn_to(self, other: Piece) -> F64 {
  if @kind.is_ring { 0.0 } else { (other.spin - @spin + 90.0).floor_mod(180.0) - 90.0 }
}

// Whether the two fill the same space.
pub fn Piece.coincides(self, other: Piece) -> Bool {
  @kind == other.kind
    and (@center - other.center).length() < rounding
    and @turn_to(other).abs() < rounding
    and (@tilt - other.tilt).abs() < rounding
}

// The piece in its place exactly, but a whole number of half turns round.
pub fn Piece.end_for_end(self, half_turns: Int) -> Piece {
  Piece { ..self, spin: @spin + 180.0 * F64(half_turns) }
}

// Whether the piece is in the place. A beam may be end for end, and a ring at any angle.
pub spec fn Piece.is_at(self, place: Piece) -> Bool {
  identical(self, place)
    or @coincides(place)
    or (place.kind.is_ring and identical(self, Piece { ..place, spin: @spin }))
    or any half_turns: Int { identical(self, place.end_for_end(half_turns)) }
}

// A difference this small comes from the arithmetic.
pub const rounding = 1e-6
