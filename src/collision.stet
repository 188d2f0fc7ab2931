// Whether two pieces collide, as they move or as they stand. They may touch.
import ./solid { Solid, Sweep, direction_between, likely_partings, shortest_way }
import ./timber { Piece, Point, rounding }

// A box along the table's axes, which rules out most collisions cheaply.
pub data Extent { low: Point, high: Point }

pub fn Extent.union(self, other: Extent) -> Extent {
  Extent { low: @low.min(other.low), high: @high.max(other.high) }
}

pub fn Extent.meets(self, other: Extent) -> Bool {
  overlap = @high.min(other.high) - @low.max(other.low)
  overlap.x > rounding and overlap.y > rounding and overlap.z > rounding
}

// A piece with the space that it fills, which is worked out once because it's compared many times.
pub data Pose { piece: Piece, solid: Solid, extent: Extent }

pub fn Pose.of(piece: Piece) -> Pose {
  claim identical(result.piece, piece)

  solid = Solid.of(piece)
  Pose {
    piece,
    solid,
    extent: Extent { low: piece.center - solid.extent(), high: piece.center + solid.extent() },
  }
}

// Whether two pieces meet at any moment of a tick. They're clear if a plane that doesn't turn stays
// between them, and the cheap ways to find one come first. If they're too close to tell, they count
// as meeting.
pub fn collide(a: Sweep<read Pose>, b: Sweep<read Pose>) -> Bool {
  if not a.from.extent.union(a.to.extent).meets(b.from.extent.union(b.to.extent)) { return false }

  // They have to be apart at both ends. Unless the plane between them has turned, that settles it.
  direction =
    direction_between(a.map(pose => pose.solid), b.map(pose => pose.solid)) else return true
  if a.to.solid.is_before(b.to.solid, direction) { return false }

  not stay_apart(a.map(pose => pose.piece), b.map(pose => pose.piece), halvings: 6)
}

// It takes several planes to get round a corner, so each half of the sweep may have its own, and so
// on until the halvings run out.
fn stay_apart(a: Sweep<Piece>, b: Sweep<Piece>, halvings: Int) -> Bool {
  if has_fixed_plane(a.map(Solid.of), b.map(Solid.of)) { return true }
  if halvings == 0 { return false }
  ((a_first, a_second), (b_first, b_second)) = (halves(a), halves(b))
  stay_apart(a_first, b_first, halvings - 1) and stay_apart(a_second, b_second, halvings - 1)
}

fn has_fixed_plane(a: Sweep<Solid>, b: Sweep<Solid>) -> Bool {
  least_gap = -allowed_overlap(a.from, b.from)
  var directions = likely_partings(a.from, b.from).flat_map(way => [way, -way])
  if shortest_way(a.from, b.from) is some(way) { directions.push(way) }
  directions.any(way => min(a.from.gap_to(b.from, way), a.to.gap_to(b.to, way)) >= least_gap)
}

// Beams butt together in a letter, and blending cuts the corner of a turn. So one that turns beside
// another may dip into it by this much between ticks, which is a fifth of a pixel.
const graze = 0.02

// A ring gets no graze. It has no flat side for a beam to lie against, so all that a graze would do
// is let a piece that's passing cut its rim.
fn allowed_overlap(a: Solid, b: Solid) -> F64 {
  if a.is_round or b.is_round { rounding } else { graze }
}

fn halves(sweep: Sweep<Piece>) -> (Sweep<Piece>, Sweep<Piece>) {
  (from, to) = (sweep.from, sweep.to)
  middle = Piece {
    kind: from.kind,
    center: from.center.mix(to.center, 0.5),
    spin: (from.spin + to.spin) / 2.0,
    tilt: (from.tilt + to.tilt) / 2.0,
  }

  (Sweep { from, to: middle }, Sweep { from: middle, to })
}

// Whether two pieces that stand still are in each other's space. Most are too far apart to need
// their solids worked out.
pub fn overlap(a: Piece, b: Piece) -> Bool {
  (a.center - b.center).length() < outer_radius(a) + outer_radius(b)
    and not Solid.of(a).is_apart_from(Solid.of(b))
}

// All of a piece is within this distance of its center. Its width and depth put its corners beyond
// half its length, but by less than 1.
fn outer_radius(piece: Piece) -> F64 { piece.kind.length / 2.0 + 1.0 }
