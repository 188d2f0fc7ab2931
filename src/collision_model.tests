// A slow model of whether pieces collide, which looks for points that are inside the wood. It uses
// none of the planes that collision.stet goes by, so it can check those.
import vectors { vec3 }
import ./timber { Piece, Point, depth }

// Points all along a piece's edges.
pub fn edge_points(piece: Piece) -> List<Point> {
  axes = piece.axes()
  half = piece.kind.length / 2.0
  var points = List<Point>()
  for step in 0..=16 {
    (along, angle) = (F64(step - 8) / 8.0 * half, F64(step * 22).to_radians())
    for side in [-0.5, 0.5] {
      in_face = if piece.kind.is_ring {
        (axes[0] * angle.cos() + axes[1] * angle.sin()) * half
      } else {
        axes[0] * along + axes[1] * side * 0.8
      }

      points.push(piece.center + in_face + axes[2] * (side * depth * 0.8))
      points.push(piece.center + in_face - axes[2] * (side * depth * 0.8))
    }
  }

  points
}

// Whether a point is inside the wood, once that's grown by the margin.
pub fn is_inside(point: Point, piece: Piece, axes: [Point; 3], margin: F64) -> Bool {
  [along, across, through] = axes.map(axis => (point - piece.center).dot(axis).abs() - margin)
    else panic("there are three axes")
  half = piece.kind.length / 2.0
  through < depth / 2.0
    and if piece.kind.is_ring { along.hypot(across) < half } else { along < half and across < 0.5 }
}

// Where the picture shows a piece, some way from one tick to the next.
pub fn blended(from: Piece, to: Piece, share: F64) -> Piece {
  Piece {
    ..from,
    center: from.center.mix(to.center, share),
    spin: from.spin + (to.spin - from.spin) * share,
    tilt: from.tilt + (to.tilt - from.tilt) * share,
  }
}

// The nearest point of the wood, once the margin is planed off.
fn nearest_in(piece: Piece, axes: [Point; 3], margin: F64, point: Point) -> Point {
  offset = point - piece.center
  half = vec3(piece.kind.length, piece.kind.width(), depth) / 2.0 - vec3(margin, margin, margin)
  var local = vec3(offset.dot(axes[0]), offset.dot(axes[1]), offset.dot(axes[2]))
  radius = local.x.hypot(local.y)
  if piece.kind.is_ring and radius > half.x {
    local = vec3(local.x * half.x / radius, local.y * half.x / radius, local.z)
  }

  local = local.min(half).max(-half)
  piece.center + axes[0] * local.x + axes[1] * local.y + axes[2] * local.z
}

// Looks for a point that's inside both pieces, even with half the slack planed off each. Going back
// and forth between their nearest points leads to one.
fn overlap(a: Piece, b: Piece, slack: F64) -> Bool {
  (a_axes, b_axes) = (a.axes(), b.axes())
  var point = b.center
  for _ in 0..50 {
    next = nearest_in(b, b_axes, slack * 0.6, nearest_in(a, a_axes, slack * 0.6, point))
    if is_inside(next, a, a_axes, margin: -slack / 2.0) { return true }
    if (next - point).length() < 1e-4 { return false }
    point = next
  }

  false
}

// Whether two pieces sink into each other by more than the slack, at any sixteenth of a tick. Each
// has its pose at the tick and at the next.
pub fn meet_on_the_way(a: (Piece, Piece), b: (Piece, Piece), slack: F64) -> Bool {
  for moment in 0..16 {
    share = F64(moment) / 16.0
    if overlap(blended(a.0, a.1, share), blended(b.0, b.1, share), slack) { return true }
  }

  false
}
