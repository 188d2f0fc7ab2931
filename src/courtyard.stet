// Gives each piece that's ever spare its own place in front of the buildings, where a beam is a
// bench and a ring is the rim of a pond.
import vectors { vec3 }
import ./building { plot_width }
import ./plan { Plan }
import ./timber { Kind, Piece, depth }

// Pieces are carried along the street, between the buildings and this line.
pub const street_depth = 10.0

// Benches stand on feet, which make them as high as the rim of a pond.
pub const seat_height = depth

// A pond's water stands this high, whether its rim is there or not.
pub const water_level = 1.1

const seat_gap = 2.5
const aisle = 4.5

pub data Courtyard {
  // Each piece's place here, or none if every word uses it.
  seats: List<Piece?>,
  width: F64,
  // The z of its near edge.
  front: F64,
}

// How much ground a seat takes from back to front.
pub fn footprint(kind: Kind) -> F64 {
  if kind.is_ring { kind.length } else { depth }
}

pub fn lay_out(plan: Plan, plot_count: Int) -> Courtyard {
  spares = List
    .filled_by(plan.kinds.size, piece => piece)
    .filter(piece => plan.stages.any(stage => stage.places[piece] is none))

  // A crowded courtyard grows wider than the buildings before it grows very deep.
  frontage = spares.sum(piece => plan.kinds[piece].length + seat_gap)
  width = max(F64(plot_count) * plot_width + 6.0, (frontage * 14.0).sqrt())

  var seats = List<Piece?>.filled(plan.kinds.size, none), back = street_depth + 1.0
  for row in rows(spares, plan.kinds, frontage / max((frontage / width).ceil(), 1.0)) {
    row_depth = row.map(piece => footprint(plan.kinds[piece])).max() else panic("a row is empty")
    var left = (seat_gap - row.sum(piece => plan.kinds[piece].length + seat_gap)) / 2.0
    for piece in row {
      kind = plan.kinds[piece]
      seats[piece] = seat(kind, left + kind.length / 2.0, back + row_depth / 2.0)
      left += kind.length + seat_gap
    }

    back += row_depth + aisle
  }

  reach =
    seats.filter_map(place => place).map(place => place.center.x.abs() + place.kind.length / 2.0)
  Courtyard {
    seats,
    width: max(width, 2.0 * (reach.max() else 0.0) + 6.0),
    front: max(back, street_depth + aisle + depth),
  }
}

fn seat(kind: Kind, x: F64, z: F64) -> Piece {
  if kind.is_ring {
    Piece { kind, center: vec3(x, seat_height / 2.0, z), tilt: 90.0 }
  } else {
    Piece { kind, center: vec3(x, seat_height - 0.5, z) }
  }
}

// Fills rows of about this length. The ponds come first, and the benches' lengths are mixed.
fn rows(spares: [Int], kinds: [Kind], length: F64) -> List<List<Int>> {
  mixed = spares.sorted_by(piece => {
    alike = spares.filter(other => kinds[other] == kinds[piece])
    (not kinds[piece].is_ring, (F64(alike.count(other => other < piece)) + 0.5) / F64(alike.size))
  })

  var filled = List<List<Int>>(), laid = 0.0
  for piece in mixed {
    span = kinds[piece].length + seat_gap
    if filled.is_empty() or laid + span / 2.0 > length * F64(filled.size) { filled.push([]) }
    laid += span

    // A row grows from the middle out, so that the ponds are in the middle.
    edit row = filled[filled.size - 1]
    if row.size % 2 == 0 { row.push(piece) } else { row.insert(0, piece) }
  }

  filled
}
