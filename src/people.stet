// The people in the courtyard. Each has a favorite seat. Shortly before it's needed they get up,
// step aside and bow as it leaves, and they sit down again when it's back for long enough.
import math { tau }
import vectors { vec3 }
import ./courtyard { Courtyard, footprint }
import ./film { Film }
import ./timber { Piece, Point }
import ./timing { ease }

pub data Stance {
  feet: Point,
  heading: F64 = 0.0,  // 0 faces the viewer, and 90 faces right
  sitting: F64 = 0.0,  // from 0 to 1
  bow: F64 = 0.0,      // from 0 to 1
  stride: F64 = 0.0,   // from -1 to 1, by which foot is ahead
}

// `seat` is the number of the piece that they sit on. They have a stance for each tick.
pub data Person { seat: Int?, stances: List<Stance> }

const personal_space = 8.0

// They sit at an angle, so that the camera sees their knees.
const seated_heading = -25.0

pub fn populate(yard: Courtyard, filmed: Film) -> List<Person> {
  var seats = List<(Int, Piece)>()
  for number, seat in yard.seats {
    if seat is some(place) { seats.push((number, place)) }
  }

  // The ponds and the long benches are taken first.
  var people = List<Person>(), taken = List<Point>()
  for (number, seat) in seats.sorted_by(
    ((_, place)) => (not place.kind.is_ring, -place.kind.length)
  ) {
    feet = vec3(seat.center.x, 0.0, seat.center.z + footprint(seat.kind) / 2.0 + 0.65)
    if taken.any(other => (other - feet).length() < personal_space) { continue }
    taken.push(feet)
    is_home = filmed.tracks[number][..filmed.duration].map(piece => piece.coincides(seat))
    side = if people.size % 2 == 0 { 1.0 } else { -1.0 }
    people.push(Person { seat: number, stances: visit(is_home, feet, side) })
  }

  // Two more stand talking at the gate, so that there's company even when nothing is spare.
  gate = vec3(yard.width / 2.0 - 3.0, 0.0, yard.front + 0.5)
  for stance in [
    Stance { feet: gate, heading: -70.0 },
    Stance { feet: gate - vec3(2.0, 0.0, -0.4), heading: 100.0 },
  ] {
    people.push(Person { seat: none, stances: List.filled(filmed.duration + 1, stance) })
  }

  people
}

// It takes this many ticks to come back and sit down, and to get up and out of the way.
const arrival_ticks = 20
const departure_ticks = 26

// `is_home` says when the seat is there, and `side` is 1 to step aside to the right or -1 to the
// left.
fn visit(is_home: [Bool], feet: Point, side: F64) -> List<Stance> {
  since = ticks_unchanged(is_home)
  until = ticks_unchanged(is_home.reversed()).reversed()
  step = vec3(2.6 * side, 0.0, 1.0)
  outward = step.x.atan2(step.z).to_degrees()
  inward = outward - 180.0 * side
  waiting = Stance { feet: feet + step, heading: inward }

  List.filled_by(is_home.size + 1, tick => {
    now = tick % is_home.size
    if not is_home[now] {
      return Stance { ..waiting, bow: ease(since[now], 0, 7) - ease(since[now], 12, 8) }
    }

    // They don't come back to a seat that will leave before they could sit down and get clear.
    if since[now] + until[now] < arrival_ticks + departure_ticks { return waiting }

    if until[now] > departure_ticks {
      walked = ease(since[now], 0, 11)
      return Stance {
        feet: feet + step * (1.0 - walked),
        heading: inward + (seated_heading - inward) * ease(since[now], 9, 5),
        sitting: ease(since[now], arrival_ticks - 7, 7),
        stride: stride(walked),
      }
    }

    elapsed = departure_ticks - until[now]
    walked = ease(elapsed, 9, 11)
    Stance {
      feet: feet + step * walked,
      heading: seated_heading
        + (outward - seated_heading) * ease(elapsed, 7, 4)
        + (inward - outward) * ease(elapsed, departure_ticks - 7, 7),
      sitting: 1.0 - ease(elapsed, 0, 7),
      stride: stride(walked),
    }
  })
}

// A walk is two steps.
fn stride(walked: F64) -> F64 { (walked * tau).sin() }

// For each tick of a loop, how long ago the value last changed.
fn ticks_unchanged(values: [Bool]) -> List<Int> {
  var ages = List.filled(values.size, 0)

  // The second lap carries on what the end of the first one counted.
  for tick in 1..2 * values.size {
    (now, previous) = (tick % values.size, (tick - 1) % values.size)
    ages[now] = if values[now] == values[previous] { ages[previous] + 1 } else { 0 }
  }

  ages
}
