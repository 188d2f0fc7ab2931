import ./timber { rounding }

const post = Piece { kind: :beam_11, center: vec3(0.0, 5.5, 0.0), spin: 90.0 }
const floor = Piece { kind: :beam_5, center: vec3(3.0, 0.5, 0.0) }

fn check(route: Route, from: [Piece], to: [Piece]) {
  for member, piece in from {
    expect route[0][member].coincides(piece) and route[0][member].spin.is_near(piece.spin, rounding)
    expect route[route.size - 1][member].coincides(to[member])
    for tick in 1..route.size { expect route[tick] != route[tick - 1] }
    expect route.all(poses => Solid.of(poses[member]).bottom() > -rounding)
  }
}

test "an assembly turns as one body, and stays above the table" {
  (turn, lane) = (each(0.0, 90.0, -180.0), each(none, lanes[0]))
  goals =
    [post, floor].map(piece => piece.turned(vec3(0.0, 5.5, 0.0), turn).moved(vec3(9.0, 0.0, 0.0)))
  route = shift([post, floor], goals, turn, lane)
  check(route, [post, floor], goals)
  span = (post.center - floor.center).length()
  expect route.all(poses => (poses[0].center - poses[1].center).length().is_near(span, rounding))
}

test "a piece that has stepped aside comes back to the plane of the letters" {
  aside = step_aside([floor])
  waiting = aside[aside.size - 1]
  goal = floor.moved(vec3(4.0, 0.0, 0.0))
  check(shift(waiting, [goal], 0.0, lanes[1]), waiting, [goal])
}

test "a post goes to be a bench and a ring to be a pond, and both come back" {
  ring = Piece { kind: :large_ring, center: vec3(0.0, 3.75, 0.0) }
  (piece, seat) = each(
    (post, Piece { kind: :beam_11, center: vec3(9.0, 1.0, 20.0), spin: 180.0 }),
    (post.moved(vec3(0.0, 9.0, 0.0)), Piece { kind: :beam_11, center: vec3(9.0, 1.0, 20.0) }),
    (ring, Piece { kind: :large_ring, center: vec3(-9.0, 0.75, 15.0), tilt: 90.0 }),
  )
  check(retire(piece, seat), [piece], [seat])
  check(fetch(seat, piece), [seat], [piece])
}

test "a piece lands on its goal exactly, without spinning round to match its ends" {
  goal = floor.moved(vec3(0.1, 7.3, 0.0))
  route = shift([post], [Piece { ..goal, kind: :beam_11 }], 90.0, none)
  expect route[route.size - 1] == [Piece { ..goal, kind: :beam_11, spin: 180.0 }]
}
