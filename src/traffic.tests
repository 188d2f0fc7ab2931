import vectors { vec3 }

fn beam(x: F64, y: F64) -> Piece { Piece { kind: :beam_3, center: vec3(x, y, 0.0) } }

fn slide(from: Piece, to: Piece, lane: F64? = none) -> Route {
  routes.shift([from], [to], 0.0, lane)
}

test "moves that don't meet overlap in time" {
  var traffic = Traffic.new([beam(0.0, 1.0), beam(0.0, 5.0)])
  route = slide(beam(0.0, 1.0), beam(9.0, 1.0))
  traffic.send([0], [route])
  traffic.send([1], [slide(beam(0.0, 5.0), beam(9.0, 5.0))])
  expect traffic.duration() == route.size - 1 + stagger
  expect traffic.settled(1).coincides(beam(9.0, 5.0))
}

test "a move waits for one that crosses its path" {
  var traffic = Traffic.new([beam(-9.0, 10.0), beam(0.0, 8.0)])
  traffic.send([0], [slide(beam(-9.0, 10.0), beam(9.0, 10.0))])
  traffic.send([1], [slide(beam(0.0, 8.0), beam(0.0, 20.0))])
  expect traffic.piece_at(1, stagger + 1) == beam(0.0, 8.0)
  expect traffic.settled(1).coincides(beam(0.0, 20.0))
}

test "a piece takes a lane only to get round something" {
  is_blocked = each(false, true)
  (from, to) = (beam(-9.0, 1.0), beam(9.0, 1.0))
  var traffic = Traffic.new([from, beam(0.0, if is_blocked { 1.0 } else { 2.0 })])
  traffic.send([0], [slide(from, to), slide(from, to, 2.0)])
  expect (traffic.piece_at(0, traffic.duration() / 2).center.z > 0.0) == is_blocked
}
