fn beam_at(x: F64, y: F64, spin: F64 = 0.0) -> Solid {
  Solid.of(Piece { kind: :beam_5, center: vec3(x, y, 0.0), spin })
}

test "beams may touch, but not overlap" {
  floor = Sweep.still(beam_at(0.0, 0.5))
  expect floor.parting(Sweep.still(beam_at(0.0, 3.5, 90.0))) is some(direction)
    and direction.y > 0.99
  expect floor.parting(Sweep.still(beam_at(0.0, 3.4, 90.0))) is none
}

test "a beam can slide along another, but can't jump through it" {
  floor = Sweep.still(beam_at(0.0, 0.0))
  expect floor.parting(Sweep { from: beam_at(0.0, 1.0), to: beam_at(3.0, 1.0) }) is not none
  expect floor.parting(Sweep { from: beam_at(0.0, 1.1), to: beam_at(0.0, -1.1) }) is none
}

test "a ring is as high as it's wide until it lies flat" {
  ring = Piece { kind: :large_ring, center: vec3(0.0, 10.0, 0.0), spin: 45.0 }
  expect Solid.of(ring).bottom().is_near(6.25, rounding)
  expect Solid.of(Piece { ..ring, tilt: 90.0 }).bottom().is_near(9.25, rounding)
}

test "a ring can be drawn out past the corner of a beam" {
  ring = Piece { kind: :large_ring, center: vec3(6.0, 3.0, 0.0) }
  drawn_out = Sweep { from: Solid.of(ring), to: Solid.of(ring.moved(vec3(0.0, 0.0, 3.0))) }
  expect drawn_out.parting(Sweep.still(beam_at(0.0, 0.0))) is not none
}

test "a beam can go round the edge of a ring, but can't cut across it" {
  ring = Piece { kind: :large_ring, center: vec3(0.0, 0.0, 0.0) }
  beam = Piece { kind: :beam_2, center: vec3(5.2, 1.5, 0.0) }
  (still, passing) = (Step { from: ring, to: ring }, vec3(0.0, -3.0, 0.0))
  expect Step { from: beam, to: beam.moved(passing) }.clears(still)

  nearer = beam.moved(vec3(-0.46, 0.0, 0.0))
  expect Step { from: nearer, to: nearer }.clears(still)
  expect not Step { from: nearer, to: nearer.moved(passing) }.clears(still)
}
