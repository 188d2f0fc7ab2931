fn beam_at(x: F64, y: F64, spin: F64 = 0.0) -> Solid {
  Solid.of(Piece { kind: :beam_5, center: vec3(x, y, 0.0), spin })
}

test "beams may touch, but not overlap" {
  floor = Sweep.still(beam_at(0.0, 0.5))
  expect direction_between(floor, Sweep.still(beam_at(0.0, 3.5, 90.0))) is some(direction)
    and direction.y > 0.99
  expect direction_between(floor, Sweep.still(beam_at(0.0, 3.4, 90.0))) is none
}

test "a beam can slide along another, but can't jump through it" {
  floor = Sweep.still(beam_at(0.0, 0.0))
  expect direction_between(floor, Sweep { from: beam_at(0.0, 1.0), to: beam_at(3.0, 1.0) })
    is not none
  expect direction_between(floor, Sweep { from: beam_at(0.0, 1.1), to: beam_at(0.0, -1.1) }) is none
}

test "a ring is as high as it's wide until it lies flat" {
  ring = Piece { kind: :large_ring, center: vec3(0.0, 10.0, 0.0), spin: 45.0 }
  expect Solid.of(ring).bottom().is_near(6.25, rounding)
  expect Solid.of(Piece { ..ring, tilt: 90.0 }).bottom().is_near(9.25, rounding)
}

test "a ring can be drawn out past the corner of a beam" {
  ring = Piece { kind: :large_ring, center: vec3(6.0, 3.0, 0.0) }
  drawn_out = Sweep { from: Solid.of(ring), to: Solid.of(ring.moved(vec3(0.0, 0.0, 3.0))) }
  expect direction_between(drawn_out, Sweep.still(beam_at(0.0, 0.0))) is not none
}
