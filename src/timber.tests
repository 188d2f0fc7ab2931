test "a turn carries a piece around the pivot" {
  beam = Piece { kind: :beam_3, center: vec3(3.0, 1.0, 0.0) }
  upright = Piece { kind: :beam_3, center: vec3(1.0, -1.0, 0.0), spin: 90.0 }
  expect beam.turned(vec3(1.0, 1.0, 0.0), -90.0).coincides(upright)
  expect not beam.turned(vec3(1.0, 1.0, 0.0), 90.0).coincides(upright)
}

test "a beam turns the short way, and a ring needn't turn" {
  beam = Piece { kind: :beam_5, center: vec3(0.0, 0.0, 0.0), spin: 10.0 }
  expect beam.turn_to(Piece { ..beam, spin: 170.0 }) == -20.0
  expect beam.coincides(Piece { ..beam, spin: 190.0 })
  expect not beam.coincides(Piece { ..beam, kind: :beam_3 })

  ring = Piece { ..beam, kind: :large_ring }
  expect ring.coincides(Piece { ..ring, spin: 77.0 })
  expect not ring.coincides(Piece { ..ring, tilt: 90.0 })
}
