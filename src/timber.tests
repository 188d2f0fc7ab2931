test "a turn carries a piece around the pivot" {
  beam = Piece { kind: :beam_3, center: vec3(3.0, 1.0, 0.0) }
  upright = Piece { kind: :beam_3, center: vec3(1.0, -1.0, 0.0), spin: 90.0 }
  expect beam.turned(vec3(1.0, 1.0, 0.0), -90.0).coincides(upright)
  expect not beam.turned(vec3(1.0, 1.0, 0.0), 90.0).coincides(upright)
}

test "a beam turns the short way, and a ring needn't turn" {
  beam = Piece { kind: :beam_5, center: vec3(0.0, 0.0, 0.0), spin: 10.0 }
  expect beam.turn_to(Piece { ..beam, spin: 170.0 }) == -20.0
  expect beam.coincides(Piece { ..beam, spin: 190.0 })
  expect not beam.coincides(Piece { ..beam, kind: :beam_3 })

  ring = Piece { ..beam, kind: :large_ring }
  expect ring.coincides(Piece { ..ring, spin: 77.0 })
  expect not ring.coincides(Piece { ..ring, tilt: 90.0 })
}

// The claims that a piece is in its place rest on these two functions.
test "a piece that's slightly off doesn't coincide, and one that's end for end does" {
  beam = Piece { kind: :beam_5, center: vec3(1.0, 2.0, 3.0), spin: 10.0 }
  off = each(-0.00001, 0.00001)
  for offset in [vec3(off, 0.0, 0.0), vec3(0.0, off, 0.0), vec3(0.0, 0.0, off)] {
    expect not beam.coincides(beam.moved(offset))
  }

  expect not beam.coincides(Piece { ..beam, spin: 10.0 + off })
  expect not beam.coincides(Piece { ..beam, tilt: off })
  expect beam.coincides(beam.end_for_end(each(-3, 0, 1)))
}
