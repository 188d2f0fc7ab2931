import vectors { vec3 }

test "a beam can go round the edge of a ring, but can't cut across it" {
  ring = Piece { kind: :large_ring, center: vec3(0.0, 0.0, 0.0) }
  beam = Piece { kind: :beam_2, center: vec3(5.2, 1.5, 0.0) }
  nearer = beam.moved(vec3(-0.46, 0.0, 0.0))
  (from, drop, is_clear) = each((beam, 3.0, true), (nearer, 0.0, true), (nearer, 3.0, false))
  to = from.moved(vec3(0.0, -drop, 0.0))
  expect stay_apart(Sweep { from, to }, Sweep.still(ring), halvings: 6) == is_clear

  poses = [from, to, ring].map(Pose.of)
  expect collide(Sweep { from: poses[0], to: poses[1] }, Sweep { from: poses[2], to: poses[2] })
    != is_clear
}

test "no corner of a piece is beyond its outer radius" {
  piece = Piece { kind: each(timber.Kind.all), center: vec3(0.0, 0.0, 0.0) }
  half = Solid.of(piece).half_size
  farthest = if piece.kind.is_ring { half.x.hypot(half.z) } else { half.length() }
  expect farthest < outer_radius(piece)
}
