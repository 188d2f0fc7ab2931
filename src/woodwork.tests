test "water only hides a ring's inner wall once the ring comes down around it" {
  pond = Piece { kind: :large_ring, center: vec3(0.0, depth / 2.0, 20.0), tilt: 90.0 }
  expect flooded(pond).is_near(water_level, 1e-9)
  expect flooded(pond.moved(vec3(0.0, 2.0, 0.0))) == 0.0
  expect flooded(Piece { kind: :large_ring, center: vec3(0.0, 3.75, 0.0) }) == 0.0
}
