import vectors { vec3 }
import ./timber { Piece }

fn beam(x: F64, y: F64, z: F64, spin: F64 = 0.0) -> Sweep {
  Sweep.still(Solid.of(Piece { kind: :beam_5, center: vec3(x, y, z), spin }))
}

test "a post is painted over its floor, and a roof over its post" {
  (floor, post, roof) = (beam(0.0, 0.0, 0.0), beam(0.0, 3.0, 0.0, 90.0), beam(0.0, 6.0, 0.0))
  expect layers_for([floor, post, roof]) == [0, 0, 0]
  expect layers_for([roof, post, floor]) == [2, 1, 0]
}

test "a nearer beam is painted later, unless it hides nothing" {
  expect layers_for([beam(0.0, 1.0, 2.0), beam(0.0, 0.0, 0.0)]) == [1, 0]
  expect layers_for([beam(20.0, 1.0, 2.0), beam(0.0, 0.0, 0.0)]) == [0, 0]
}

test "a beam that passes in front is painted later for the whole sweep" {
  passing = Sweep { from: beam(-9.0, 1.0, 2.0).from, to: beam(9.0, 1.0, 2.0).to }
  expect layers_for([passing, beam(0.0, 0.0, 0.0)]) == [1, 0]
}
