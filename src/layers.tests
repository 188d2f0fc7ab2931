import vectors { vec3 }
import ./samples
import ./timber { Piece, Point }

fn beam(x: F64, y: F64, z: F64, spin: F64 = 0.0) -> Sweep {
  Sweep.still(Solid.of(Piece { kind: :beam_5, center: vec3(x, y, z), spin }))
}

test "a post is painted over its floor, and a roof over its post" {
  (floor, post, roof) = (beam(0.0, 0.0, 0.0), beam(0.0, 3.0, 0.0, 90.0), beam(0.0, 6.0, 0.0))
  expect layers_for([floor, post, roof]) == [0, 0, 0]
  expect layers_for([roof, post, floor]) == [2, 1, 0]
}

test "a nearer beam is painted later, unless it hides nothing" {
  expect layers_for([beam(0.0, 1.0, 2.0), beam(0.0, 0.0, 0.0)]) == [1, 0]
  expect layers_for([beam(20.0, 1.0, 2.0), beam(0.0, 0.0, 0.0)]) == [0, 0]
}

test "a beam that passes in front is painted later for the whole sweep" {
  passing = Sweep { from: beam(-9.0, 1.0, 2.0).from, to: beam(9.0, 1.0, 2.0).to }
  expect layers_for([passing, beam(0.0, 0.0, 0.0)]) == [1, 0]
}

// Returns how far toward the camera the line of sight through a point last touches a beam.
fn nearest_touch(point: Point, beam: Solid) -> F64? {
  var enters = -1000.0, leaves = 1000.0
  for index, axis in beam.axes {
    (start, speed) = ((point - beam.center).dot(axis), camera.toward.dot(axis))
    half = beam.half_size.component(index) - 0.05
    (a, b) = ((-half - start) / speed, (half - start) / speed)
    enters = max(enters, min(a, b))
    leaves = min(leaves, max(a, b))
  }

  if enters < leaves { leaves } else { none }
}

test "all through a film, a beam that hides another is painted after it" {
  film = samples.filmed(
    samples.built_from(
      each("곰 문 날 달 바다 부두 마당 공원", "꽃 쌀 많 읊", "사랑 한글 쀍", "연필 포도")
    )
  )
  var mistakes = 0
  for tick in 0..film.duration {
    sweeps =
      film.tracks.map(track => Sweep { from: Solid.of(track[tick]), to: Solid.of(track[tick + 1]) })
    layers = layers_for(sweeps)
    for back, sweep in sweeps {
      if sweep.from.is_round or sweep.from == sweep.to { continue }
      for step in -2..=2 {
        point = sweep.from.center + sweep.from.axes[0] * (sweep.from.half_size.x * F64(step) * 0.45)
        for other, other_sweep in sweeps {
          if other == back or other_sweep.from.is_round { continue }
          distance = nearest_touch(point, other_sweep.from) else continue
          if (distance > 0.0) != ((layers[other], other) > (layers[back], back)) { mistakes += 1 }
        }
      }
    }
  }

  expect mistakes == 0
}
