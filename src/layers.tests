import random
import vectors { vec3 }
import ./figure { Part }
import ./samples { Spellings, scene_from, scene_of, words_of }
import ./scene { Scene }
import ./timber { Piece, Point, depth }

fn beam(x: F64, y: F64, z: F64, spin: F64 = 0.0) -> Sweep<Solid> {
  Sweep.still(Solid.of(Piece { kind: :beam_5, center: vec3(x, y, z), spin }))
}

test "a post is painted over its floor, and a roof over its post" {
  (floor, post, roof) = (beam(0.0, 0.0, 0.0), beam(0.0, 3.0, 0.0, 90.0), beam(0.0, 6.0, 0.0))
  expect layers_for([floor, post, roof]) == [0, 0, 0]
  expect layers_for([roof, post, floor]) == [2, 1, 0]
}

test "a nearer beam is painted later, unless it hides nothing" {
  expect layers_for([beam(0.0, 1.0, 2.0), beam(0.0, 0.0, 0.0)]) == [1, 0]
  expect layers_for([beam(20.0, 1.0, 2.0), beam(0.0, 0.0, 0.0)]) == [0, 0]
}

test "a beam that passes in front is painted later for the whole sweep" {
  passing = Sweep { from: beam(-9.0, 1.0, 2.0).from, to: beam(9.0, 1.0, 2.0).to }
  expect layers_for([passing, beam(0.0, 0.0, 0.0)]) == [1, 0]
}

// Returns how far toward the camera the line of sight through a point last touches a beam, once
// the margin is planed off its faces.
fn nearest_touch(point: Point, beam: Solid, margin: F64) -> F64? {
  var enters = -1000.0, leaves = 1000.0
  for index, axis in beam.axes {
    (start, speed) = ((point - beam.center).dot(axis), camera.toward.dot(axis))
    half = beam.half_size.component(index) - margin
    (a, b) = ((-half - start) / speed, (half - start) / speed)
    enters = max(enters, min(a, b))
    leaves = min(leaves, max(a, b))
  }

  if enters < leaves { leaves } else { none }
}

test "all through a film, a beam that hides another is painted after it" {
  film = scene_from(
    each("곰 문 날 달 바다 부두 마당 공원", "꽃 쌀 많 읊", "사랑 한글 쀍", "연필 포도")
  ).film
  var mistakes = 0
  for tick in 0..film.duration {
    sweeps =
      film.tracks.map(track => Sweep { from: Solid.of(track[tick]), to: Solid.of(track[tick + 1]) })
    layers = layers_for(sweeps)
    for back, sweep in sweeps {
      if sweep.from.is_round or sweep.from == sweep.to { continue }
      for step in -2..=2 {
        point = sweep.from.center + sweep.from.axes[0] * (sweep.from.half_size.x * F64(step) * 0.45)
        for other, other_sweep in sweeps {
          if other == back or other_sweep.from.is_round { continue }
          distance = nearest_touch(point, other_sweep.from, margin: 0.05) else continue
          if (distance > 0.0) != ((layers[other], other) > (layers[back], back)) { mistakes += 1 }
        }
      }
    }
  }

  expect mistakes == 0
}

// Points along a beam's four long edges, once the margin is planed off.
fn edge_points(beam: Solid, margin: F64) -> List<Point> {
  half = beam.half_size - vec3(margin, margin, margin)
  var points = List<Point>()
  for step in -40..=40 {
    middle = beam.center + beam.axes[0] * (half.x * F64(step) / 40.0)
    for (y, z) in [(-1.0, -1.0), (-1.0, 1.0), (1.0, -1.0), (1.0, 1.0)] {
      points.push(middle + beam.axes[1] * (half.y * y) + beam.axes[2] * (half.z * z))
    }
  }

  points
}

// Whether painting in this order covers a nearer beam with a farther one, by more than the margin.
fn is_mispainted(beams: [Solid], order: [Int], margin: F64) -> Bool {
  for position, over in order {
    for under in order[..position] {
      for (from, to, side) in [(over, under, 1.0), (under, over, -1.0)] {
        for point in edge_points(beams[from], margin) {
          distance = nearest_touch(point, beams[to], margin) else continue
          if distance * side > 0.0 { return true }
        }
      }
    }
  }

  false
}

// One beam crosses in front of another, and a third comes forward in the corner between them. From
// one side or another, that's how three beams come to hide each other in turn.
fn huddle(edit rng: random.Rng) -> List<Sweep<Solid>> {
  (angle, lane) = (rng.float() * 360.0, depth + rng.float())
  places = [
    (vec3(0.0, 0.0, 0.0), 90.0),
    (vec3(rng.float() * -3.0, 0.0, lane), 0.0),
    (vec3(-3.0 - rng.float() * 0.3, 1.0 + rng.float() * 0.7, rng.float() * lane), 0.0),
  ]

  var beams = places.map(((center, spin)) => {
    Sweep.still(Solid.of(Piece { kind: :beam_5, center, spin }.turned(vec3(0.0, 0.0, 0.0), angle)))
  })

  rng.shuffle(edit beams)
  beams
}

const all_orders = [[0, 1, 2], [0, 2, 1], [1, 0, 2], [1, 2, 0], [2, 0, 1], [2, 1, 0]]

// Three beams can each hide the next, and then every order is wrong somewhere. Planing narrows an
// outline by up to √3 times as much one way as another, which is why the second margin is half.
test "beams are only painted visibly wrong if no order comes close to being right" (seed: u64) {
  set_time_limit(120s)
  var rng = random.new(seed)
  for _ in 0..100 {
    sweeps = huddle(edit rng)
    (beams, layers) = (sweeps.map(sweep => sweep.from), layers_for(sweeps))
    expect not is_mispainted(beams, [0, 1, 2].sorted_by(index => layers[index]), margin: 0.1)
      or all_orders.all(order => is_mispainted(beams, order, margin: 0.05))
  }
}

// The same as `nearest_touch`, but a line of sight may miss a ring's corners or go through its
// hole.
fn touch_of_wood(point: Point, wood: Solid, margin: F64) -> F64? {
  leaves = try nearest_touch(point, wood, margin)
  if not wood.is_round { return leaves }
  List.filled_by(40, step => leaves - F64(step) * 0.2).first_where(distance => {
    offset = point + camera.toward * distance - wood.center
    radius = offset.dot(wood.axes[0]).hypot(offset.dot(wood.axes[1]))
    offset.dot(wood.axes[2]).abs() < depth / 2.0 - margin
      and (wood.half_size.x - 0.5 - radius).abs() < 0.5 - margin
  })
}

// Points along the middle of the wood.
fn core_points(wood: Solid) -> List<Point> {
  List.filled_by(24, step => {
    angle = F64(step * 15).to_radians()
    across = if wood.is_round { angle.sin() } else { 0.0 }
    wood.center + (wood.axes[0] * angle.cos() + wood.axes[1] * across) * (wood.half_size.x - 0.5)
  })
}

fn check_order_of_wood_and_people(scene: Scene) {
  (film, crowd) = (scene.film, scene.people)
  solids = List.filled_by(film.duration + 1, tick => {
    film.tracks.map(track => Solid.of(track[tick]))
      + crowd.map(person => figure.space(person.stances[tick]))
  })

  for tick in 0..film.duration {
    (now, next) = (solids[tick], solids[tick + 1])
    if tick > 0 and now == solids[tick - 1] and now == next { continue }
    layers =
      layers_for(List.filled_by(now.size, thing => Sweep { from: now[thing], to: next[thing] }))
    wood = now[..film.tracks.size]
    points = wood.map(core_points) + crowd.map(person => {
      Part.all.flat_map(part => figure.joints(person.stances[tick], part).flat_map(line => line))
    })

    for thing, solid in now {
      for piece, other in wood {
        if piece == thing or not Bounds.of(solid).meets(Bounds.of(other)) { continue }
        is_over = (layers[piece], piece) > (layers[thing], thing)
        for point in points[thing] {
          distance = touch_of_wood(point, other, margin: 0.1) else continue
          expect (distance > 0.0) == is_over
        }
      }
    }
  }
}

test "in any film, wood is painted over the beams, rings and people that it hides, and under the rest" (
  spellings: Spellings,
) {
  set_time_limit(120s)
  check_order_of_wood_and_people(scene_of(words_of(spellings)))
}

test "ponds are painted in order, as is a ring among three things that hide each other in turn" {
  check_order_of_wood_and_people(scene_from(each("응 형 마", "평화 창문 여행 가을")))
}
