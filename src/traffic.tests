import random
import vectors { vec3 }
import ./collision_model { meet_on_the_way }
import ./timber { Kind }

fn beam(x: F64, y: F64) -> Piece { Piece { kind: :beam_3, center: vec3(x, y, 0.0) } }

fn slide(from: Piece, to: Piece, lane: F64? = none) -> Route {
  routes.shift([from], [to], 0.0, lane)
}

test "moves that don't meet overlap in time" {
  var traffic = Traffic.new([beam(0.0, 1.0), beam(0.0, 5.0)])
  route = slide(beam(0.0, 1.0), beam(9.0, 1.0))
  traffic.send([0], [route])
  traffic.send([1], [slide(beam(0.0, 5.0), beam(9.0, 5.0))])
  expect traffic.duration() == route.size - 1 + stagger
  expect traffic.settled(1).coincides(beam(9.0, 5.0))
}

test "a move waits for one that crosses its path" {
  var traffic = Traffic.new([beam(-9.0, 10.0), beam(0.0, 8.0)])
  traffic.send([0], [slide(beam(-9.0, 10.0), beam(9.0, 10.0))])
  traffic.send([1], [slide(beam(0.0, 8.0), beam(0.0, 20.0))])
  expect traffic.piece_at(1, stagger + 1) == beam(0.0, 8.0)
  expect traffic.settled(1).coincides(beam(0.0, 20.0))
}

test "a piece takes a lane only to get round something" {
  is_blocked = each(false, true)
  (from, to) = (beam(-9.0, 1.0), beam(9.0, 1.0))
  var traffic = Traffic.new([from, beam(0.0, if is_blocked { 1.0 } else { 2.0 })])
  traffic.send([0], [slide(from, to), slide(from, to, 2.0)])
  expect (traffic.piece_at(0, traffic.duration() / 2).center.z > 0.0) == is_blocked
}

fn up_to(edit rng: random.Rng, most: F64) -> F64 { (2.0 * rng.float() - 1.0) * most }

// Any piece near the origin, at one tick and the next, going about as fast as the fastest do.
fn any_step(edit rng: random.Rng) -> (Piece, Piece) {
  kind = rng.choice(Kind.all) else panic("the kit is empty")
  from = Piece {
    kind,
    center: vec3(up_to(edit rng, 4.0), up_to(edit rng, 4.0), up_to(edit rng, 1.0)),
    spin: up_to(edit rng, 180.0),
    tilt: if kind.is_ring { max(up_to(edit rng, 80.0), 0.0) } else { 0.0 },
  }

  offset = vec3(up_to(edit rng, 3.0), up_to(edit rng, 1.5), up_to(edit rng, 0.5))
  tilt = if from.tilt > 0.0 { from.tilt + up_to(edit rng, 7.0) } else { 0.0 }
  (from, Piece { ..from.moved(offset), spin: from.spin + up_to(edit rng, 8.0), tilt })
}

// Films seldom have a near miss, so this makes thousands.
test "two pieces that are let past each other are clear at every moment between the ticks" (
  seed: u64,
) {
  set_time_limit(120s)
  var rng = random.new(seed), let_past = 0
  for _ in 0..5000 {
    (a, b) = (any_step(edit rng), any_step(edit rng))
    if Track.of([a.0, a.1]).hits(0, Track.of([b.0, b.1])) { continue }
    let_past += 1
    expect not meet_on_the_way(a, b, slack: 0.05)
  }

  expect let_past > 1000
}
