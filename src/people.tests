import ./collision_model { is_inside }
import ./figure { Part }
import ./samples { Spellings, scene_from, scene_of, usual_rest_ticks, words_of }
import ./scene { Scene }
import ./timing { RestTicks }

fn check_no_jump(now: Stance, next: Stance) {
  expect (next.feet - now.feet).length() < 0.4 and (next.heading - now.heading).abs() < 45.0
  expect (next.sitting - now.sitting).abs() < 0.25 and (next.bow - now.bow).abs() < 0.25
}

fn check(scene: Scene) {
  (yard, loop_film) = (scene.yard, scene.film)
  for person in scene.people {
    expect person.stances.size == loop_film.duration + 1
    expect person.stances[0] == person.stances[loop_film.duration]
    for tick in 0..loop_film.duration {
      (now, next) = (person.stances[tick], person.stances[tick + 1])
      check_no_jump(now, next)

      // Whoever is sitting, even partly, has a seat under them that isn't about to move.
      if now.sitting > 0.0 {
        number = person.seat else panic("sitting on nothing")
        seat = yard.seats[number] else panic("sitting on a building")
        for later in 0..=10 {
          expect loop_film.tracks[number][(tick + later) % loop_film.duration].coincides(seat)
        }
      }

      for track in loop_film.tracks {
        piece = track[tick]
        if (piece.center - now.feet).length() > piece.kind.length / 2.0 + 6.0 { continue }
        if tick > 0 and piece == track[tick - 1] and now == person.stances[tick - 1] { continue }
        axes = piece.axes()
        for line in Part.all.flat_map(part => figure.joints(now, part)) {
          expect not line.any(joint => is_inside(joint, piece, axes, margin: 0.15))
        }
      }
    }
  }
}

test "people are up before their seat goes, are never struck, and never jump" (
  spellings: Spellings,
  rest_ticks: RestTicks,
) {
  set_time_limit(120s)
  for ticks in [usual_rest_ticks, rest_ticks] { check(scene_of(words_of(spellings), ticks)) }
}

test "people are safe and never jump with no spares, one or a crowd, however short the rest" {
  check(scene_from(each("곰 문", "나 다", "이 쀍쀍쀍 응응"), each(10, 27, 45, 46, 56, 600)))
}

test "at a short rest, someone still sits on a seat that's spare for several words" {
  (text, is_sat_on) = each(("나 다", false), ("나 누 다", true), ("나 나 나 다", true))
  stances = scene_from(text, 20).people.flat_map(person => person.stances)
  expect stances.any(stance => stance.sitting == 1.0) == is_sat_on
}

test "someone sits on the spare roof of ㄷ, bows as it goes, and comes back" {
  scene = scene_from("나 다")
  stances = scene.people[0].stances
  expect stances.any(stance => stance.sitting == 1.0) and stances.any(stance => stance.bow == 1.0)
  expect stances[scene.film.duration / 2].sitting == 0.0
}

test "a seat is sat on if it stays for 4.6 seconds, and otherwise its person keeps standing aside" {
  (stay, side) = (each(10..=60), each(1.0, -1.0))

  // The stay may lie across the end of the loop.
  arrival = each(0, 40, 145)
  is_home = List.filled_by(150, tick => (tick - arrival).floor_mod(150) <= stay)
  stances = visit(is_home, vec3(0.0, 0.0, 0.0), side)
  for tick in 0..150 { check_no_jump(stances[tick], stances[tick + 1]) }
  if stay >= 46 {
    expect stances.any(stance => stance.sitting == 1.0)
  } else {
    expect stances.all(stance => stance.sitting == 0.0 and stance.feet == stances[0].feet)
  }
}

expect ticks_unchanged([true, false, false, true, true]) == [2, 0, 1, 0, 1]
