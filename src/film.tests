import vectors { vec3 }
import ./building { Slot, slots_of_each }
import ./collision_model { blended, edge_points, is_inside, meet_on_the_way }
import ./courtyard { street_depth }
import ./hangul { Word }
import ./samples { Spellings, scene_from, scene_of, words_of }
import ./timber { Kind }

// Blending between ticks cuts the corner of a turn, by much less than this.
const slack = 0.05

// Checks each piece that moves against the table and the pieces near it, in two ways.
fn check_nothing_collides(film: Film) {
  for tick in 0..film.duration {
    ends = film.tracks.map(track => (track[tick], track[tick + 1]))
    halfway = ends.map(((from, to)) => blended(from, to, 0.5))
    for number, piece in halfway {
      if ends[number].0 == ends[number].1 { continue }
      near = List
        .filled_by(halfway.size, other => other)
        .filter(other => { other != number and are_near(piece, halfway[other]) })

      check_edges(piece, near.map(other => halfway[other]))
      check_whole_way(ends[number], near.map(other => ends[other]))
    }
  }
}

fn are_near(a: Piece, b: Piece) -> Bool {
  (a.center - b.center).length() <= (a.kind.length + b.kind.length) / 2.0 + 1.0
}

// Tries set points along the piece's edges, at one moment. Only this check covers the table, and it
// has no search that could stop short.
fn check_edges(piece: Piece, others: [Piece]) {
  points = edge_points(piece)
  expect points.all(point => point.y > -slack)
  for other in others {
    axes = other.axes()
    expect not points.any(point => is_inside(point, other, axes, margin: -slack))
  }
}

// Searches for a point that's inside both pieces, all through the tick. Only this check finds a
// collision that's brief, or that falls between the set points.
fn check_whole_way(ends: (Piece, Piece), others: [(Piece, Piece)]) {
  for other in others { expect not meet_on_the_way(ends, other, slack) }
}

// Each time that nothing moves, what stands behind the street is the next word.
fn check_rests(film: Film, words: [List<Slot>]) {
  var expected = words.map(word => word) + [words[0]]
  expected.dedup()
  var word = 0
  for tick in 0..film.duration {
    if film.tracks.any(track => track[tick] != track[tick + 1]) { continue }
    standing = film.tracks.map(track => track[tick]).filter(piece => piece.center.z < street_depth)
    if not spells(standing, expected[word]) { word += 1 }
    expect word < expected.size and spells(standing, expected[word])
  }

  expect word == expected.size - 1
}

fn spells(pieces: [Piece], word: [Slot]) -> Bool {
  pieces.size == word.size and word.all(slot => pieces.any(piece => piece.coincides(slot.piece)))
}

fn check_continuity(film: Film) {
  for track in film.tracks {
    expect track.size == film.duration + 1 and track[film.duration].coincides(track[0])
    for tick in 0..film.duration {
      (now, next) = (track[tick], track[tick + 1])
      expect next.kind == now.kind and (next.center - now.center).length() < 4.0
      expect (next.spin - now.spin).abs() < 10.0 and (next.tilt - now.tilt).abs() < 10.0
    }
  }
}

// The proof is about the rests. This also counts any trip out of the courtyard between them.
fn check_least_is_fetched(film: Film, words: [List<Slot>]) {
  for word, slots in words {
    for kind in Kind.all {
      var trips = 0
      for track in film.tracks.filter(poses => poses[0].kind == kind) {
        for tick in film.rests[word]..film.rests[word + 1] {
          if track[tick + 1].center.z < street_depth <= track[tick].center.z { trips += 1 }
        }
      }

      needed = words[(word + 1) % words.size].count(slot => slot.piece.kind == kind)
      expect trips == max(needed - slots.count(slot => slot.piece.kind == kind), 0)
    }
  }
}

fn check(words: [Word]) {
  (film, slots) = (scene_of(words).film, slots_of_each(words))
  check_rests(film, slots)
  check_least_is_fetched(film, slots)
  check_continuity(film)
  check_nothing_collides(film)
}

test "any words rest as Hangul, move without jumps or collisions, and close the loop" (
  spellings: Spellings,
) {
  set_time_limit(120s)
  check(words_of(spellings))
}

test "one word, repeats, trades of place and crowded syllables rest, move and loop cleanly" {
  check(
    hangul.read_words(each("곰", "곰 곰 문", "가나 나가", "응 쀍쀍 이", "꽃 쌀 많 읊", "곰문 문곰"))
  )
}

test "a beam that passes close to a ring doesn't cut its rim between two ticks" {
  (text, rest_ticks) =
    each(("화요일 안녕하세요", 56), ("맛있어요 시장", 56), ("맛있어요 시장", 20), ("가방 어제", 56))

  check_nothing_collides(scene_from(text, rest_ticks).film)
}

test "곰 turns over on the spot, and takes its time" {
  film = scene_from("곰 문").film
  expect film.tracks.size == 10
  expect film.tracks.all(track => track.all(piece => piece.center.z == 0.0))
  expect film.tracks.all(track => track[film.duration / 2].spin == track[0].spin - 180.0)
  expect film.duration / 2 - film.rest_ticks > 5 * timing.ticks_per_second
}

// How many ticks the timber stands still for, each time that it does.
fn pauses(film: Film) -> List<Int> {
  is_still =
    List.filled_by(film.duration, tick => film.tracks.all(track => track[tick] == track[tick + 1]))
  is_still.chunks_by(still => still).filter(run => run[0]).map(run => run.size)
}

// All the pieces' poses at each tick, with the pauses cut out.
fn movement(film: Film) -> List<List<Piece>> {
  var poses = List.filled_by(film.duration + 1, tick => film.tracks.map(track => track[tick]))
  poses.dedup()
  poses
}

test "a word rests once for each time that it's given, and the loop starts in the middle of a rest" {
  expect pauses(scene_from("나 다", 56).film) == [28, 56, 28]
  expect pauses(scene_from("곰 문", 10).film) == [5, 10, 5]
  expect pauses(scene_from("날 달 달", 125).film) == [62, 250, 63]
  expect pauses(scene_from("날 달 날", 600).film) == [300, 600, 900]
}

test "any words rest for exactly the time asked, and move the same way whatever that is" (
  spellings: Spellings,
  rest_ticks: RestTicks,
) {
  set_time_limit(120s)
  words = words_of(spellings)
  slots = slots_of_each(words)
  var expected = (slots + [slots[0]]).chunks_by(word => word).map(run => run.size * rest_ticks)
  expected[0] -= rest_ticks.ceil_div(2)
  expected[expected.size - 1] -= rest_ticks / 2

  film = scene_of(words, rest_ticks).film
  expect pauses(film) == expected
  expect movement(film) == movement(scene_of(words).film)
  check_rests(film, slots)
}

test "only the roof moves as ㄴ becomes ㄷ" {
  film = scene_from("나 다").film
  moving = film.tracks.filter(track => track.any(piece => piece != track[0]))
  expect moving.map(track => track[film.duration / 2].center) == [vec3(-3.5, 12.5, 0.0)]
}

test "the marked beam can be followed from building to building, and never sits one out" {
  film = scene_from(each("곰 문 날 달 바다 부두 마당 공원", "이 쀍 응")).film
  track = film.tracks[film.marked]
  expect track.all(piece => piece.kind == :beam_11 and piece.center.z < street_depth)
  expect track.any(piece => not piece.coincides(track[0]))
}
