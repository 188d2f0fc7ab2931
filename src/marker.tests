// The marker as a viewer sees it in the SVG.
import vectors
import ./building
import ./courtyard
import ./entries { Entry }
import ./picture
import ./player { Player, are_apart }
import ./samples { Spellings, entries_of, usual_rest_ticks, words_of }
import ./scene { Scene }

// How long the marker takes to move on where a word repeats.
fn repeat_slide(rest_ticks: RestTicks) -> Int {
  if rest_ticks < 30 { rest_ticks / 2 } else { 15 }
}

// The marker stands on each card in turn for `least` ticks or more, and ends where it began.
// Returns the card that it's standing on, or has just left, as each tick begins.
fn check_stands(player: Player, feet: [Spot], count: Int, least: Int) -> List<Int> {
  cards = player.cards()
  runs =
    List.filled_by(player.duration, tick => tick).chunks_by(tick => feet[tick] == feet[tick + 1])
  var last_card = List<Int>(), waits = List<Int>()
  for run in runs {
    // A slide begins and ends too slowly to show in every tick. The first card's wait is in two
    // parts, which may be as short as that.
    is_at_end = run.has(0) or run.has(player.duration - 1)
    if feet[run[0]] == feet[run[0] + 1] and (run.size > 3 or is_at_end) {
      expect cards[waits.size % count].has(feet[run[0]])
      waits.push(run.size)
    }

    last_card.grow_by(run.size, (waits.size - 1) % count)
  }

  expect waits.size == count + 1 and feet[player.duration] == feet[0]
  expect waits[0] + waits[count] >= least and waits[1..count].all(wait => wait >= least)
  last_card
}

// It's checked between the ticks too, where it could cut a corner.
fn check_clear(player: Player) {
  lines = player.cards().flat_map(card => card.lines)
  for tick in 0..player.duration {
    ((from, outline), (to, _)) = (player.marker(tick), player.marker(tick + 1))
    steps = if from == to { 1 } else { 20 }
    for step in 0..steps {
      moved = outline.map(spot => spot + (to - from) * (F64(step) / F64(steps)))
      expect moved.all(spot => player.is_in_frame(spot))
      expect lines.all(line => are_apart(moved, line.corners))
    }
  }
}

fn check(given: [Entry], rest_ticks: RestTicks) {
  scene = Scene(given, rest_ticks)
  player = Player(picture.draw(scene, has_cards: true))
  if given.size == 1 {
    expect player.duration == 0 and player.cards()[0].has(player.marker(0).0)
    return
  }

  feet = List.filled_by(player.duration + 1, tick => player.marker(tick).0)
  last_card = check_stands(player, feet, given.size, least: rest_ticks - repeat_slide(rest_ticks))
  check_clear(player)

  // The film says when the timber is still, and what it spells then.
  words = building.slots_of_each(given.map(entry => entry.word))
  (tracks, rests) = (scene.film.tracks, scene.film.rests)
  expect player.duration == tracks[0].size - 1
  for tick in 0..player.duration {
    (card, leaving) = (last_card[tick], rests.partition_point(rest => rest <= tick) - 1)
    is_repeat = given[leaving].word == given[(leaving + 1) % given.size].word
    if tracks.all(poses => poses[tick] == poses[tick + 1]) {
      expect words[card].all(slot => tracks.any(poses => poses[tick].coincides(slot.piece)))
      expect tracks.count(poses => poses[tick].center.z < courtyard.street_depth)
        == words[card].size
      expect is_repeat or feet[tick] == feet[tick + 1]
    } else {
      expect not is_repeat
    }
  }
}

test "the marker is at the card of the resting word, whichever words repeat" (
  spellings: Spellings,
  repeats: u8,
  rest_ticks: RestTicks,
) {
  set_time_limit(120s)
  words = words_of(spellings)
  repeated = Int(repeats) % (words.size + 1)

  // The last case repeats the first word at the end.
  order = if repeated < words.size {
    words[..=repeated] + words[repeated..]
  } else {
    words + [words[0]]
  }

  for ticks in [usual_rest_ticks, rest_ticks] { check(order.map(word => Entry { word }), ticks) }
}

test "the marker is at the right card for one word, nothing but repeats, and several rows" {
  wide = "={"熊".repeat(24)}"
  arguments: List<Text> = each(
    ["곰"],
    ["눈=eye", "눈=snow"],
    ["곰 문 날 달 바다 부두 마당 공원"],
    ["눈=eye", "눈=snow", "비=rain & <mist>", "눈=bud"],
    ["아 아 아 아 아 아 아 우 우 우 우 아"],
    ["곰{wide}", "곰=Z{"\u{301}".repeat(23)}", "문{wide}", "곰"],
  )
  check(entries_of(arguments.map(argument => argument[..])), each(10, 29, 56))
}

test "a slide takes all of its time, and never goes much faster than its average" (
  ticks: u8,
  rows: u8,
) {
  from = Station { stand: vectors.vec2(900.0, 0.0), row_end: vectors.vec2(0.0, 0.0) }
  down = 120.0 * F64(rows)
  to = Station { stand: vectors.vec2(150.0, down), row_end: vectors.vec2(0.0, down) }
  (moving, length) =
    (if ticks < 10 { 0 } else { Int(ticks) }, if rows == 0 { 750.0 } else { 1050.0 + down })

  spots = [from.stand] + change(from, to, usual_rest_ticks + moving, usual_rest_ticks)
  steps = List.filled_by(spots.size - 1, tick => (spots[tick + 1] - spots[tick]).length())
  sliding = steps.filter(step => step > 0.0)
  expect sliding.size == if moving == 0 { 15 } else { moving }
  expect sliding.sum().is_near(length, 0.001)
  expect sliding.all(step => step < 2.0 * length / F64(sliding.size))
}

test "at every rest, it slides just while the timber moves, or for its set time on a repeat" {
  (moving, down) = (each(0, 37, 68), each(0.0, 120.0))
  from = Station { stand: vectors.vec2(900.0, 0.0), row_end: vectors.vec2(0.0, 0.0) }
  to = Station { stand: vectors.vec2(150.0, down), row_end: vectors.vec2(0.0, down) }
  for rest_ticks in 10..=600 {
    spots = [from.stand] + change(from, to, rest_ticks + moving, rest_ticks)
    runs = List
      .filled_by(spots.size - 1, tick => spots[tick] == spots[tick + 1])
      .chunks_by(is_still => is_still)
      .map(run => run.size)

    sliding = if moving == 0 { repeat_slide(rest_ticks) } else { moving }
    standing = rest_ticks + moving - sliding
    expect runs == [standing / 2, sliding, standing.ceil_div(2)]
  }
}
