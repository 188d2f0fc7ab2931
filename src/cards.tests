import ./entries { Meaning }
import ./picture
import ./player { PaperCard, Player, are_apart }
import ./samples { Spelling, Spellings, entries_of, scene_of, words_of }

// Where a spot would be on the table, as its x and z.
fn on_table(spot: Spot) -> Place {
  (x, z) = (camera.spot(world_axes[0]), camera.spot(world_axes[2]))
  vec2(spot.cross(z), x.cross(spot)) / x.cross(z)
}

// A card is to the right of the one before, or begins a new row in front of it.
fn follows(card: PaperCard, before: PaperCard) -> Bool {
  (start, end) = (on_table(card.corners[0]), on_table(before.corners[2]))
  start.y > end.y or (start.x > end.x and start.y.is_near(on_table(before.corners[0]).y, 0.1))
}

fn check_cards(player: Player, given: [Entry]) {
  found = player.cards()
  expect found.map(card => card.lines.map(line => line.text)) == given.map(entry => entry.lines())
  is_ordinary = given.all(entry => entry.word.syllables.size <= 5)
  for at, card in found {
    expect card.corners.all(corner => player.is_in_frame(corner))
    expect at == 0 or follows(card, found[at - 1])
    expect found[..at].all(other => are_apart(card.corners, other.corners))
    if card.lines is [reading, meaning] { expect are_apart(reading.corners, meaning.corners) }
    for line in card.lines {
      expect line.corners.all(corner => card.has(corner))
      expect line.size * 1200.0 / player.width() >= 14.0 or not is_ordinary
    }
  }
}

// Lays the cards out before an empty frame, which is much quicker than filming the words.
fn alone(given: [Entry], width: F64) -> Player {
  spread =
    lay_out(given, Bounds { low: vec2(-0.6 * width, 0.0), high: vec2(0.4 * width, 9.0) }, 40.0)
  Player(
    "<svg viewBox='{-0.6 * width} -999 {width} {spread.bottom() + 999.0}'><defs></defs>{spread.draw().xml()}</svg>"
  )
}

type Meant = List<(Spelling, Text)> where 1 <= it.size <= 14

test "any cards lie apart and in order, each with its lettering inside and legible" (meant: Meant) {
  given = meant.map(((spelling, text)) => Entry {
    word: words_of([spelling])[0],
    meaning: Meaning.of(text),
  })

  check_cards(alone(given, each(560.0, 1700.0)), given)
}

test "the widest and tallest cards lie apart and hold their lettering, however many there are" {
  argument = each(
    "아",
    "곰/{"W".repeat(40)}",
    "쬉쬉쬉쬉쬉={"熊".repeat(24)}",
    "곰/{"m".repeat(40)}=Z{"\u{301}".repeat(23)}",
  )
  given = entries_of(List.filled(each(1, 2, 7, 12, 40), argument[..]))
  check_cards(alone(given, 1700.0), given)
}

test "a reading too long for the picture makes the cards smaller" {
  given = entries_of(["쬉".repeat(60), "곰=bear"])
  check_cards(alone(given, 15000.0), given)
}

test "a pile of accents gets room above and below" {
  [plain, piled] = entries_of(["곰=e\u{301}e\u{301}", "곰=e\u{301}\u{301}\u{301}"])
      .map(entry => Card.of(entry))
    else panic("there are two")
  expect (piled.lines[1].baseline - plain.lines[1].baseline).is_near(16.0, 0.01)
  expect (piled.size.y - plain.size.y).is_near(32.0, 0.01)
}

test "markup in a meaning is only lettering" {
  given = entries_of(["곰={each("</text><script>", "&amp; ]]> <!--", "'a'  \"b\"", "\{x}")}"])
  check_cards(alone(given, 560.0), given)
}

test "timber, people and shadows stay behind every card" (spellings: Spellings) {
  set_time_limit(120s)
  scene = scene_of(words_of(spellings))
  player = Player(picture.draw(scene, has_cards: true))
  check_cards(player, scene.entries)

  back = on_table(player.cards()[0].corners[0]).y
  for tick in 0..=player.duration by 5 {
    marks = player.things(tick).flat_map(thing => thing.marks)
      + player.shadows(tick).flat_map(shadow => shadow)
    expect marks.all(mark => mark.points.all(spot => on_table(spot).y < back - 1.0))
  }
}
