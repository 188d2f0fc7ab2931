import ./hangul
import ./reader
import ./samples { every_syllable, text_of }
import ./solid { Solid, Sweep, world_axes }
import ./timber { Point, rounding }

fn letters_of(text: Str) -> List<Letter> { build(hangul.read_words(text)[0].syllables[0]) }

fn covers(piece: Piece, point: Point) -> Bool {
  offset = point - piece.center
  if piece.kind.is_ring {
    return (piece.kind.length / 2.0 - offset.length() - 0.5).abs() < 0.5
  }

  axes = piece.axes()
  offset.dot(axes[0]).abs() < piece.kind.length / 2.0 and offset.dot(axes[1]).abs() < 0.5
}

// Draws the building from the front, with a character for each square of one beam's width.
fn elevation(text: Str) -> Text {
  pieces = letters_of(text).flat_map(letter => letter.pieces)
  var rows = List<Text>()
  for y in reverse 0..21 {
    var row = ""
    for x in -9..=9 {
      point = vec3(F64(x) - 0.1, F64(y) + 0.4, 0.0)
      row.add(if pieces.any(piece => covers(piece, point)) { "#" } else { "." })
    }

    if row.contains("#") or not rows.is_empty() { rows.push(row) }
  }

  rows.join("\n")
}

test "곰 stands on ㅁ" {
  expect elevation("곰") == """
    ....###########....
    ..............#....
    ..............#....
    ..............#....
    ..............#....
    ..............#....
    ...................
    ...................
    .........#.........
    .........#.........
    .........#.........
    .#################.
    ...................
    ...................
    ....###########....
    ....#.........#....
    ....#.........#....
    ....#.........#....
    ....#.........#....
    ....#.........#....
    ....###########....
    """
}

test "뗣 has two consonants on each floor" {
  expect elevation("뗣") == """
    ................#..
    .#####.#####....#..
    .#.....#........#..
    .#.....#.....####..
    .#.....#........#..
    .#.....#........#..
    .#.....#........#..
    .#.....#.....####..
    .#.....#........#..
    .#####.#####....#..
    ................#..
    ...................
    ...................
    ..#######.#.....#..
    ........#.#.....#..
    ........#.#######..
    ..#######.#.....#..
    ..#.......#.....#..
    ..#.......#.....#..
    ..#######.#######..
    """
}

fn least(pieces: [Piece], axis: Point) -> F64 {
  pieces.map(piece => piece.center.dot(axis) - Solid.of(piece).reach(axis)).min()
    else panic("empty")
}

// The clear distance from one letter to another that lies farther along the axis.
fn gap(first: Letter, second: Letter, axis: Point) -> F64 {
  least(second.pieces, axis) + least(first.pieces, -axis)
}

test "in every syllable, the letters stand apart in reading order, inside the plot" {
  (right, up) = (world_axes[0], world_axes[1])
  for syllable in every_syllable() {
    built = build(syllable)
    for index, letter in built {
      expect least(letter.pieces, right) > -10.5 and least(letter.pieces, -right) > -10.5
      expect least(letter.pieces, up) > -rounding
      if letter.role == :final { expect least(letter.pieces, up) < 1.0 + rounding }

      for earlier in built[..index] {
        is_below = gap(letter, earlier, up) > 0.9
        is_beside = gap(earlier, letter, right) > 0.4
        is_standing =
          syllable.vowel().standing is not none and index == built.size - syllable.final().size - 1
        expect if letter.role == earlier.role or is_standing { is_beside } else { is_below }
      }
    }
  }
}

test "every syllable's building reads as that very character" {
  for text in every_syllable().map(text_of) {
    expect reader.read_syllable(letters_of(text).flat_map(letter => letter.pieces)) == text
  }
}

test "a building can't be read as its syllable once a large piece is missing, or it's mirrored" {
  text = each("교", "틀", "쌀", "꽃", "훼", "읊")
  pieces = letters_of(text).flat_map(letter => letter.pieces)
  mirrored = pieces.map(piece => {
    Piece { ..piece, center: Point { ..piece.center, x: -piece.center.x }, spin: -piece.spin }
  })

  expect reader.read_syllable(mirrored) != text
  for missing in pieces.filter(piece => piece.kind == :beam_11 or piece.kind.is_ring) {
    expect reader.read_syllable(pieces.filter(piece => piece != missing)) != text
  }
}

test "no two syllables are built alike" {
  var seen = Set<List<Text>>()
  for syllable in every_syllable() {
    pieces = build(syllable).flat_map(letter => letter.pieces)
    seen.add(
      pieces.map(piece => "{piece.kind} {piece.center.x} {piece.center.y} {piece.spin}").sorted()
    )
  }

  expect seen.size == 11172
}

test "a word's buildings stand left to right on the middle plots" {
  slots = slots_of(hangul.read_words("므므")[0], 4)
  bars = slots.filter(slot => slot.role == :vowel and slot.piece.kind == :beam_11)
  expect bars.map(slot => (slot.syllable, slot.letter, slot.piece.center.x))
    == [(0, 1, -12.0), (1, 3, 12.0)]
}

test "a word that can't be centered stands just left of the middle" {
  slots = slots_of(hangul.read_words("므")[0], 4)
  expect slots.first_where(slot => slot.piece.kind == :beam_11)?.piece.center.x == -12.0
}

test "there's a plot for each syllable of the longest word" {
  expect plot_count_for(hangul.read_words("곰")) == 1
  expect plot_count_for(hangul.read_words("바다 대한민국 곰")) == 4
}
