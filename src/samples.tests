// Words and helpers for the other modules' tests.
import vectors { vec3 }
import ./building { Slot }
import ./entries { Entry }
import ./hangul { Syllable, Word }
import ./scene { Scene }
import ./timber { Piece, Point, depth }
import ./timing { RestTicks }

// Test inputs are kept to the size of real use: a few words of a few syllables.
pub type Spelling = List<Syllable> where 1 <= it.size <= 3
pub type Spellings = List<Spelling> where 1 <= it.size <= 4

pub const usual_rest_ticks = 56

pub fn words_of(spellings: Spellings) -> List<Word> {
  spellings.map(syllables => Word { text: syllables.map(text_of).join(""), syllables })
}

pub fn text_of(syllable: Syllable) -> Text {
  index = (syllable.initial_index * 21 + syllable.vowel_index) * 28 + syllable.final_index
  "{Char.of(u32(0xAC00 + index)) else panic("a syllable is a character")}"
}

pub fn built_from(text: Str) -> List<List<Slot>> { building.slots_of_each(hangul.read_words(text)) }

pub fn entries_of(arguments: [Str]) -> List<Entry> {
  arguments.flat_map(argument => entries.read_argument(argument))
}

pub fn scene_of(words: [Word], rest_ticks: RestTicks = usual_rest_ticks) -> Scene {
  Scene(words.map(word => Entry { word }), rest_ticks)
}

pub fn scene_from(text: Str, rest_ticks: RestTicks = usual_rest_ticks) -> Scene {
  scene_of(hangul.read_words(text), rest_ticks)
}

// Whether a point is inside the wood, once that's grown by the margin. This doesn't use the planes
// that the traffic is steered by.
pub fn is_inside(point: Point, piece: Piece, axes: [Point; 3], margin: F64) -> Bool {
  [along, across, through] = axes.map(axis => (point - piece.center).dot(axis).abs() - margin)
    else panic("there are three axes")
  half = piece.kind.length / 2.0
  through < depth / 2.0
    and if piece.kind.is_ring { along.hypot(across) < half } else { along < half and across < 0.5 }
}

// Where the picture shows a piece, some way from one tick to the next.
pub fn blended(from: Piece, to: Piece, share: F64) -> Piece {
  Piece {
    ..from,
    center: from.center.mix(to.center, share),
    spin: from.spin + (to.spin - from.spin) * share,
    tilt: from.tilt + (to.tilt - from.tilt) * share,
  }
}

// The nearest point of the wood, once the margin is planed off.
fn nearest_in(piece: Piece, axes: [Point; 3], margin: F64, point: Point) -> Point {
  offset = point - piece.center
  half = vec3(piece.kind.length, piece.kind.width(), depth) / 2.0 - vec3(margin, margin, margin)
  var local = vec3(offset.dot(axes[0]), offset.dot(axes[1]), offset.dot(axes[2]))
  radius = local.x.hypot(local.y)
  if piece.kind.is_ring and radius > half.x {
    local = vec3(local.x * half.x / radius, local.y * half.x / radius, local.z)
  }

  local = local.min(half).max(-half)
  piece.center + axes[0] * local.x + axes[1] * local.y + axes[2] * local.z
}

// Looks for a point that's inside both pieces, even with half the slack planed off each. Going back
// and forth between their nearest points leads to one.
fn overlap(a: Piece, b: Piece, slack: F64) -> Bool {
  (a_axes, b_axes) = (a.axes(), b.axes())
  var point = b.center
  for _ in 0..50 {
    next = nearest_in(b, b_axes, slack * 0.6, nearest_in(a, a_axes, slack * 0.6, point))
    if is_inside(next, a, a_axes, margin: -slack / 2.0) { return true }
    if (next - point).length() < 1e-4 { return false }
    point = next
  }

  false
}

// Whether two pieces sink into each other by more than the slack, at any sixteenth of a tick. Each
// has its pose at the tick and at the next.
pub fn meet_on_the_way(a: (Piece, Piece), b: (Piece, Piece), slack: F64) -> Bool {
  for moment in 0..16 {
    share = F64(moment) / 16.0
    if overlap(blended(a.0, a.1, share), blended(b.0, b.1, share), slack) { return true }
  }

  false
}
