// Reads Hangul off standing pieces, as a person would: by their shapes and where they stand.
// It knows nothing of the tables and recipes that put them there, so it can check those.
import unicode
import vectors { vec3 }
import ./building { plot_width }
import ./solid { Solid }
import ./timber { Piece, Point }

// Pieces that are read from the SVG are only exact to about a hundredth of a beam's width.
const slack = 0.05

// Each drawing runs from the top row down, with repeated rows and columns left out.
table straight_letter(drawing: Str) -> Str {
  "## .#"               => "ㄱ"
  "#. ##"               => "ㄴ"
  "## #. ##"            => "ㄷ"
  "### ..# ### #.. ###" => "ㄹ"
  "### #.# ###"         => "ㅁ"
  "#.# ### #.# ###"     => "ㅂ"
  "## .# ## .#"         => "ㅋ"
  "## #. ## #. ##"      => "ㅌ"
  "##### .#.#. #####"   => "ㅍ"
  "#. ## #."            => "ㅏ"
  "#.# ### #.#"         => "ㅐ"
  "#. ## #. ## #."      => "ㅑ"
  "#.# ### #.# ### #.#" => "ㅒ"
  ".# ## .#"            => "ㅓ"
  ".# ## .# ## .#"      => "ㅕ"
  ".#. ###"             => "ㅗ"
  ".#.#. #####"         => "ㅛ"
  "### .#."             => "ㅜ"
  "##### .#.#."         => "ㅠ"
  else                  => "?"
}

// The other letters are legs or a ring, under a hat of straight strokes or none.
table hatted_letter(hat: Str, base: Str) -> Str {
  ""   | "ㅅ" => "ㅅ"
  "ㅡ" | "ㅅ" => "ㅈ"
  "ㅗ" | "ㅅ" => "ㅊ"
  ""   | "ㅇ" => "ㅇ"
  "ㅗ" | "ㅇ" => "ㅎ"
  _    | _    => "?"
}

// Initials and vowels that are written as more than one shape.
const compounds = "ㄱㄱ=ㄲ ㄷㄷ=ㄸ ㅂㅂ=ㅃ ㅅㅅ=ㅆ ㅈㅈ=ㅉ ㅓㅣ=ㅔ ㅕㅣ=ㅖ "
  + "ㅗㅏ=ㅘ ㅗㅐ=ㅙ ㅗㅣ=ㅚ ㅜㅓ=ㅝ ㅜㅓㅣ=ㅞ ㅜㅣ=ㅟ ㅡㅣ=ㅢ"

// Each final, with a syllable that ends in it.
const finals = "ㄱ=국 ㄱㄱ=밖 ㄱㅅ=몫 ㄴ=산 ㄴㅈ=앉 ㄴㅎ=많 ㄷ=곧 ㄹ=물 ㄹㄱ=닭 ㄹㅁ=삶 ㄹㅂ=넓 ㄹㅅ=곬 ㄹㅌ=핥 ㄹㅍ=읊 "
  + "ㄹㅎ=싫 ㅁ=곰 ㅂ=집 ㅂㅅ=값 ㅅ=옷 ㅅㅅ=있 ㅇ=강 ㅈ=낮 ㅊ=꽃 ㅋ=녘 ㅌ=밭 ㅍ=숲 ㅎ=좋"

fn look_up(pairs: Str, shapes: Str) -> Text? {
  pair = try pairs.words().first_where(entry => entry.cut('=').0 == shapes)
  "{try pair.cut('=').1}"
}

// Reads a row of plots from left to right. What can't be read comes out as a question mark.
pub fn read_word(pieces: [Piece], plot_count: Int) -> Text {
  pieces
    .sorted_by(piece => piece.center.x)
    .group_by(piece => (piece.center.x / plot_width + F64(plot_count) / 2.0).floor().to_int())
    .values()
    .map(building => read_syllable(building))
    .join("")
}

pub fn read_syllable(pieces: [Piece]) -> Text {
  shapes = touching_groups(pieces)
    .map(group => Shape { name: name_of(group), box: box_around(group) })
    .sorted_by(shape => shape.box.low.x)
  lying = shapes.filter(shape => "ㅗㅛㅜㅠㅡ".contains(shape.name))
  standing = shapes.filter(shape => "ㅏㅐㅑㅒㅓㅕㅣ".contains(shape.name))
  vowel = lying + standing
  consonants = shapes.filter(shape => not vowel.has(shape))
  final = consonants.filter(shape => vowel.all(part => part.box.is_above(shape.box)))
  initial = consonants.filter(shape => not final.has(shape))

  is_well_formed = initial.all(shape => lying.all(part => shape.box.is_above(part.box)))
    and (initial + lying).all(shape => standing.all(part => shape.box.high.x < part.box.low.x))
    and final.all(shape => shape.box.low.y < 1.0 + slack)
  if not is_well_formed { return "?" }

  // Unicode's own tables turn the letters into a syllable.
  var letters = ""
  for part in [names(initial), names(vowel)] { letters.add(look_up(compounds, part) else part) }
  if not final.is_empty() {
    example = look_up(finals, names(final)) else return "?"
    letters.push_char(unicode.nfd(example).char_list()[2])
  }

  syllable = unicode.nfkc(letters)
  if syllable.char_count() == 1 { syllable } else { "?" }
}

data Shape { name: Text, box: Outer }

fn names(shapes: [Shape]) -> Text { shapes.map(shape => shape.name).join("") }

// The corners of the upright box around something.
data Outer { low: Point, high: Point }

fn box_of(piece: Piece) -> Outer {
  extent = Solid.of(piece).extent()
  Outer { low: piece.center - extent, high: piece.center + extent }
}

fn box_around(pieces: [Piece]) -> Outer {
  var around = box_of(pieces[0])
  for box in pieces.map(box_of) {
    around = Outer { low: around.low.min(box.low), high: around.high.max(box.high) }
  }

  around
}

fn Outer.is_above(self, other: Outer) -> Bool { @low.y > other.high.y - slack }

fn Outer.touches(self, other: Outer) -> Bool {
  @low.x < other.high.x + slack
    and other.low.x < @high.x + slack
    and @low.y < other.high.y + slack
    and other.low.y < @high.y + slack
}

fn touching_groups(pieces: [Piece]) -> List<List<Piece>> {
  boxes = pieces.map(piece => {
    // The hat of ㅎ may float a beam's width over its ring.
    box = box_of(piece)
    if piece.kind == :small_ring {
      Outer { ..box, high: box.high + vec3(0.0, 1.0, 0.0) }
    } else {
      box
    }
  })

  var group_of = List.filled_by(pieces.size, index => index)
  for index, box in boxes {
    for other in 0..index {
      (kept, merged) = (group_of[other], group_of[index])
      if kept == merged or not box.touches(boxes[other]) { continue }
      group_of = group_of.map(group => if group == merged { kept } else { group })
    }
  }

  List
    .filled_by(pieces.size, index => index)
    .group_by(index => group_of[index])
    .values()
    .map(group => group.map(index => pieces[index]))
}

fn is_straight(piece: Piece) -> Bool {
  not piece.kind.is_ring and ((piece.spin + 45.0).floor_mod(90.0) - 45.0).abs() < 0.2
}

fn name_of(pieces: [Piece]) -> Text {
  (hat, base) = (pieces.filter(is_straight), pieces.filter(piece => not is_straight(piece)))
  hat_name = if hat.is_empty() { "" } else { name_of_straight(hat) }
  if base.is_empty() { return hat_name }
  if not hat.is_empty() and not box_around(hat).is_above(box_around(base)) { return "?" }

  is_ring = base.size == 1 and base[0].kind.is_ring
  hatted_letter(hat_name, if is_ring { "ㅇ" } else if are_legs(base) { "ㅅ" } else { "?" })
}

fn name_of_straight(pieces: [Piece]) -> Text {
  boxes = pieces.map(box_of)
  xs = middles(boxes.flat_map(box => [box.low.x, box.high.x][..]))
  ys = middles(boxes.flat_map(box => [box.low.y, box.high.y][..])).reversed()
  var columns = xs.map(x => ys.map(y => {
    boxes.any(box => box.low.x < x < box.high.x and box.low.y < y < box.high.y)
  }))

  columns.dedup()
  var rows: List<Text> = List.filled_by(ys.size, row => {
    columns.map(column => if column[row] { "#" } else { "." }).join("")
  })

  rows.dedup()
  if rows != ["#"] { return straight_letter(rows.join(" ")) }

  size = box_around(pieces).high - box_around(pieces).low
  if size.x > size.y { "ㅡ" } else { "ㅣ" }
}

// Returns a value between each edge and the next.
fn middles(edges: [F64]) -> List<F64> {
  sorted = edges.sorted_by(edge => edge)
  var found = List<F64>()
  for index in 1..sorted.size {
    if sorted[index] - sorted[index - 1] > slack {
      found.push((sorted[index] + sorted[index - 1]) / 2.0)
    }
  }

  found
}

// Whether two strokes stand level with their feet apart, and the right one leans on the left.
fn are_legs(pieces: [Piece]) -> Bool {
  left = leg(pieces.filter(piece => piece.spin.floor_mod(180.0) < 90.0)) else return false
  right = leg(pieces.filter(piece => piece.spin.floor_mod(180.0) > 90.0)) else return false
  along = (left.top - left.foot).normalize() else return false
  right.foot.x - left.foot.x > 3.0
    and (right.foot.y - left.foot.y).abs() < slack
    and right.top.y < left.top.y + slack
    and (right.top - left.foot).cross(along).length() < 1.0
}

data Leg { foot: Point, top: Point }

// Returns none unless the beams lie end to end in one line.
fn leg(pieces: [Piece]) -> Leg? {
  beams = pieces.sorted_by(piece => piece.center.y).map(piece => {
    half = piece.axes()[0] * (piece.kind.length / 2.0)
    upward = if half.y > 0.0 { half } else { -half }
    Leg { foot: piece.center - upward, top: piece.center + upward }
  })

  whole = Leg { foot: try beams.first()?.foot, top: try beams.last()?.top }
  for index in 1..beams.size {
    if (beams[index].foot - beams[index - 1].top).length() > slack { return none }
  }

  length = pieces.sum(piece => piece.kind.length)
  if (whole.top - whole.foot).length() > length - slack { whole } else { none }
}
