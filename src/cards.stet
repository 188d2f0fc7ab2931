// Paper cards that say how each word is said and what it means. They lie in rows in front of
// everything else on the table, so they neither hide anything nor are hidden.
import markup
import unicode
import vectors { Vec2, vec2, vec3 }
import ./entries { Entry }
import ./ids
import ./layers { Bounds }
import ./marker { Station }
import ./solid { world_axes }
import ./view { Spot, camera, number }

// Lengths here are in the pixels of a picture this wide, so cards are as legible beside a large
// model as beside a small one.
const picture_width = 1200.0

const margin = 40.0
const gap = 24.0
const padding = 22.0
const least_width = 150.0
const top_band = 28.0  // left blank for the marker
const reading_size = 22.0
const meaning_size = 20.0

// A position on the table, with x along a row and y toward the viewer.
type Place = Vec2<F64>

// What one pixel of each comes to in the picture. The camera would flatten the lettering, so cards
// are made long, as the words on a road are.
const along = camera.spot(world_axes[0]) / camera.right.length()
const toward = camera.spot(world_axes[2]) / camera.down.z

// The table's depth runs down to the left. Going this far right for each step cancels that.
const lean = -toward.x / along.x

// `baseline` is measured from the card's far edge.
data Line { text: Text, size: F64, baseline: F64, color: Text }

// The viewer's font isn't known, so each line is set to the width that a typewriter would give it.
fn Line.width(self) -> F64 { 0.6 * @size * F64(max(unicode.display_width(@text), 1)) }

// A line has room for one accent on a letter. This is what a taller pile needs, above and below.
fn room_for_accents(text: Str, size: F64) -> F64 {
  piles = unicode.graphemes(text).map(letter => {
    letter.char_list().count(char => unicode.category(char) is :nonspacing_mark | :enclosing_mark)
  })

  0.4 * size * F64(max(piles.max() else 0, 1) - 1)
}

data Card { lines: List<Line>, size: Place }

fn Card.of(entry: Entry) -> Card {
  var bottom = top_band + 1.3 * reading_size
  var lines: List<Line> = [
    Line {
      text: entry.reading(),
      size: reading_size,
      baseline: top_band + reading_size,
      color: "#8c2f1b",
    },
  ]

  if entry.meaning is some(text) {
    room = room_for_accents(text, meaning_size)
    lines.push(Line {
      text,
      size: meaning_size,
      baseline: bottom + room + 1.1 * meaning_size,
      color: "#26221c",
    })

    bottom += 2.0 * room + 1.5 * meaning_size
  }

  widest = lines.map(line => line.width()).max() else panic("a card has a reading")
  Card { lines, size: vec2(max(widest + 2.0 * padding, least_width), bottom + padding / 2.0) }
}

// The cards as they're laid out. All are cut to one size, and the first has a corner at `origin`.
pub type Spread {
  cards: List<Card>,
  size: Place,
  columns: Int,
  origin: Spot,
  pub readonly pixel: F64,
}

// Centers the cards across the frame, where they're nearer than the z of `back`.
pub fn lay_out(entries: [Entry], frame: Bounds, back: F64) -> Spread {
  require not entries.is_empty()

  cards = entries.map(entry => Card.of(entry))
  var size = cards[0].size
  for card in cards { size = size.max(card.size) }

  // Rows are as few as will do, and then as even.
  room = picture_width - 2.0 * margin
  var most = 1
  while row_width(size, most + 1) <= room { most += 1 }
  columns = cards.size.ceil_div(cards.size.ceil_div(most))

  // Only the reading of a very long word makes one card too wide, and then everything shrinks.
  width = row_width(size, columns)
  pixel = (frame.high.x - frame.low.x) / max(picture_width, width + 2.0 * margin)
  left = (frame.low.x + frame.high.x) / 2.0 - (width / 2.0 + toward.x * size.y) * pixel
  start = camera.spot(vec3(0.0, 0.0, back)) + toward * (gap * pixel)
  Spread { cards, size, columns, origin: start + along * ((left - start.x) / along.x), pixel }
}

// How much of the picture's width a row takes.
fn row_width(size: Place, columns: Int) -> F64 {
  along.x * (F64(columns) * (size.x + gap) - gap) - toward.x * size.y
}

// Finds a place on a card in the picture. Each row lies straight below the one before.
fn Spread.spot(self, card: Int, place: Place) -> Spot {
  down = F64(card / @columns) * (@size.y + gap)
  across = F64(card % @columns) * (@size.x + gap) + lean * down
  @origin + (along * (across + place.x) + toward * (down + place.y)) * @pixel
}

// The marker keeps to the cards' blank bands, and changes rows where it's left of every card.
pub fn Spread.stations(self) -> List<Station> {
  lane = top_band / 2.0
  List.filled_by(@cards.size, card => Station {
    stand: @spot(card, vec2(@size.x / 2.0, lane)),
    row_end: @spot(card - card % @columns, vec2(-lean * @size.y - 8.0, lane)),
  })
}

// How far down the picture has to reach.
pub fn Spread.bottom(self) -> F64 {
  corners = List.filled_by(@cards.size, card => @spot(card, @size).y)
  (corners.max() else panic("there are no cards")) + gap * @pixel
}

pub fn Spread.draw(self) -> Html {
  cards = List.filled_by(@cards.size, card => @draw_card(card))
  """
    <g id="{ids.prefix}cards" font-family="DejaVu Sans Mono, Menlo, Consolas, monospace" text-anchor="middle">
    {cards}</g>

    """
}

fn Spread.draw_card(self, card: Int) -> Html {
  corner = @spot(card, vec2(0.0, 0.0))
  axes = [along.x, along.y, toward.x, toward.y].map(value => number(value * @pixel, 4)).join(" ")
  (width, height, rule) = (number(@size.x), number(@size.y), top_band - 3.0)

  // Without the style, a viewer would close up spaces and take Arabic for left-to-right text.
  lines: List<Html> = @cards[card].lines.map(line => {
    "<text x='{number(@size.x / 2.0)}' y='{number(line.baseline)}' font-size='{line.size}' fill='{line.color}' textLength='{number(line.width())}' lengthAdjust='spacingAndGlyphs' xml:space='preserve' style='white-space:pre;unicode-bidi:plaintext'>{line.text}</text>"
  })

  """
    <g transform="matrix({axes} {number(corner.x)} {number(corner.y)})"><rect x="3" y="2" width="{width}" height="{height}" fill="#3a2816" opacity=".45"/><rect width="{width}" height="{height}" fill="#faf4e4"/><path d="M0 {rule} {width} {rule}" stroke="#e3a79a"/>{lines}</g>

    """
}
