// The brass weight that stands on the resting word's card, and slides to the next.
import markup
import ./film { rest_ticks }
import ./keyframes { Keys, transformed }
import ./routes { ease }
import ./view { Spot, number }

// Where the marker stands on a card, and where it leaves that card's row for another.
pub data Station { stand: Spot, row_end: Spot }

// Where a word repeats, the slide comes out of the rests, and has to leave four seconds of each.
const repeat_ticks = 15

// Returns the marker's spot at each tick of a film with these rests.
pub fn track(rests: [Int], stations: [Station]) -> List<Spot> {
  var spots: List<Spot> = [stations[0].stand]
  for word, from in stations {
    spots.append(change(from, stations[(word + 1) % stations.size], rests[word + 1] - rests[word]))
  }

  spots
}

// The spots after the middle of one rest, up to the middle of the next.
fn change(from: Station, to: Station, ticks: Int) -> List<Spot> {
  timber_ticks = ticks - rest_ticks
  duration = if timber_ticks > 0 { timber_ticks } else { repeat_ticks }
  start = (ticks - duration) / 2
  List.filled_by(ticks, index => {
    elapsed = index + 1 - start
    if elapsed <= 0 { return from.stand }
    if elapsed >= duration { return to.stand }
    along(way(from, to), elapsed, duration)
  })
}

// The corners of a way that crosses no lettering.
fn way(from: Station, to: Station) -> List<Spot> {
  if from == to { return [from.stand] }
  if from.row_end == to.row_end { return [from.stand, to.stand] }
  [from.stand, from.row_end, to.row_end, to.stand]
}

// Each leg gets a whole number of ticks, since blending between ticks would cut a corner.
fn along(corners: [Spot], tick: Int, duration: Int) -> Spot {
  require duration >= corners.size

  legs = List.filled_by(corners.size - 1, at => corners[at + 1] - corners[at])
  length = legs.sum(leg => leg.length())
  var spot = corners[0], covered = 0.0, start = 0
  for at, leg in legs {
    covered += leg.length()
    share = (F64(duration - legs.size) * covered / length).round().to_int()
      else panic("a way has a length")
    end = at + 1 + share
    spot += leg * ease(tick, start, end - start)
    start = end
  }

  spot
}

// `pixel` is the size that the cards are drawn at.
pub fn draw(spots: [Spot], pixel: F64) -> Html {
  scale = number(pixel, 4)
  weight: Html = """
    <g transform="matrix({scale} 0 0 {scale} 0 0)" stroke="#5e4410" stroke-width=".7"><ellipse cx="5" cy="-1" rx="16" ry="7" fill="#3a2816" stroke="none" opacity=".3"/><path d="M-13 0C-13 8 13 8 13 0L13 -14 -13 -14Z" fill="url(#brass)"/><ellipse cy="-14" rx="13" ry="6" fill="#f0d079"/><path d="M-3 -14C-3 -12 3 -12 3 -14L2 -22 -2 -22Z" fill="url(#brass)"/><ellipse cy="-24" rx="6" ry="5.5" fill="url(#brass)"/></g>
    """
  """
    <linearGradient id="brass"><stop stop-color="#c2952e"/><stop offset=".3" stop-color="#fbe9a6"/><stop offset=".6" stop-color="#c99a2f"/><stop offset="1" stop-color="#7d5a14"/></linearGradient>
    <g id="marker">{transformed(:translate, Keys.of(spots.map(spot => "{number(spot.x)} {number(spot.y)}")), weight)}</g>

    """
}
