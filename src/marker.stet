// The brass weight that stands on the resting word's card, and slides to the next.
import markup
import ./ids
import ./keyframes { Keys, transformed }
import ./timing { RestTicks, ease }
import ./view { Spot, number }

// Where the marker stands on a card, and where it leaves that card's row for another.
pub data Station { stand: Spot, row_end: Spot }

// Where a word repeats, the slide comes out of the rests, and takes no more than half of one.
const max_repeat_ticks = 15

// Returns the marker's spot at each tick of a film with these rests.
pub fn track(rests: [Int], rest_ticks: RestTicks, stations: [Station]) -> List<Spot> {
  require rests.size == stations.size + 1, stations.size > 0
  require rests[0] == 0,
    every word in 0..stations.size { rests[word] + rest_ticks <= rests[word + 1] }

  // It has a spot at every tick, and is home as the loop closes.
  claim result.size == rests[stations.size] + 1
  claim identical(result[0], stations[0].stand) and identical(result[result.size - 1], result[0])
  claim every word in 0..stations.size { keeps_to_cards(result, rests, rest_ticks, stations, word) }

  var spots: List<Spot> = [stations[0].stand]
  for word, from in stations {
    invariant spots.size == rests[word] + 1 and identical(spots[0], stations[0].stand)
    invariant identical(spots[rests[word]], stations[word % stations.size].stand)
    invariant every done in 0..word { keeps_to_cards(spots, rests, rest_ticks, stations, done) }

    to = stations[(word + 1) % stations.size]
    spots.append(change(from, to, rests[word + 1] - rests[word], rest_ticks))
  }

  spots
}

// Whether it stays on the word's card after the middle of that word's rest, and is on the next card
// as long before the middle of the next.
spec fn keeps_to_cards(
  spots: [Spot],
  rests: [Int],
  rest_ticks: Int,
  stations: [Station],
  word: Int,
) -> Bool {
  0 <= word < stations.size
    and word + 1 < rests.size
    and 0 <= rests[word] <= rests[word + 1] < spots.size
    and every tick in rests[word]..=rests[word + 1] {
      stay = least_stay(rests[word + 1] - rests[word], rest_ticks)
      (tick > rests[word] + stay or identical(spots[tick], stations[word].stand))
        and (tick < rests[word + 1] - stay
          or identical(spots[tick], stations[(word + 1) % stations.size].stand))
    }
}

// That's half a rest. If there's no time between the rests for timber to move, it's half of what's
// left after 1.5 seconds, or after half the rest if that leaves more.
spec fn least_stay(ticks: Int, rest_ticks: Int) -> Int {
  if ticks > rest_ticks { rest_ticks / 2 } else { max(rest_ticks - 15, (rest_ticks + 1) / 2) / 2 }
}

// The spots after the middle of one rest, up to the middle of the next.
fn change(from: Station, to: Station, ticks: Int, rest_ticks: RestTicks) -> List<Spot> {
  require ticks >= rest_ticks
  claim result.size == ticks
  claim every index, spot in result {
    (index >= least_stay(ticks, rest_ticks) or identical(spot, from.stand))
      and (index + 1 < ticks - least_stay(ticks, rest_ticks) or identical(spot, to.stand))
  }

  timber_ticks = ticks - rest_ticks
  duration = if timber_ticks > 0 { timber_ticks } else { min(max_repeat_ticks, rest_ticks / 2) }
  start = (ticks - duration) / 2
  List.filled_by(ticks, index => {
    elapsed = index + 1 - start
    if elapsed <= 0 { return from.stand }
    if elapsed >= duration { return to.stand }
    along(way(from, to), elapsed, duration)
  })
}

// The corners of a way that crosses no lettering.
fn way(from: Station, to: Station) -> List<Spot> {
  if from == to { return [from.stand] }
  if from.row_end == to.row_end { return [from.stand, to.stand] }
  [from.stand, from.row_end, to.row_end, to.stand]
}

// Each leg gets a whole number of ticks, since blending between ticks would cut a corner.
fn along(corners: [Spot], tick: Int, duration: Int) -> Spot {
  require duration >= corners.size

  legs = List.filled_by(corners.size - 1, at => corners[at + 1] - corners[at])
  length = legs.sum(leg => leg.length())
  var spot = corners[0], covered = 0.0, start = 0
  for at, leg in legs {
    covered += leg.length()
    share = (F64(duration - legs.size) * covered / length).round().to_int()
      else panic("a way has a length")
    end = at + 1 + share
    spot += leg * ease(tick, start, end - start)
    start = end
  }

  spot
}

// `pixel` is the size that the cards are drawn at.
pub fn draw(spots: [Spot], pixel: F64) -> Html {
  scale = number(pixel, 4)
  weight: Html = """
    <g transform="matrix({scale} 0 0 {scale} 0 0)" stroke="#5e4410" stroke-width=".7"><ellipse cx="5" cy="-1" rx="16" ry="7" fill="#3a2816" stroke="none" opacity=".3"/><path d="M-13 0C-13 8 13 8 13 0L13 -14 -13 -14Z" fill="url(#{ids.prefix}brass)"/><ellipse cy="-14" rx="13" ry="6" fill="#f0d079"/><path d="M-3 -14C-3 -12 3 -12 3 -14L2 -22 -2 -22Z" fill="url(#{ids.prefix}brass)"/><ellipse cy="-24" rx="6" ry="5.5" fill="url(#{ids.prefix}brass)"/></g>
    """
  """
    <linearGradient id="{ids.prefix}brass"><stop stop-color="#c2952e"/><stop offset=".3" stop-color="#fbe9a6"/><stop offset=".6" stop-color="#c99a2f"/><stop offset="1" stop-color="#7d5a14"/></linearGradient>
    <g id="{ids.prefix}marker">{transformed(:translate, Keys.of(spots.map(spot => "{number(spot.x)} {number(spot.y)}")), weight)}</g>

    """
}
