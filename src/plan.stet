// Says where every piece stands in each word, and which pieces move together to the next.
import ./berths { Berth }
import ./building { Slot }
import ./journeys { Lineup, Stop }
import ./links { Assembly }
import ./showpiece
import ./timber { Kind, Piece }

// Pieces that move as one, by their numbers.
pub data Shift { pieces: List<Int>, turn: F64 }

pub data Stage {
  // Where each piece stands in this word, or none if it waits in the courtyard.
  places: List<Piece?>,
  // How the pieces that are also in the next word get there.
  shifts: List<Shift>,
}

// There's a stage for each word, and the first follows the last.
pub data Plan { kinds: List<Kind>, stages: List<Stage> }

// How one word would best become the next, if no piece had to come home.
data Proposal { assemblies: List<Assembly>, is_showpiece: Bool }

pub fn for_words(words: [List<Slot>]) -> Plan {
  require not words.is_empty()
  claim result.is_thrifty()

  proposals = List.filled_by(words.size, word => {
    (from, to) = (words[word], words[(word + 1) % words.size])
    Proposal { assemblies: links.between(from, to), is_showpiece: showpiece.is_between(from, to) }
  })

  stops = stops_of(berths.for_words(words), proposals)
  lineups = journeys.follow(stops)
  stages = List.filled_by(words.size, word => stage_of(lineups[word], lineups[word + 1]))
  plan = Plan { kinds: stops[0].berths.map(berth => berth.kind), stages }
  if not plan.is_thrifty() { panic("the plan fetches timber that it doesn't need") }
  plan
}

// There's a stop at each word, and then one at the first word again.
fn stops_of(by_word: [List<Berth>], proposals: [Proposal]) -> List<Stop> {
  proved require by_word.size > 0, proposals.size == by_word.size
  claim never panics
  claim result.size == by_word.size + 1 and identical(result[by_word.size].berths, by_word[0])
  claim every word, list in by_word { identical(result[word].berths, list) }

  var stops: List<Stop> = [Stop { berths: by_word[0] }]
  for word, proposal in proposals {
    invariant stops.size == word + 1
    invariant every at, stop in stops {
      identical(stop.berths, by_word[if at == by_word.size { 0 } else { at }])
    }

    stops.push(Stop {
      berths: by_word[(word + 1) % by_word.size],
      assemblies: proposal.assemblies,
      is_showpiece: proposal.is_showpiece,
    })
  }

  stops
}

fn stage_of(lineup: Lineup, next: Lineup) -> Stage {
  places = List.filled_by(lineup.arrivals.size, piece => lineup.berth(piece).piece)
  var shifts = next.stop.assemblies.map(assembly => Shift { pieces: [], turn: assembly.turn })
  for piece, arrival in next.arrivals {
    if arrival.assembly is some(number) {
      shifts[number].pieces.push(piece)
    } else if places[piece] is some(from) and next.berth(piece).piece is some(to) {
      shifts.push(Shift { pieces: [piece], turn: from.turn_to(to) })
    }
  }

  Stage { places, shifts: shifts.filter(shift => not shift.pieces.is_empty()) }
}

pub fn Plan.after(self, word: Int) -> read Stage { @stages[(word + 1) % @stages.size] }

// Whether no change of word retires one piece and fetches another of the same kind.
fn Plan.is_thrifty(self) -> Bool {
  for word, stage in @stages {
    var retired = Set<Kind>(), fetched = Set<Kind>()
    for piece, kind in @kinds {
      was_used = stage.places[piece] is not none
      is_used = @after(word).places[piece] is not none
      if was_used and not is_used { retired.add(kind) }
      if is_used and not was_used { fetched.add(kind) }
    }

    if retired.has_any(fetched) { return false }
  }

  true
}
