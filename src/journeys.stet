// Follows every piece through all the words, and brings it home when the loop closes.
//
// Linking each word to the next isn't enough for that, since two like beams may come round in each
// other's places. So they exchange their destinations somewhere along the way, where it's least
// missed.
part lemmas/journeys

import ./berths { Berth, Exit, are_alike, exits_between, is_wasteful, slots_come_first, uses_all }
import ./links { Assembly }
import ./timber { Kind, Piece }

// A word's berths, and how its pieces would best arrive from the word before.
pub data Stop { berths: List<Berth>, assemblies: List<Assembly> = [], is_showpiece: Bool = false }

// For each piece, the exit that leads it to its berth at one stop. No two share a berth.
pub type Lineup { pub readonly stop: Stop, pub readonly arrivals: List<Exit> }
  claim @arrivals.size == @stop.berths.size
  claim every exit in @arrivals {
    0 <= exit.to < @arrivals.size and exit.is_among(@stop.assemblies)
  }
  claim every a, first in @arrivals {
    every b, second in @arrivals { a == b or first.to != second.to }
  }

spec fn Lineup.holds(self, piece: Int) -> Bool { 0 <= piece < @arrivals.size }

pub fn Lineup.berth(self, piece: Int) -> Berth { @stop.berths[@arrivals[piece].to] }

// Whether the two hold the same pieces, and none is fetched while one like it is retired.
pub spec fn is_thrifty_change(from: Lineup, to: Lineup) -> Bool {
  from.arrivals.size == to.arrivals.size and every a in 0..from.arrivals.size {
    from.berth(a).kind == to.berth(a).kind and every b in 0..from.arrivals.size {
      not is_wasteful(from.berth(a), to.berth(a), from.berth(b), to.berth(b))
    }
  }
}

// A piece's number is its berth in the first word.
pub spec fn is_home(lineup: Lineup) -> Bool {
  every piece, exit in lineup.arrivals { exit.to == piece }
}

// The last stop is the first word again, and for each kind, some word uses every piece.
pub spec fn is_loop(stops: [Stop]) -> Bool {
  stops.size >= 2
    and identical(stops[stops.size - 1].berths, stops[0].berths)
    and every stop in stops {
      are_alike(stop.berths, stops[0].berths) and slots_come_first(stop.berths)
    }
    and every kind: Kind {
      any word in 0..stops.size - 1 { uses_all(stops[word].berths, kind) }
    }
}

// The lineups are at these stops, each piece keeps its kind, and every change is thrifty.
pub spec fn are_journeys(lineups: [Lineup], stops: [Stop]) -> Bool {
  0 < lineups.size <= stops.size
    and is_home(lineups[0])
    and every word, lineup in lineups {
      identical(lineup.stop, stops[word])
        and lineup.arrivals.size == stops[0].berths.size
        and every piece in 0..lineup.arrivals.size {
          lineup.berth(piece).kind == stops[0].berths[piece].kind
        }
    }
    and every word in 1..lineups.size { is_thrifty_change(lineups[word - 1], lineups[word]) }
}

// Returns a lineup for each stop.
pub fn follow(stops: [Stop]) -> List<Lineup> {
  proved require is_loop(stops)
  claim never panics
  claim terminates
  claim result.size == stops.size and are_journeys(result, stops)

  // Every piece ends the loop where it began.
  claim is_home(result[stops.size - 1])

  piece_count = stops[0].berths.size
  first = Lineup {
    stop: stops[0],
    arrivals: List.filled_by(piece_count, piece => Exit { to: piece }),
  }

  var lineups: List<Lineup> = [first]
  for word in 1..stops.size {
    invariant lineups.size == word and are_journeys(lineups, stops)

    lineups.push(lineups[word - 1].leading_to(stops[word]))
  }

  for piece in 0..piece_count {
    invariant every earlier in 0..piece { lineups[stops.size - 1].arrivals[earlier].to == earlier }

    bring_home(edit lineups, piece, proof_only(stops))
  }

  lineups
}

fn Lineup.leading_to(self, stop: Stop) -> Lineup {
  proved require are_alike(@stop.berths, stop.berths)
  proved require slots_come_first(@stop.berths), slots_come_first(stop.berths)
  claim never panics
  claim identical(result.stop, stop) and is_thrifty_change(self, result)

  exits = exits_between(@stop.berths, stop.berths, stop.assemblies)
  Lineup { stop, arrivals: @arrivals.map(arrival => exits[arrival.to]) }
}

// Splits the piece's tangle until it's the only one left in it.
fn bring_home(edit lineups: List<Lineup>, piece: Int, stops: ProofOnly<List<Stop>>) {
  proved require is_loop(stops), lineups.size == stops.size, are_journeys(lineups, stops)
  proved require 0 <= piece < stops[0].berths.size
  claim never panics
  claim terminates
  claim lineups.size == stops.size and are_journeys(lineups, stops)

  // It comes home, and so do all that did before.
  claim every other, exit in lineups[stops.size - 1].arrivals {
    if other == piece or (old lineups)[stops.size - 1].arrivals[other].to == other {
      exit.to == other
    }
  }

  last = lineups.size - 1
  var tangle = tangle_of(lineups[last], piece)
  spec before = lineups[last]
  while tangle.size > 1 {
    invariant is_tangle(tangle, lineups[last]) and tangle[0] == piece
    invariant every other, exit in lineups[last].arrivals {
      if before.arrivals[other].to == other { exit.to == other }
    }

    decreases tangle.size

    Exchange { word, early, late, .. } = cheapest_exchange(lineups, tangle, stops)
    spec ending = lineups[last]
    spec whole = tangle
    exchange(edit lineups, word, tangle[late], tangle[early], stops)
    tangle.remove_range(early + 1, late + 1)
    proof tangle_splits(whole, ending, lineups[last], early, late)
  }
}

// Returns the pieces that come round in one another's places, beginning with this one.
fn tangle_of(ending: Lineup, piece: Int) -> List<Int> {
  proved require 0 <= piece < ending.arrivals.size
  claim never panics
  claim terminates
  claim is_tangle(result, ending) and result[0] == piece

  var tangle: List<Int> = [piece]
  loop {
    invariant is_chain(tangle, ending) and tangle[0] == piece
    decreases ending.arrivals.size - tangle.size

    next = ending.arrivals[tangle[tangle.size - 1]].to
    if next == piece { return tangle }
    tangle.push(next)
    proof pigeonhole_in_range(tangle, member => member, 0, ending.arrivals.size)
  }
}

// The pieces at two positions in a tangle trade destinations as they leave a word. That takes the
// later one, and those between, out of the tangle.
data Exchange { word: Int, early: Int, late: Int, spoils_showpiece: Bool, loss: F64 }

fn cheapest_exchange(lineups: [Lineup], tangle: [Int], stops: ProofOnly<List<Stop>>) -> Exchange {
  proved require is_loop(stops), lineups.size == stops.size, are_journeys(lineups, stops)
  proved require tangle.size > 1, is_tangle(tangle, lineups[lineups.size - 1])
  claim never panics
  claim is_allowed(result, lineups, tangle)

  var allowed = List<Exchange>()
  for word in 0..lineups.size - 1 {
    invariant every found in allowed { is_allowed(found, lineups, tangle) }
    invariant allowed.size > 0 or every passed in 0..word {
      not may_exchange(lineups[passed], lineups[passed + 1], tangle[1], tangle[0])
    }

    (from, to) = (lineups[word], lineups[word + 1])
    for late, a in tangle {
      invariant allowed.size > 0 or late <= 1 or not may_exchange(from, to, tangle[1], tangle[0])

      for early, b in tangle[..late] {
        invariant allowed.size > 0 or early == 0 or not may_exchange(from, to, a, tangle[0])

        prove 0 <= a < from.arrivals.size
          and 0 <= b < from.arrivals.size
          and to.arrivals.size == from.arrivals.size
        if not may_exchange(from, to, a, b) { continue }
        spoils_showpiece =
          to.stop.is_showpiece and (is_reused(from, to, a) or is_reused(from, to, b))
        allowed.push(Exchange { word, early, late, spoils_showpiece, loss: loss(from, to, a, b) })
      }
    }
  }

  // Some word uses every piece of the kind. Nothing can be fetched as it changes into the next.
  prove any word in 0..stops.size - 1 {
    uses_all(stops[word].berths, stops[0].berths[tangle[0]].kind)
  }

  prove every word in 0..stops.size - 1 {
    if uses_all(stops[word].berths, stops[0].berths[tangle[0]].kind) {
      lineups[word].berth(tangle[0]).piece is not none
        and lineups[word].berth(tangle[1]).piece is not none
    }
  }

  allowed.min_by(exchange => (exchange.spoils_showpiece, exchange.loss))
    else panic("the fullest word allows any exchange")
}

// An exchange between a piece that's reused and one that stays in the courtyard would retire the
// first and fetch the second.
fn may_exchange(from: Lineup, to: Lineup, a: Int, b: Int) -> Bool {
  (from.berth(a).piece is none) == (from.berth(b).piece is none)
    or (to.berth(a).piece is none) == (to.berth(b).piece is none)
}

fn is_reused(from: Lineup, to: Lineup, piece: Int) -> Bool {
  from.berth(piece).piece is not none and to.berth(piece).piece is not none
}

// What an exchange would cost.
fn loss(from: Lineup, to: Lineup, a: Int, b: Int) -> F64 {
  proved require from.holds(a), from.holds(b), to.holds(a), to.holds(b)
  claim never panics

  (from_a, to_a) = (from.berth(a).piece, to.berth(a).piece)
  (from_b, to_b) = (from.berth(b).piece, to.berth(b).piece)
  effort(from_a, to_b)
    + effort(from_b, to_a)
    - effort(from_a, to_a)
    - effort(from_b, to_b)
    + to.bond(a)
    + to.bond(b)
}

fn effort(from: Piece?, to: Piece?) -> F64 {
  if from is some(start) and to is some(end) { links.effort(start, end) } else { 0.0 }
}

// The cost of taking a piece out of its assembly. The turns are the last thing to give up.
fn Lineup.bond(self, piece: Int) -> F64 {
  assembly = @stop.assemblies[@arrivals[piece].assembly else return 0.0]
  assembly.worth * if assembly.turn == 0.0 { 2.0 } else { 20.0 }
}

// From the next word on, each of the two pieces goes where the other would have.
fn exchange(edit lineups: List<Lineup>, word: Int, a: Int, b: Int, stops: ProofOnly<List<Stop>>) {
  proved require lineups.size == stops.size,
    are_journeys(lineups, stops),
    0 <= word < lineups.size - 1
  proved require 0 <= a < stops[0].berths.size, 0 <= b < stops[0].berths.size
  proved require stops[0].berths[a].kind == stops[0].berths[b].kind
  proved require may_exchange(lineups[word], lineups[word + 1], a, b)
  claim never panics
  claim lineups.size == stops.size and are_journeys(lineups, stops)
  claim is_swapped((old lineups)[stops.size - 1], lineups[stops.size - 1], a, b)

  for later in word + 1..lineups.size {
    invariant every at, lineup in lineups {
      if word < at < later {
        is_swapped((old lineups)[at], lineup, a, b)
      } else {
        identical(lineup, (old lineups)[at])
      }
    }

    lineups[later].swap(a, b, leave_assemblies: later == word + 1)
  }

  prove every at in 1..lineups.size { is_thrifty_change(lineups[at - 1], lineups[at]) } by {
    if at == word + 1 {
      exchange_is_thrifty(lineups[word], (old lineups)[at], lineups[at], a, b)
    } else if at > word + 1 {
      renumbering_is_thrifty(
        (old lineups)[at - 1],
        (old lineups)[at],
        lineups[at - 1],
        lineups[at],
        a,
        b,
      )
    }
  }
}

fn Lineup.swap(edit self, a: Int, b: Int, leave_assemblies: Bool) {
  proved require 0 <= a < @arrivals.size, 0 <= b < @arrivals.size
  claim never panics
  claim is_swapped(old self, self, a, b)

  @arrivals.swap(a, b)
  if leave_assemblies {
    @arrivals[a].assembly = none
    @arrivals[b].assembly = none
  }
}
