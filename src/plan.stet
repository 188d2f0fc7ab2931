// Follows every piece through all the words, and brings it home when the loop closes.
//
// Linking each word to the next isn't enough for that, since two like beams may come round in each
// other's places. So the plan exchanges their destinations somewhere along the way, where it's
// least missed.
import ./berths { Berth, Exit, exits_between }
import ./building { Slot }
import ./links { Assembly }
import ./showpiece
import ./timber { Kind, Piece }

// Pieces that move as one, by their numbers.
pub data Shift { pieces: List<Int>, turn: F64 }

pub data Stage {
  // Where each piece stands in this word, or none if it waits in the courtyard.
  places: List<Piece?>,
  // How the pieces that are also in the next word get there.
  shifts: List<Shift>,
}

// There's a stage for each word, and the first follows the last.
pub data Plan { kinds: List<Kind>, stages: List<Stage> }

data Change {
  berths: List<Berth>,
  exits: List<Exit>,
  assemblies: List<Assembly>,
  is_showpiece: Bool,
}

// Returns the berth that a piece has in each word, and then the one that it comes round to.
fn journey(changes: [Change], first_berth: Int) -> List<Int> {
  var stops: List<Int> = [first_berth]
  for word, change in changes { stops.push(change.exits[stops[word]].to) }
  stops
}

// Returns the journeys of the pieces that come round in one another's places, beginning with this.
fn tangle(changes: [Change], first_berth: Int) -> List<List<Int>> {
  var journeys: List<List<Int>> = [journey(changes, first_berth)]
  loop {
    next = journeys[journeys.size - 1][changes.size]
    if next == first_berth { return journeys }
    journeys.push(journey(changes, next))
  }
}

// The pieces in two berths of a word trade destinations. This splits their tangle in two.
data Exchange { word: Int, a: Int, b: Int, spoils_showpiece: Bool, loss: F64 }

fn cheapest_exchange(changes: [Change], journeys: [List<Int>]) -> Exchange {
  var allowed = List<Exchange>()
  for word, change in changes {
    next = changes[(word + 1) % changes.size].berths
    for index, first in journeys {
      for second in journeys[..index] {
        (a, b) = (first[word], second[word])
        loss = change.loss(a, b, next) else continue
        spoils_showpiece =
          change.is_showpiece and (change.reuses(a, next) or change.reuses(b, next))
        allowed.push(Exchange { word, a, b, spoils_showpiece, loss })
      }
    }
  }

  // Some word uses every piece of the kind. Nothing can be fetched as it changes into the next.
  allowed.min_by(exchange => (exchange.spoils_showpiece, exchange.loss))
    else panic("the fullest word allows any exchange")
}

fn Change.reuses(self, berth: Int, next: [Berth]) -> Bool {
  @berths[berth].piece is not none and next[@exits[berth].to].piece is not none
}

// Returns what an exchange would cost, or none if it would retire one piece and fetch another.
fn Change.loss(self, a: Int, b: Int, next: [Berth]) -> F64? {
  (from_a, to_a) = (@berths[a].piece, next[@exits[a].to].piece)
  (from_b, to_b) = (@berths[b].piece, next[@exits[b].to].piece)
  if (from_a is none) != (from_b is none)
      and (from_a is none) == (to_a is none)
      and (from_b is none) == (to_b is none) {
    return none
  }

  effort(from_a, to_b)
    + effort(from_b, to_a)
    - effort(from_a, to_a)
    - effort(from_b, to_b)
    + @bond(a)
    + @bond(b)
}

fn effort(from: Piece?, to: Piece?) -> F64 {
  if from is some(start) and to is some(end) { links.effort(start, end) } else { 0.0 }
}

// The cost of taking a piece out of its assembly. The turns are the last thing to give up.
fn Change.bond(self, berth: Int) -> F64 {
  assembly = @assemblies[@exits[berth].assembly else return 0.0]
  assembly.worth * if assembly.turn == 0.0 { 2.0 } else { 20.0 }
}

pub fn for_words(words: [List<Slot>]) -> Plan {
  require not words.is_empty()
  claim result.is_thrifty()

  by_word = berths.for_words(words)
  var changes = List<Change>()
  for index, word in words {
    next = (index + 1) % words.size
    assemblies = links.between(word, words[next])
    exits = exits_between(by_word[index], by_word[next], assemblies)
    is_showpiece = showpiece.is_between(word, words[next])
    changes.push(Change { berths: by_word[index], exits, assemblies, is_showpiece })
  }

  // A piece's number is its berth in the first word.
  var journeys = List<List<Int>>()
  for piece in 0..by_word[0].size {
    while journey(changes, piece)[changes.size] != piece {
      Exchange { word, a, b, .. } = cheapest_exchange(changes, tangle(changes, piece))
      edit exits = changes[word].exits
      (to_a, to_b) = (exits[a].to, exits[b].to)
      exits[a] = Exit { to: to_b }
      exits[b] = Exit { to: to_a }
    }

    journeys.push(journey(changes, piece))
  }

  stages = List.filled_by(words.size, word => stage_of(changes, word, journeys))
  plan = Plan { kinds: by_word[0].map(berth => berth.kind), stages }
  if not plan.is_thrifty() { panic("the plan fetches timber that it doesn't need") }
  plan
}

fn stage_of(changes: [Change], word: Int, journeys: [List<Int>]) -> Stage {
  (change, next) = (changes[word], changes[(word + 1) % changes.size])
  places = journeys.map(stops => change.berths[stops[word]].piece)
  var shifts = change.assemblies.map(assembly => Shift { pieces: [], turn: assembly.turn })
  for piece, stops in journeys {
    exit = change.exits[stops[word]]
    if exit.assembly is some(number) {
      shifts[number].pieces.push(piece)
    } else if places[piece] is some(from) and next.berths[exit.to].piece is some(to) {
      shifts.push(Shift { pieces: [piece], turn: from.turn_to(to) })
    }
  }

  Stage { places, shifts: shifts.filter(shift => not shift.pieces.is_empty()) }
}

pub fn Plan.after(self, word: Int) -> read Stage { @stages[(word + 1) % @stages.size] }

// Whether no change of word retires one piece and fetches another of the same kind.
fn Plan.is_thrifty(self) -> Bool {
  for word, stage in @stages {
    var retired = Set<Kind>(), fetched = Set<Kind>()
    for piece, kind in @kinds {
      was_used = stage.places[piece] is not none
      is_used = @after(word).places[piece] is not none
      if was_used and not is_used { retired.add(kind) }
      if is_used and not was_used { fetched.add(kind) }
    }

    if retired.has_any(fetched) { return false }
  }

  true
}
