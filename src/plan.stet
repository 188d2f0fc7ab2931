// Says where every piece stands in each word, and which pieces move together to the next.
part lemmas/plan

import ./berths { Berth, are_berths_of, room_for, used_by }
import ./building { Slot }
import ./journeys { Lineup, Stop, is_thrifty_change }
import ./links { Assembly }
import ./showpiece
import ./timber { Kind, Piece }

// Pieces that move as one, by their numbers.
pub data Shift { pieces: List<Int>, turn: F64 }

pub data Stage {
  // Where each piece stands in this word, or none if it waits in the courtyard.
  places: List<Piece?>,
  // How the pieces that are also in the next word get there.
  shifts: List<Shift>,
}

// There's a stage for each word, and the first follows the last.
pub data Plan { kinds: List<Kind>, stages: List<Stage> }

pub fn Plan.after(self, word: Int) -> read Stage { @stages[(word + 1) % @stages.size] }

pub spec fn Plan.builds(self, words: [List<Slot>]) -> Bool {
  @stages.size == words.size and every word, stage in @stages { stage.builds(words[word], @kinds) }
}

// The pieces that stand are exactly those that the word is built of, and each keeps its kind.
pub spec fn Stage.builds(self, word: [Slot], kinds: [Kind]) -> Bool {
  @places.size == kinds.size
    and is_permutation(
      @places.filter(place => place is not none),
      word.map(slot => some(slot.piece)),
    )
    and every piece, place in @places { place is none or place?.kind == kinds[piece] }
}

// Of each kind, the model has no more pieces than some word needs all at once.
spec fn Plan.has_least_timber(self, words: [List<Slot>]) -> Bool {
  every kind: Kind {
    any word in words { @kinds.count(other => other == kind) == used_by(word, kind) }
  }
}

// No change of word retires one piece and fetches another of the same kind. That includes the
// change from the last word to the first, where every piece goes back to its own first place.
spec fn Plan.is_thrifty(self) -> Bool {
  every word, stage in @stages { wastes_nothing(@kinds, stage, @after(word)) }
}

spec fn wastes_nothing(kinds: [Kind], from: Stage, to: Stage) -> Bool {
  every retired, kind in kinds {
    every fetched, other_kind in kinds {
      if from.is_using(retired)
          and not to.is_using(retired)
          and to.is_using(fetched)
          and not from.is_using(fetched) {
        kind != other_kind
      }
    }
  }
}

// Every piece that stands in one word and the next is in a shift.
pub spec fn Plan.shifts_all(self) -> Bool {
  every word, stage in @stages {
    every piece in 0..@kinds.size {
      if stage.is_using(piece) and @after(word).is_using(piece) { is_shifted(piece, stage.shifts) }
    }
  }
}

pub fn Stage.is_using(self, piece: Int) -> Bool {
  0 <= piece < @places.size and @places[piece] is not none
}

pub spec fn is_shifted(piece: Int, shifts: [Shift]) -> Bool {
  any shift in shifts { shift.pieces.has(piece) }
}

// How one word would best become the next, if no piece had to come home.
data Proposal { assemblies: List<Assembly>, is_showpiece: Bool }

pub fn for_words(words: [List<Slot>]) -> Plan {
  require not words.is_empty()
  claim result.builds(words) and result.shifts_all()
  claim result.has_least_timber(words) and result.is_thrifty()

  arrange(words, List.filled_by(words.size, word => {
    (from, to) = (words[word], words[(word + 1) % words.size])
    Proposal { assemblies: links.between(from, to), is_showpiece: showpiece.is_between(from, to) }
  }))
}

// There's always such a plan, and this finds one whatever is proposed.
fn arrange(words: [List<Slot>], proposals: [Proposal]) -> Plan {
  proved require words.size > 0, proposals.size == words.size
  claim never panics
  claim terminates
  claim result.builds(words) and result.shifts_all()
  claim result.has_least_timber(words) and result.is_thrifty()

  by_word = berths.for_words(words)
  lineups = journeys.follow(stops_of(by_word, proposals))
  plan = Plan {
    kinds: by_word[0].map(berth => berth.kind),
    stages: List.filled_by(words.size, word => stage_of(lineups[word], lineups[word + 1])),
  }

  // As every piece comes home, the first stage is also where the last change leaves it.
  prove every word in 0..words.size { is_stage_at(plan.after(word), lineups[word + 1]) }

  prove every word, stage in plan.stages { is_stage_at(stage, lineups[word]) }
  prove every word, stage in plan.stages { stage.builds(words[word], plan.kinds) } by {
    fills_every_slot(plan.kinds, stage, lineups[word], words[word])
  }

  prove every word, stage in plan.stages {
    wastes_nothing(plan.kinds, stage, plan.after(word))
  } by {
    stays_thrifty(plan.kinds, stage, plan.after(word), lineups[word], lineups[word + 1])
  }

  prove every kind: Kind {
    plan.kinds.count(other => other == kind) == room_for(by_word[0], kind)
  }

  plan
}

// There's a stop at each word, and then one at the first word again.
fn stops_of(by_word: [List<Berth>], proposals: [Proposal]) -> List<Stop> {
  proved require by_word.size > 0, proposals.size == by_word.size
  claim never panics
  claim result.size == by_word.size + 1 and identical(result[by_word.size].berths, by_word[0])
  claim every word, list in by_word { identical(result[word].berths, list) }

  var stops: List<Stop> = [Stop { berths: by_word[0] }]
  for word, proposal in proposals {
    stops.push(Stop {
      berths: by_word[(word + 1) % by_word.size],
      assemblies: proposal.assemblies,
      is_showpiece: proposal.is_showpiece,
    })
  }

  stops
}

fn stage_of(lineup: Lineup, next: Lineup) -> Stage {
  proved require lineup.arrivals.size == next.arrivals.size
  claim never panics
  claim is_stage_at(result, lineup)
  claim every piece in 0..lineup.arrivals.size {
    if lineup.berth(piece).piece is not none and next.berth(piece).piece is not none {
      is_shifted(piece, result.shifts)
    }
  }

  places = List.filled_by(lineup.arrivals.size, piece => lineup.berth(piece).piece)
  var shifts = next.stop.assemblies.map(assembly => Shift { pieces: [], turn: assembly.turn })
  for piece, arrival in next.arrivals {
    invariant every done in 0..piece {
      if places[done] is not none and next.berth(done).piece is not none {
        is_shifted(done, shifts)
      }
    }

    if arrival.assembly is some(number) {
      shifts[number].pieces.push(piece)
    } else if places[piece] is some(from) and next.berth(piece).piece is some(to) {
      shifts.push(Shift { pieces: [piece], turn: from.turn_to(to) })
    }
  }

  Stage { places, shifts: shifts.filter(shift => not shift.pieces.is_empty()) }
}
