// Puts the moves of one change of word in order, and offers routes for each. The traffic then picks
// a route and a time for it.
import ./collision { overlap }
import ./plan { Plan, Shift, is_shifted }
import ./routes { Route, ends_at }
import ./timber { Piece }
import ./traffic { Traffic }

// Spares are cleared away, the reused pieces move, and new timber fills the gaps. In that order
// each move has a clear route, though most needn't wait for the ones before.
pub fn remodel(plan: Plan, word: Int, goals: [Piece], pieces: [Piece]) -> Traffic {
  proved require plan.shifts_all(), 0 <= word < plan.stages.size
  proved require goals.size == plan.kinds.size, pieces.size == goals.size
  proved require every piece, goal in goals {
    plan.stages[word].is_using(piece)
      or plan.after(word).is_using(piece)
      or pieces[piece].is_at(goal)
  }

  claim identical(result.starts(), pieces) and result.ends().size == goals.size
  claim every piece in 0..goals.size { has_arrived(result, piece, goals) }

  (from, to) = (plan.stages[word], plan.after(word))
  numbers = List.filled_by(pieces.size, piece => piece)
  var traffic = Traffic.new(pieces)

  // Buildings come down from the top, and go up from the ground.
  retired = numbers
    .filter(piece => from.is_using(piece) and not to.is_using(piece))
    .sorted_by(piece => -pieces[piece].center.y)

  for at, piece in retired {
    invariant every other in 0..goals.size {
      retired[at..].has(other) or to.is_using(other) or has_arrived(traffic, other, goals)
    }

    deliver(edit traffic, [piece], proof_only(goals), [routes.retire(pieces[piece], goals[piece])])
  }

  shift_all(edit traffic, from.shifts, goals)

  fetched = numbers
    .filter(piece => not from.is_using(piece) and to.is_using(piece))
    .sorted_by(piece => goals[piece].center.y)

  for at, piece in fetched {
    invariant every other in 0..goals.size {
      fetched[at..].has(other) or has_arrived(traffic, other, goals)
    }

    deliver(edit traffic, [piece], proof_only(goals), [routes.fetch(pieces[piece], goals[piece])])
  }

  traffic
}

spec fn has_arrived(traffic: Traffic, piece: Int, goals: [Piece]) -> Bool {
  0 <= piece < goals.size
    and goals.size == traffic.ends().size
    and traffic.ends()[piece].is_at(goals[piece])
}

// Sends the pieces by one of the routes to their goals.
fn deliver(edit traffic: Traffic, pieces: [Int], goals: ProofOnly<List<Piece>>, choices: [Route]) {
  proved require traffic.ends().size == goals.size
  proved require every piece in pieces { 0 <= piece < goals.size }
  proved require every route in choices { ends_at(route, pieces.map(piece => goals[piece])) }
  claim identical(traffic.starts(), (old traffic).starts())
  claim traffic.ends().size == goals.size
  claim every piece in 0..goals.size {
    if pieces.has(piece) or has_arrived(old traffic, piece, goals) {
      has_arrived(traffic, piece, goals)
    }
  }

  traffic.send(pieces, choices)
}

fn shift_all(edit traffic: Traffic, shifts: [Shift], goals: [Piece]) {
  proved require traffic.ends().size == goals.size
  claim identical(traffic.starts(), (old traffic).starts())
  claim traffic.ends().size == goals.size
  claim every piece in 0..goals.size {
    if is_shifted(piece, shifts) or has_arrived(old traffic, piece, goals) {
      has_arrived(traffic, piece, goals)
    }
  }

  var pending = shifts.filter(shift => {
    shift.pieces.any(piece => not traffic.settled(piece).coincides(goals[piece]))
  })

  while pending.find_min_by(shift => in_the_way(traffic, shift, pending, goals).size)
      is some(next) {
    invariant every piece in 0..goals.size {
      if is_shifted(piece, shifts) or has_arrived(old traffic, piece, goals) {
        is_shifted(piece, pending) or has_arrived(traffic, piece, goals)
      }
    }

    // When shifts need each other's places, one has to step aside first.
    for other in in_the_way(traffic, pending[next], pending, goals) {
      traffic.send(other.pieces, [
        routes.step_aside(other.pieces.map(piece => traffic.settled(piece))),
      ])
    }

    shift = pending.remove(next)
    pieces = shift.pieces.map(piece => traffic.settled(piece))
    ends = shift.pieces.map(piece => goals[piece])
    var choices = routes.lanes.map(lane => routes.shift(pieces, ends, shift.turn, lane))
    if pieces[0].center.z < routes.lanes[0] {
      choices.push(routes.shift(pieces, ends, shift.turn, none))
    }

    deliver(edit traffic, shift.pieces, proof_only(goals), choices)
  }
}

// Returns the other shifts whose pieces still stand where this one's are going.
fn in_the_way(traffic: Traffic, shift: Shift, pending: [Shift], goals: [Piece]) -> List<Shift> {
  claim every found in result {
    any other in pending { identical(found, other) }
  }

  ends = shift.pieces.map(piece => goals[piece])
  pending.filter(other => {
    other != shift
      and other.pieces.any(piece => ends.any(goal => overlap(goal, traffic.settled(piece))))
  })
}
