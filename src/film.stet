// Times the loop: joins the changes of word and the rests between them into every piece's pose at
// every tick.
import ./moves
import ./plan { Plan, Stage }
import ./timber { Piece }
import ./timing { RestTicks }
import ./traffic { Traffic }

pub data Film {
  // Each piece's poses, from tick 0 to `duration`, which is tick 0 again.
  tracks: List<List<Piece>>,
  duration: Int,
  // The tick in the middle of each word's rest, and then the first word's again.
  rests: List<Int>,
  rest_ticks: RestTicks,
  // The beam that the viewer is invited to follow.
  marked: Int,
}

// The loop begins and ends in the middle of the first word's rest.
pub fn choreograph(plan: Plan, seats: [Piece?], rest_ticks: RestTicks) -> Film {
  proved require plan.shifts_all()

  // Every piece has a pose at every tick, and ends the loop where it began.
  claim result.tracks.size == plan.kinds.size
  claim every track in result.tracks {
    track.size == result.duration + 1 and track[result.duration].is_at(track[0])
  }

  // The words rest in turn, each with every piece where the plan has it.
  claim result.rests.size == plan.stages.size + 1 and result.rest_ticks == rest_ticks
  claim are_rests(result.rests, result.duration, rest_ticks)
  claim every word, stage in plan.stages { shows(result.tracks, result.rests[word], stage, seats) }

  // Nothing moves for the whole of each rest.
  claim every word in 0..plan.stages.size {
    rests_at_ends(result.tracks, result.rests[word], result.rests[word + 1], rest_ticks)
  }

  homes = places_in(plan.stages[0], seats, plan.kinds.size)
  var tracks = homes.map(home => List.filled(1, home))
  var duration = 0, rests: List<Int> = [0]
  for word in 0..plan.stages.size {
    invariant tracks.size == homes.size and rests.size == word + 1
    invariant are_rests(rests, duration, rest_ticks)
    invariant every piece, track in tracks {
      track.size == duration + 1 and identical(track[0], homes[piece])
    }

    invariant shows(tracks, duration, plan.stages[word % plan.stages.size], seats)
    invariant every done in 0..word { shows(tracks, rests[done], plan.stages[done], seats) }
    invariant every done in 0..word {
      rests_at_ends(tracks, rests[done], rests[done + 1], rest_ticks)
    }

    goals = places_in(plan.after(word), seats, plan.kinds.size)
    traffic = moves.remodel(plan, word, goals, tracks.map(track => track[duration]))
    duration += record(edit tracks, traffic, rest_ticks)
    rests.push(duration)
  }

  Film { tracks, duration, rests, rest_ticks, marked: beam_to_follow(plan, tracks) }
}

// The ticks rise from the start of the loop to its end, at least one whole rest apart.
pub spec fn are_rests(rests: [Int], duration: Int, rest_ticks: Int) -> Bool {
  rests.size > 0
    and rests[0] == 0
    and rests[rests.size - 1] == duration
    and every tick in rests { 0 <= tick <= duration }
    and every at in 1..rests.size { rests[at - 1] + rest_ticks <= rests[at] }
}

// Whether nothing moves for half a rest after `start`, or for the other half before `end`.
spec fn rests_at_ends(tracks: [List<Piece>], start: Int, end: Int, rest_ticks: Int) -> Bool {
  every track in tracks {
    0 <= start <= end < track.size and every tick in start..=end {
      (tick > start + rest_ticks / 2 or identical(track[tick], track[start]))
        and (tick < end - (rest_ticks + 1) / 2 or identical(track[tick], track[end]))
    }
  }
}

// Whether each piece is in its place in the word at this tick, or else on its seat.
pub spec fn shows(tracks: [List<Piece>], tick: Int, stage: Stage, seats: [Piece?]) -> Bool {
  every piece, track in tracks {
    0 <= tick < track.size
      and place_of(piece, stage, seats) is some(place)
      and track[tick].is_at(place)
  }
}

pub spec fn place_of(piece: Int, stage: Stage, seats: [Piece?]) -> Piece? {
  if stage.is_using(piece) {
    stage.places[piece]
  } else if 0 <= piece < seats.size {
    seats[piece]
  } else {
    none
  }
}

fn places_in(stage: Stage, seats: [Piece?], count: Int) -> List<Piece> {
  claim result.size == count
  claim every piece, place in result { identical(place_of(piece, stage, seats), some(place)) }

  List.filled_by(
    count,
    piece => stage.places[piece] else seats[piece] else panic("a spare piece has a seat"),
  )
}

// Adds the moves to the tracks, with half a rest before and after. Returns how many ticks that is.
fn record(edit tracks: List<List<Piece>>, traffic: Traffic, rest_ticks: RestTicks) -> Int {
  proved require tracks.size == traffic.ends().size
  claim result >= rest_ticks and tracks.size == old tracks.size
  claim every piece, track in tracks {
    track.size == (old tracks)[piece].size + result
      and identical(track[..track.size - result], (old tracks)[piece])
      and identical(track[track.size - 1], traffic.ends()[piece])
  }

  claim every piece, track in tracks {
    every tick in track.size - result..track.size {
      (tick >= track.size - result + rest_ticks / 2
          or identical(track[tick], traffic.starts()[piece]))
        and (tick < track.size - 1 - (rest_ticks + 1) / 2
          or identical(track[tick], traffic.ends()[piece]))
    }
  }

  ticks = traffic.duration() + rest_ticks
  for piece in 0..tracks.size {
    tracks[piece].append(
      List.filled_by(ticks, tick => traffic.piece_at(piece, max(tick + 1 - rest_ticks / 2, 0)))
    )
  }

  ticks
}

// The long beam that's in the most words, and then the one that travels farthest.
fn beam_to_follow(plan: Plan, tracks: [List<Piece>]) -> Int {
  beams = List.filled_by(tracks.size, piece => piece).filter(piece => plan.kinds[piece] == :beam_11)
  beams.max_by(piece => {
    var distance = 0.0
    for tick in 1..tracks[piece].size {
      distance += (tracks[piece][tick].center - tracks[piece][tick - 1].center).length()
    }

    (plan.stages.count(stage => stage.places[piece] is not none), distance)
  }) else panic("every vowel has a long beam")
}
