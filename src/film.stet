// Turns a plan into every piece's pose at every tick of the loop.
import ./plan { Plan, Shift }
import ./routes
import ./solid { Solid, Sweep }
import ./timber { Piece }
import ./traffic { Traffic }

// How long each word stands still, which gives people time to sit down.
pub const rest_ticks = 56

pub data Film {
  // Each piece's poses, from tick 0 to `duration`, which is tick 0 again.
  tracks: List<List<Piece>>,
  duration: Int,
  // The tick in the middle of each word's rest, and then the first word's again.
  rests: List<Int>,
  // The beam that the viewer is invited to follow.
  marked: Int,
}

// The loop begins and ends in the middle of the first word's rest.
pub fn choreograph(plan: Plan, seats: [Piece?]) -> Film {
  var tracks = List.filled_by(plan.kinds.size, piece => {
    first: List<Piece> = [plan.stages[0].places[piece] else seat_of(seats, piece)]
    first
  })

  var duration = 0, rests: List<Int> = [0]
  for word in 0..plan.stages.size {
    traffic = remodel(plan, word, seats, tracks.map(track => track[duration]))
    ticks = traffic.duration() + rest_ticks
    for piece in 0..tracks.size {
      for tick in 1..=ticks {
        tracks[piece].push(traffic.piece_at(piece, max(tick - rest_ticks / 2, 0)))
      }
    }

    duration += ticks
    rests.push(duration)
  }

  if not tracks.all(track => track[duration].coincides(track[0])) {
    panic("the loop doesn't close")
  }

  Film { tracks, duration, rests, marked: beam_to_follow(plan, tracks) }
}

// The long beam that's in the most words, and then the one that travels farthest.
fn beam_to_follow(plan: Plan, tracks: [List<Piece>]) -> Int {
  beams = List.filled_by(tracks.size, piece => piece).filter(piece => plan.kinds[piece] == :beam_11)
  beams.max_by(piece => {
    var distance = 0.0
    for tick in 1..tracks[piece].size {
      distance += (tracks[piece][tick].center - tracks[piece][tick - 1].center).length()
    }

    (plan.stages.count(stage => stage.places[piece] is not none), distance)
  }) else panic("every vowel has a long beam")
}

fn seat_of(seats: [Piece?], piece: Int) -> Piece {
  seats[piece] else panic("a spare piece has a seat")
}

// Spares are cleared away, the reused pieces move, and new timber fills the gaps. In that order
// each move has a clear route, though most needn't wait for the ones before.
fn remodel(plan: Plan, word: Int, seats: [Piece?], pieces: [Piece]) -> Traffic {
  (from, to) = (plan.stages[word].places, plan.after(word).places)
  numbers = List.filled_by(pieces.size, piece => piece)
  var traffic = Traffic.new(pieces)

  // Buildings come down from the top, and go up from the ground.
  retired = numbers.filter(piece => from[piece] is not none and to[piece] is none)
  for piece in retired.sorted_by(piece => -pieces[piece].center.y) {
    traffic.send([piece], [routes.retire(pieces[piece], seat_of(seats, piece))])
  }

  shift_all(edit traffic, plan.stages[word].shifts, to)

  fetched = numbers.filter(piece => from[piece] is none and to[piece] is not none)
  for piece in fetched.sorted_by(piece => goal_of(to, piece).center.y) {
    traffic.send([piece], [routes.fetch(pieces[piece], goal_of(to, piece))])
  }

  traffic
}

fn goal_of(places: [Piece?], piece: Int) -> Piece {
  places[piece] else panic("the next word uses the piece")
}

fn shift_all(edit traffic: Traffic, shifts: [Shift], to: [Piece?]) {
  var pending = shifts.filter(shift => {
    shift.pieces.any(piece => not traffic.settled(piece).coincides(goal_of(to, piece)))
  })

  while pending.find_min_by(shift => in_the_way(traffic, shift, pending, to).size) is some(next) {
    // When shifts need each other's places, one has to step aside first.
    for other in in_the_way(traffic, pending[next], pending, to) {
      traffic.send(other.pieces, [
        routes.step_aside(other.pieces.map(piece => traffic.settled(piece))),
      ])
    }

    shift = pending.remove(next)
    pieces = shift.pieces.map(piece => traffic.settled(piece))
    goals = shift.pieces.map(piece => goal_of(to, piece))
    var choices = routes.lanes.map(lane => routes.shift(pieces, goals, shift.turn, lane))
    if pieces[0].center.z < routes.lanes[0] {
      choices.push(routes.shift(pieces, goals, shift.turn, none))
    }

    traffic.send(shift.pieces, choices)
  }
}

// Returns the other shifts whose pieces still stand where this one's are going.
fn in_the_way(traffic: Traffic, shift: Shift, pending: [Shift], to: [Piece?]) -> List<Shift> {
  goals = shift.pieces.map(piece => goal_of(to, piece))
  pending.filter(other => {
    other != shift
      and other.pieces.any(piece => goals.any(goal => overlap(goal, traffic.settled(piece))))
  })
}

fn overlap(a: Piece, b: Piece) -> Bool {
  (a.center - b.center).length() < (a.kind.length + b.kind.length) / 2.0 + 2.0
    and Sweep.still(Solid.of(a)).parting(Sweep.still(Solid.of(b))) is none
}
