// Times the moves of one change of word, so that as much happens at once as can without a
// collision.
import ./routes { Route }
import ./solid { Solid, Sweep }
import ./timber { Piece, Point, rounding }

// A box along the table's axes, which rules out most collisions cheaply.
data Extent { low: Point, high: Point }

fn Extent.union(self, other: Extent) -> Extent {
  Extent { low: @low.min(other.low), high: @high.max(other.high) }
}

fn Extent.meets(self, other: Extent) -> Bool {
  overlap = @high.min(other.high) - @low.max(other.low)
  overlap.x > rounding and overlap.y > rounding and overlap.z > rounding
}

data Pose { piece: Piece, solid: Solid, extent: Extent }

fn Pose.of(piece: Piece) -> Pose {
  solid = Solid.of(piece)
  Pose {
    piece,
    solid,
    extent: Extent { low: piece.center - solid.extent(), high: piece.center + solid.extent() },
  }
}

// A piece's pose at each tick. It stays in the last one. `extent` covers them all.
data Track { poses: List<Pose>, extent: Extent }

fn Track.of(pieces: [Piece]) -> Track {
  poses = pieces.map(piece => Pose.of(piece))
  var extent = poses[0].extent
  for pose in poses { extent = extent.union(pose.extent) }
  Track { poses, extent }
}

fn Track.last_tick(self) -> Int { @poses.size - 1 }

fn Track.at(self, tick: Int) -> read Pose { @poses[min(tick, @last_tick())] }

// Whether the two meet, if this one is put off until `start`.
fn Track.hits(self, start: Int, other: Track) -> Bool {
  if not @extent.meets(other.extent) { return false }
  for tick in start..max(start + @last_tick(), other.last_tick()) {
    (from, to) = (@at(tick - start), @at(tick + 1 - start))
    (other_from, other_to) = (other.at(tick), other.at(tick + 1))
    if not from.extent.union(to.extent).meets(other_from.extent.union(other_to.extent)) { continue }
    sweep = Sweep { from: from.solid, to: to.solid }
    if sweep.parting(Sweep { from: other_from.solid, to: other_to.solid }) is none { return true }
  }

  false
}

// Moves begin at least this many ticks apart, so that the eye can pick each one up.
const stagger = 4

pub type Traffic { tracks: List<Track>, move_count: Int = 0 }

pub fn Traffic.new(pieces: [Piece]) -> Traffic {
  Traffic { tracks: pieces.map(piece => Track.of([piece])) }
}

// The tick at which the last move ends.
pub fn Traffic.duration(self) -> Int { @tracks.map(track => track.last_tick()).max() else 0 }

pub fn Traffic.piece_at(self, piece: Int, tick: Int) -> Piece { @tracks[piece].at(tick).piece }

// Where a piece is once its moves so far are done.
pub fn Traffic.settled(self, piece: Int) -> Piece { @piece_at(piece, @tracks[piece].last_tick()) }

// Sends the pieces by whichever route gets them there soonest. One of the routes has to be clear
// once everything else has stopped.
pub fn Traffic.send(edit self, pieces: [Int], choices: [Route]) {
  var departures = List<(Int, List<Track>)>()
  for route in choices {
    tracks = List.filled_by(pieces.size, member => Track.of(route.map(poses => poses[member])))
    if @first_clear_start(pieces, tracks) is some(start) { departures.push((start, tracks)) }
  }

  (start, tracks) = departures.min_by(((tick, legs)) => tick + legs[0].last_tick())
    else panic("every route is blocked for good")
  for member, piece in pieces {
    edit track = @tracks[piece]
    waiting = track.poses[track.last_tick()]
    track.poses.grow_to(start + 1, waiting)
    track.poses.extend(tracks[member].poses[1..])
    track.extent = track.extent.union(tracks[member].extent)
  }

  @move_count += 1
}

fn Traffic.first_clear_start(self, pieces: [Int], tracks: [Track]) -> Int? {
  // No move waits past the end of the others, or the model would rest while it spells nothing.
  end = @duration()
  var earliest = min(@move_count * stagger, end)
  for piece in pieces { earliest = max(earliest, @tracks[piece].last_tick()) }

  others = List.filled_by(@tracks.size, other => other).filter(other => {
    not pieces.has(other) and tracks.any(track => track.extent.meets(@tracks[other].extent))
  })

  for start in earliest..=end {
    if not others.any(other => tracks.any(track => track.hits(start, @tracks[other]))) {
      return start
    }
  }

  none
}
