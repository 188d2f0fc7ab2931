// Times the moves of one change of word, so that as much happens at once as can without a
// collision.
import ./collision { Extent, Pose, collide }
import ./routes { Route }
import ./solid { Sweep }
import ./timber { Piece }

// A piece's pose at each tick. It stays in the last one. `extent` covers them all.
type Track { poses: List<Pose>, extent: Extent }
  claim @poses.size > 0

fn Track.of(pieces: [Piece]) -> Track {
  claim result.poses.size == pieces.size
  claim every tick, piece in pieces { identical(result.poses[tick].piece, piece) }

  poses = pieces.map(piece => Pose.of(piece))
  var extent = poses[0].extent
  for pose in poses { extent = extent.union(pose.extent) }
  Track { poses, extent }
}

fn Track.last_tick(self) -> Int { @poses.size - 1 }

fn Track.at(self, tick: Int) -> read Pose { @poses[min(tick, @last_tick())] }

fn Track.sweep(self, tick: Int) -> Sweep<read Pose> { Sweep { from: @at(tick), to: @at(tick + 1) } }

spec fn Track.end(self) -> Piece { @poses[@poses.size - 1].piece }

// Waits until `start`, and then goes on along the other track.
fn Track.continue_with(edit self, other: Track, start: Int) {
  claim if other.poses.size >= 2 { identical(@end(), other.end()) }
  claim identical(@poses[0], (old self).poses[0])

  waiting = @poses[@last_tick()]
  @poses.grow_to(start + 1, waiting)
  @poses.extend(other.poses[1..])
  @extent = @extent.union(other.extent)
}

// Whether the two meet, if this one is put off until `start`.
fn Track.hits(self, start: Int, other: Track) -> Bool {
  if not @extent.meets(other.extent) { return false }
  for tick in start..max(start + @last_tick(), other.last_tick()) {
    if collide(@sweep(tick - start), other.sweep(tick)) { return true }
  }

  false
}

// Moves begin at least this many ticks apart, so that the eye can pick each one up.
const stagger = 4

pub type Traffic { tracks: List<Track>, move_count: Int = 0 }

// Where each piece is once its moves so far are done.
pub spec fn Traffic.ends(self) -> List<Piece> { @tracks.map(track => track.end()) }

// Where each piece is before any of its moves.
pub spec fn Traffic.starts(self) -> List<Piece> { @tracks.map(track => track.poses[0].piece) }

pub fn Traffic.new(pieces: [Piece]) -> Traffic {
  claim identical(result.starts(), pieces) and identical(result.ends(), pieces)

  Traffic { tracks: pieces.map(piece => Track.of([piece])) }
}

// The tick at which the last move ends.
pub fn Traffic.duration(self) -> Int { @tracks.map(track => track.last_tick()).max() else 0 }

pub fn Traffic.piece_at(self, piece: Int, tick: Int) -> Piece {
  claim if tick == 0 { identical(result, @starts()[piece]) }
  claim if tick >= @duration() { identical(result, @ends()[piece]) }

  @tracks[piece].at(tick).piece
}

// Where a piece is once its moves so far are done.
pub fn Traffic.settled(self, piece: Int) -> Piece {
  claim 0 <= piece < @ends().size and identical(result, @ends()[piece])

  @tracks[piece].at(@tracks[piece].last_tick()).piece
}

// Sends the pieces by whichever route gets them there soonest. One of the routes has to be clear
// once everything else has stopped.
pub fn Traffic.send(edit self, pieces: [Int], choices: [Route]) {
  require every route in choices { route.size >= 2 }
  require every a, piece in pieces {
    every b in 0..a { pieces[b] != piece }
  }

  claim identical(@starts(), (old self).starts())

  // They end up where one of the routes does, and no other piece moves.
  claim @ends().size == (old self).ends().size
  claim any route in choices {
    every member, piece in pieces {
      0 <= piece < @ends().size
        and member < route[route.size - 1].size
        and identical(@ends()[piece], route[route.size - 1][member])
    }
  }

  claim every piece, end in @ends() {
    pieces.has(piece) or identical(end, (old self).ends()[piece])
  }

  var departures = List<(Int, List<Track>)>()
  for route in choices {
    invariant every departure in departures {
      any known in choices { are_along(departure.1, known, pieces.size) }
    }

    tracks = tracks_along(route, pieces.size)
    if @first_clear_start(pieces, tracks) is some(start) { departures.push((start, tracks)) }
  }

  (start, tracks) = departures.min_by(((tick, legs)) => tick + legs[0].last_tick())
    else panic("every route is blocked for good")
  for member, piece in pieces {
    invariant every done in 0..member {
      0 <= pieces[done] < @tracks.size
        and identical(@tracks[pieces[done]].end(), tracks[done].end())
    }

    @tracks[piece].continue_with(tracks[member], start)
  }

  @move_count += 1
}

// Whether the tracks move, and end where the route's first `count` members do.
spec fn are_along(tracks: [Track], route: Route, count: Int) -> Bool {
  tracks.size == count and route.size > 0 and every member, track in tracks {
    track.poses.size >= 2
      and member < route[route.size - 1].size
      and identical(track.end(), route[route.size - 1][member])
  }
}

fn tracks_along(route: Route, count: Int) -> List<Track> {
  require route.size >= 2, count >= 0
  claim are_along(result, route, count)

  var tracks = List<Track>()
  for member in 0..count { tracks.push(Track.of(route.map(poses => poses[member]))) }

  tracks
}

fn Traffic.first_clear_start(self, pieces: [Int], tracks: [Track]) -> Int? {
  // No move waits past the end of the others, or the model would rest while it spells nothing.
  end = @duration()
  var earliest = min(@move_count * stagger, end)
  for piece in pieces { earliest = max(earliest, @tracks[piece].last_tick()) }

  others = List.filled_by(@tracks.size, other => other).filter(other => {
    not pieces.has(other) and tracks.any(track => track.extent.meets(@tracks[other].extent))
  })

  for start in earliest..=end {
    if not others.any(other => tracks.any(track => track.hits(start, @tracks[other]))) {
      return start
    }
  }

  none
}
