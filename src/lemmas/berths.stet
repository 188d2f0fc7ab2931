part of berths

proof fn size_by_kind(berths: [Berth]) {
  claim berths.size
    == room_for(berths, :beam_2)
      + room_for(berths, :beam_3)
      + room_for(berths, :beam_5)
      + room_for(berths, :beam_11)
      + room_for(berths, :small_ring)
      + room_for(berths, :large_ring)
}

proof fn none_spare(berths: [Berth], word: [Slot], kind: Kind) {
  require are_berths_of(berths, word)
  claim if room_for(berths, kind) == used_by(word, kind) { uses_all(berths, kind) }
}

// The exits so far lead to different berths, and there's a free one for each piece that's waiting.
spec fn is_under_way(
  from: [Berth],
  to: [Berth],
  waiting: [Kind?],
  free: [Kind?],
  exits: [Exit],
) -> Bool {
  waiting.size == from.size
    and exits.size == from.size
    and free.size == to.size
    and every kind: Kind { waiting.count_of(some(kind)) == free.count_of(some(kind)) }
    and every at, berth in to { free[at] is none or free[at] == berth.kind }
    and every at, exit in exits {
      if waiting[at] is some(kind) {
        kind == from[at].kind
      } else {
        0 <= exit.to < to.size and to[exit.to].kind == from[at].kind and free[exit.to] is none
      }
    }
    and every a, first in exits {
      every b, second in exits {
        a == b or waiting[a] is not none or waiting[b] is not none or first.to != second.to
      }
    }
}

// So far, every exit leads from a slot to a slot.
spec fn only_reuses(from: [Berth], to: [Berth], waiting: [Kind?], exits: [Exit]) -> Bool {
  every at, exit in exits {
    waiting[at] is not none or (from[at].piece is not none and to[exit.to].piece is not none)
  }
}

// Once a piece is retired, no slot of its kind is free, and none has been filled from the
// courtyard.
spec fn wastes_nothing(
  from: [Berth],
  to: [Berth],
  waiting: [Kind?],
  free: [Kind?],
  exits: [Exit],
) -> Bool {
  every a, first in exits {
    if waiting[a] is none and from[a].piece is not none and to[first.to].piece is none {
      every b, berth in to { free[b] != from[a].kind or berth.piece is none }
        and every b, second in exits {
          waiting[b] is not none or not is_wasteful(from[a], to[first.to], from[b], to[second.to])
        }
    }
  }
}
