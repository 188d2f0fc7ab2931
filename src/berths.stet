// A word has a berth for every piece of the model: first its own slots, then the courtyard.
// This module numbers the berths, and leads each one to a berth of the next word.
part lemmas/berths

import ./building { Slot }
import ./links { Assembly }
import ./timber { Kind, Piece }

// `piece` is none in the courtyard.
pub data Berth { kind: Kind, piece: Piece? }

pub spec fn used_by(word: [Slot], kind: Kind) -> Int { word.count(slot => slot.piece.kind == kind) }

pub spec fn room_for(berths: [Berth], kind: Kind) -> Int {
  berths.count(berth => berth.kind == kind)
}

pub spec fn are_berths_of(berths: [Berth], word: [Slot]) -> Bool {
  berths.size >= word.size and every at, berth in berths {
    if at < word.size {
      berth.kind == word[at].piece.kind and identical(berth.piece, some(word[at].piece))
    } else {
      berth.piece is none
    }
  }
}

// Whether no piece of the kind waits in the courtyard.
pub spec fn uses_all(berths: [Berth], kind: Kind) -> Bool {
  every berth in berths { berth.kind != kind or berth.piece is not none }
}

// How many pieces of a kind the model has.
fn stock(words: [List<Slot>], kind: Kind) -> Int {
  require not words.is_empty()

  // There are enough for every word.
  claim every word in words { used_by(word, kind) <= result }

  // There are no more than some word needs all at once.
  claim any word in words { used_by(word, kind) == result }

  words.map(word => word.count(slot => slot.piece.kind == kind)).max()
    else panic("there are no words")
}

fn berths_of(word: [Slot], words: [List<Slot>]) -> List<Berth> {
  require not words.is_empty()
  proved require any other in words { identical(other, word) }
  claim never panics
  claim are_berths_of(result, word)
  claim every kind: Kind { room_for(result, kind) == stock(words, kind) }

  var berths = word.map(slot => Berth { kind: slot.piece.kind, piece: slot.piece })
  for at, kind in Kind.all {
    invariant every other: Kind {
      room_for(berths, other)
        == if Int(other) < at { stock(words, other) } else { used_by(word, other) }
    }

    spares = stock(words, kind) - word.count(slot => slot.piece.kind == kind)
    berths.grow_by(spares, Berth { kind, piece: none })
  }

  berths
}

// Whether two words have berths for the same pieces.
pub spec fn are_alike(a: [Berth], b: [Berth]) -> Bool {
  a.size == b.size and every kind: Kind { room_for(a, kind) == room_for(b, kind) }
}

// Returns each word's berths.
pub fn for_words(words: [List<Slot>]) -> List<List<Berth>> {
  require not words.is_empty()
  claim never panics
  claim result.size == words.size
  claim every at, berths in result {
    are_berths_of(berths, words[at]) and are_alike(berths, result[0])
  }

  // For each kind, some word uses every piece.
  claim every kind: Kind {
    any at, berths in result {
      uses_all(berths, kind) and room_for(berths, kind) == used_by(words[at], kind)
    }
  }

  all = words.map(word => berths_of(word, words))
  prove every berths in all { berths.size == all[0].size } by {
    size_by_kind(berths)
    size_by_kind(all[0])
  }

  prove every kind: Kind {
    every at, berths in all {
      if room_for(berths, kind) == used_by(words[at], kind) { uses_all(berths, kind) }
    }
  } by {
    none_spare(berths, words[at], kind)
  }

  all
}

// Where a piece goes for the next word, and the number of the assembly that it goes with.
pub data Exit { to: Int, assembly: Int? = none }

pub spec fn Exit.is_among(self, assemblies: [Assembly]) -> Bool {
  if @assembly is some(number) { 0 <= number < assemblies.size } else { true }
}

// Whether piece a is retired to the courtyard while b, which is like it, is fetched from there.
pub spec fn is_wasteful(a_from: Berth, a_to: Berth, b_from: Berth, b_to: Berth) -> Bool {
  a_from.kind == b_from.kind
    and a_from.piece is not none
    and a_to.piece is none
    and b_from.piece is none
    and b_to.piece is not none
}

pub spec fn slots_come_first(berths: [Berth]) -> Bool {
  every i, early in berths {
    every j, late in berths {
      if i <= j and early.piece is none { late.piece is none }
    }
  }
}

// Returns an exit for each berth. The assemblies are only proposals, so that what's claimed here
// doesn't depend on how they were found.
pub fn exits_between(from: [Berth], to: [Berth], assemblies: [Assembly]) -> List<Exit> {
  proved require are_alike(from, to), slots_come_first(from), slots_come_first(to)
  claim never panics
  claim terminates

  // Each piece goes to a berth of its kind, which no other piece goes to.
  claim result.size == from.size
  claim every at, exit in result { 0 <= exit.to < to.size and to[exit.to].kind == from[at].kind }
  claim every a, first in result {
    every b, second in result { a == b or first.to != second.to }
  }

  claim every exit in result { exit.is_among(assemblies) }

  // None is fetched while one like it is retired.
  claim every a, first in result {
    every b, second in result {
      not is_wasteful(from[a], to[first.to], from[b], to[second.to])
    }
  }

  // These hold the kinds of the pieces that have no exit yet, and of the berths that are still
  // free.
  var waiting: List<Kind?> = from.map(berth => some(berth.kind))
  var free: List<Kind?> = to.map(berth => some(berth.kind))
  var exits = List.filled(from.size, Exit { to: 0 })
  for number, assembly in assemblies {
    invariant is_under_way(from, to, waiting, free, exits) and only_reuses(from, to, waiting, exits)

    for link in assembly.links {
      is_reuse = from.get(link.from)?.piece is not none and to.get(link.to)?.piece is not none
      if is_reuse and waiting[link.from] is not none and waiting[link.from] == free[link.to] {
        exits[link.from] = Exit { to: link.to, assembly: number }
        waiting[link.from] = none
        free[link.to] = none
      }
    }
  }

  // The rest take the first free berth. Slots come first in both words, so nothing goes to the
  // courtyard or comes from it while it could be spared the trip.
  for at in 0..from.size {
    invariant is_under_way(from, to, waiting, free, exits)
      and wastes_nothing(from, to, waiting, free, exits)
    invariant every done in 0..at { waiting[done] is none }

    if waiting[at] is none { continue }
    target = free.find(waiting[at]) else panic("both words have the same pieces")
    exits[at] = Exit { to: target }
    waiting[at] = none
    free[target] = none
  }

  exits
}
