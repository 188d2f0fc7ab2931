part of journeys

// Each of these different pieces comes round to the first place of the next.
spec fn is_chain(pieces: [Int], ending: Lineup) -> Bool {
  pieces.size > 0
    and pieces.all_distinct(piece => piece)
    and every piece in pieces { 0 <= piece < ending.arrivals.size }
    and every at in 1..pieces.size { ending.arrivals[pieces[at - 1]].to == pieces[at] }
}

// And the last comes round to the first place of the first.
spec fn is_tangle(pieces: [Int], ending: Lineup) -> Bool {
  is_chain(pieces, ending) and ending.arrivals[pieces[pieces.size - 1]].to == pieces[0]
}

spec fn is_allowed(found: Exchange, lineups: [Lineup], tangle: [Int]) -> Bool {
  0 <= found.word < lineups.size - 1
    and 0 <= found.early < found.late < tangle.size
    and may_exchange(
      lineups[found.word],
      lineups[found.word + 1],
      tangle[found.late],
      tangle[found.early],
    )
}

spec fn swapped(piece: Int, a: Int, b: Int) -> Int {
  if piece == a { b } else if piece == b { a } else { piece }
}

spec fn is_swapped(before: Lineup, after: Lineup, a: Int, b: Int) -> Bool {
  identical(after.stop, before.stop)
    and every piece, exit in after.arrivals { exit.to == before.arrivals[swapped(piece, a, b)].to }
}

proof fn tangle_splits(tangle: [Int], before: Lineup, after: Lineup, early: Int, late: Int) {
  require 0 <= early < late < tangle.size, is_tangle(tangle, before)
  require is_swapped(before, after, tangle[late], tangle[early])
  claim is_tangle(tangle[..early + 1] + tangle[late + 1..], after)
}

proof fn exchange_is_thrifty(from: Lineup, to: Lineup, exchanged: Lineup, a: Int, b: Int) {
  require 0 <= a < from.arrivals.size, 0 <= b < from.arrivals.size, is_thrifty_change(from, to)
  require from.berth(a).kind == from.berth(b).kind, may_exchange(from, to, a, b)
  require is_swapped(to, exchanged, a, b)
  claim is_thrifty_change(from, exchanged)
}

proof fn renumbering_is_thrifty(
  from: Lineup,
  to: Lineup,
  new_from: Lineup,
  new_to: Lineup,
  a: Int,
  b: Int,
) {
  require 0 <= a < from.arrivals.size, 0 <= b < from.arrivals.size, is_thrifty_change(from, to)
  require is_swapped(from, new_from, a, b), is_swapped(to, new_to, a, b)
  claim is_thrifty_change(new_from, new_to)
}
