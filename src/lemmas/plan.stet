part of plan

spec fn is_stage_at(stage: Stage, lineup: Lineup) -> Bool {
  stage.places.size == lineup.arrivals.size
    and every piece, place in stage.places { identical(place, lineup.berth(piece).piece) }
}

spec fn are_kinds_at(kinds: [Kind], lineup: Lineup) -> Bool {
  kinds.size == lineup.arrivals.size
    and every piece, kind in kinds { lineup.berth(piece).kind == kind }
}

proof fn stays_thrifty(kinds: [Kind], stage: Stage, next: Stage, from: Lineup, to: Lineup) {
  require is_stage_at(stage, from),
    is_stage_at(next, to),
    are_kinds_at(kinds, from),
    is_thrifty_change(from, to)
  claim wastes_nothing(kinds, stage, next)
}

proof fn fills_every_slot(kinds: [Kind], stage: Stage, lineup: Lineup, word: [Slot]) {
  require is_stage_at(stage, lineup),
    are_kinds_at(kinds, lineup),
    are_berths_of(lineup.stop.berths, word)
  claim stage.builds(word, kinds)

  numbers = lineup.arrivals.map(arrival => arrival.to)
  pieces = lineup.stop.berths.map(berth => berth.piece)
  reorders(numbers, pieces, stage.places)
  permutation_filter(stage.places, pieces, place => place is not none)
  prove identical(pieces[..word.size], word.map(slot => some(slot.piece)))
  prove pieces[word.size..].filter(place => place is not none).size == 0
}

// Taking each item of a list by a different number only reorders it.
proof fn reorders(numbers: [Int], items: [Piece?], taken: [Piece?]) {
  require numbers.size == items.size,
    taken.size == items.size,
    numbers.all_distinct(number => number)
  require every at, number in numbers {
    0 <= number < items.size and identical(taken[at], items[number])
  }

  claim is_permutation(taken, items)

  range = range_list(0, items.size)
  pigeonhole_in_range(numbers, number => number, 0, items.size)
  prove every number in numbers + range { numbers.count_of(number) == range.count_of(number) } by {
    prove if 0 <= number < items.size { range[number] == number }
  }

  permutation_map(numbers, range, number => items.get(number) else none)
  prove identical(numbers.map(number => items.get(number) else none), taken)
  prove identical(range.map(number => items.get(number) else none), items)
}

// This checks the claim itself: a plan that swaps a beam for a spare one doesn't meet it.
pub proof fn swapping_for_a_spare_is_not_thrifty(plan: Plan) {
  require plan.kinds.size == 2, plan.kinds[0] == plan.kinds[1], plan.stages.size == 2
  require plan.stages[0].is_using(0), not plan.stages[0].is_using(1)
  require plan.stages[1].is_using(1), not plan.stages[1].is_using(0)
  claim not plan.is_thrifty()
}
