import ./building { slots_of_each }
import ./samples { Spellings, built_from, words_of }

fn check(words: [List<Slot>]) {
  plan = for_words(words)
  for word, stage in plan.stages {
    // The pieces in use are exactly the word's, and each keeps its kind.
    standing = stage.places.filter_map(place => place)
    expect standing.size == words[word].size
    expect words[word].all(slot => standing.has(slot.piece))
    for piece, kind in plan.kinds {
      expect stage.places[piece] is none or stage.places[piece]?.kind == kind
    }

    // No plan could fetch less than what the next word has more of.
    next = plan.after(word)
    for kind in Kind.all {
      var fetched = 0
      for piece, place in next.places {
        if place?.kind == kind and stage.places[piece] is none { fetched += 1 }
      }

      needed = words[(word + 1) % words.size].count(slot => slot.piece.kind == kind)
      expect fetched == max(needed - standing.count(piece => piece.kind == kind), 0)
    }

    // Each reused piece is in one shift, which takes it to its place in the next word.
    shifted = stage.shifts.flat_map(shift => shift.pieces).sorted()
    expect shifted == List
      .filled_by(plan.kinds.size, piece => piece)
      .filter(piece => stage.places[piece] is not none and next.places[piece] is not none)
    for shift in stage.shifts {
      from = shift.pieces.filter_map(piece => stage.places[piece])
      to = shift.pieces.filter_map(piece => next.places[piece])
      for index, piece in from {
        turned = piece.turned(from[0].center, shift.turn)
        expect turned.moved(to[0].center - from[0].center).coincides(to[index])
      }
    }
  }
}

test "any words are built exactly, with the least new timber" (spellings: Spellings) {
  check(slots_of_each(words_of(spellings)))
}

test "one word, repeats and words of very different sizes are built with the least new timber" {
  check(built_from(each("곰", "곰 곰", "곰 문 곰 문", "이 쀍쀍쀍 응 대한민국", "가나 나가 가가")))
}

test "bringing the pieces home doesn't break up the bear's turn" {
  words = built_from(each("곰 문", "곰 문 몸", "곰 문 군", "곰 문 물 불 공", "곰 문 바다 산"))
  plan = for_words(words)
  expect plan.stages[0].shifts.any(shift => shift.pieces.size == 10 and shift.turn == -180.0)
}

test "a vowel can swing all the way round" {
  for stage in for_words(built_from("아 우 어 오")).stages {
    expect stage.shifts.any(shift => shift.pieces.size == 4 and shift.turn == -90.0)
  }
}
