import ./building { slots_of_each }
import ./samples { Spelling, built_from, words_of }

test "곰 turns over whole to stand as 문" {
  words = built_from(each("곰 문", "문 곰", "흰곰 대문"))
  turned = between(words[0], words[1]).filter(assembly => assembly.turn == -180.0)
  expect turned.any(assembly => assembly.links.size == 10)
}

test "ㅏ swings a quarter turn clockwise to become ㅜ" {
  words = built_from(each("아 우", "간 군", "바다 부두", "말 무"))
  for assembly in between(words[0], words[1]) {
    if assembly.links.any(link => words[0][link.from].role == :vowel) {
      expect assembly.turn == -90.0
      expect assembly.links.all(link => words[1][link.to].role == :vowel)
    }
  }
}

test "ㄴ stays where it is to become ㄷ" {
  words = built_from(each("나 다", "날 달", "눈 둔", "산 삳"))
  links = between(words[0], words[1]).flat_map(assembly => assembly.links)
  expect links.size == words[0].size and words[1].size == links.size + 1
  expect links.all(link => words[0][link.from].piece.coincides(words[1][link.to].piece))
}

test "every piece that can be reused is, once, and assemblies keep their shape" (
  first: Spelling,
  second: Spelling,
) {
  words = slots_of_each(words_of([first, second]))
  (from, to) = (words[0], words[1])
  assemblies = between(from, to)
  links = assemblies.flat_map(assembly => assembly.links)
  expect Set.of(links.map(link => link.from)).size == links.size
  expect Set.of(links.map(link => link.to)).size == links.size
  for kind in Kind.all {
    expect links.count(link => from[link.from].piece.kind == kind)
      == min(from.count(slot => slot.piece.kind == kind), to.count(slot => slot.piece.kind == kind))
  }

  for assembly in assemblies {
    pivot = from[assembly.links[0].from].piece.center
    offset = to[assembly.links[0].to].piece.center - pivot
    for link in assembly.links {
      expect from[link.from].piece.turned(pivot, assembly.turn)
        .moved(offset)
        .coincides(to[link.to].piece)
    }
  }
}
