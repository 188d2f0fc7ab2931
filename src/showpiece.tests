// Rule 5 in NOTES.md, as a viewer sees it in the film.
import unicode
import ./building { slots_of_each }
import ./film { Film }
import ./hangul { Word }
import ./samples { Spelling, every_syllable, scene_of, syllable_of, words_of }
import ./timber { Piece, rounding }

type Change = repeat | swing(syllable: Int) | roof | turn_over(syllable: Int) | other

// This goes by the characters, and not by the code under test.
fn change_between(from: Word, to: Word) -> Change {
  (before, after) = (from.text.char_list(), to.text.char_list())
  if before == after { return :repeat }
  if before.size != after.size { return :other }
  [at] =
    List.filled_by(before.size, at => at).filter(at => before[at] != after[at]) else return :other
  if before[at] == '곰' and after[at] == '문' { return :turn_over(at) }

  (a, b) = (unicode.nfd("{before[at]}").char_list(), unicode.nfd("{after[at]}").char_list())
  if a.size != b.size { return :other }
  match List
      .filled_by(a.size, letter => "{a[letter]}{b[letter]}")
      .filter(pair => pair[..3] != pair[3..]) {
    ["\u{1161}\u{116E}"] => :swing(at)                    // ㅏ ㅜ
    ["\u{1102}\u{1103}"] | ["\u{11AB}\u{11AE}"] => :roof  // ㄴ ㄷ, as initials and as finals
    else => :other
  }
}

// The number of swings in the unbroken run of showpieces that a change belongs to.
fn swings_in_run(changes: [Change], index: Int) -> Int {
  onward = changes[index..] + changes[..index]
  end = onward.find(:other) else onward.size
  start = onward.find_last_where(change => change is :other) else onward.size
  (onward[..end] + onward[start..]).count(change => change is :swing(_))
}

// The poses during one change of the pieces that begin it in these slots.
fn followed(moves: [List<Piece>], slots: [Slot]) -> List<List<Piece>> {
  found = moves.filter(poses => slots.any(slot => slot.piece.coincides(poses[0])))
  expect found.size == slots.size
  found
}

fn is_still(poses: [Piece]) -> Bool { poses.all(pose => pose == poses[0]) }

// Whether the pieces turn by the angle as one body, and end up in the slots.
fn turns_into(body: [List<Piece>], angle: F64, slots: [Slot]) -> Bool {
  body.all(poses => {
    last = poses[poses.size - 1]
    span = (poses[0].center - body[0][0].center).length()
    (last.spin - poses[0].spin).is_near(angle, rounding)
      and slots.any(slot => slot.piece.coincides(last))
      and List
        .filled_by(poses.size, tick => (poses[tick].center - body[0][tick].center).length())
        .all(now => now.is_near(span, rounding))
  })
}

fn is_shown(change: Change, moves: [List<Piece>], from: [Slot], to: [Slot]) -> Bool {
  (at, angle) = match change {
    :other => return true
    :repeat => return moves.all(poses => is_still(poses))
    :roof => {
      return followed(moves, from).all(poses => is_still(poses))
        and moves.count(poses => not is_still(poses)) == 1
    }
    :swing(syllable) => (syllable, -90.0)
    :turn_over(syllable) => (syllable, -180.0)
  }

  [body, goal] = [from, to].map(word => {
    word.filter(slot => slot.syllable == at and (slot.role == :vowel or change is :turn_over(_)))
  }) else panic("there are two words")

  turns_into(followed(moves, body), angle, goal)
    and followed(moves, from.filter(slot => slot.syllable != at)).all(poses => is_still(poses))
}

fn moves_of(loop_film: Film, word: Int) -> List<List<Piece>> {
  loop_film.tracks.map(track => copy track[loop_film.rests[word]..=loop_film.rests[word + 1]])
}

fn changes_of(words: [Word]) -> List<Change> {
  List.filled_by(words.size, at => change_between(words[at], words[(at + 1) % words.size]))
}

// Returns the numbers of the changes that aren't shown as rule 5 describes them.
fn disturbed(words: [Word]) -> List<Int> {
  (slots, changes) = (slots_of_each(words), changes_of(words))
  loop_film = scene_of(words).film
  List.filled_by(words.size, at => at).filter(at => {
    (from, to) = (slots[at], slots[(at + 1) % words.size])
    expect is_between(from, to) == (changes[at] != :other)
    not is_shown(changes[at], moves_of(loop_film, at), from, to)
  })
}

fn vowel_swings(words: [Word], word: Int, syllable: Int) -> Bool {
  slots = slots_of_each(words)
  [from, to] = slots[word..=word + 1].map(
    all => all.filter(slot => slot.syllable == syllable and slot.role == :vowel)
  ) else panic("there are two words")
  turns_into(followed(moves_of(scene_of(words).film, word), from), -90.0, to)
}

// Most steps rewrite a syllable of the last word, so that showpieces are common and sometimes
// follow one another.
type Step = word(Spelling) | repeat | swing(u8) | initial_roof(u8) | final_roof(u8) | bear(u8)
type Steps = List<Step> where it.size <= 5

fn words_from(first: Spelling, steps: Steps) -> List<Word> {
  var spellings: List<Spelling> = [first]
  for step in steps {
    last = spellings[spellings.size - 1]
    at = match step {
      :word(spelling) => {
        spellings.push(spelling)
        continue
      }
      :repeat => {
        spellings.push(last)
        continue
      }
      :swing(n) | :initial_roof(n) | :final_roof(n) | :bear(n) => Int(n) % last.size
    }

    (from, to) = match step {
      :swing(_) =>
        (Syllable { ..last[at], vowel_index: 0 }, Syllable { ..last[at], vowel_index: 13 })
      :initial_roof(_) =>
        (Syllable { ..last[at], initial_index: 2 }, Syllable { ..last[at], initial_index: 3 })
      :final_roof(_) =>
        (Syllable { ..last[at], final_index: 4 }, Syllable { ..last[at], final_index: 7 })
      else => (syllable_of('곰'), syllable_of('문'))
    }

    for syllable in if from == last[at] { [to][..] } else { [from, to][..] } {
      spellings.push(List.filled_by(last.size, other => if other == at {
        syllable
      } else {
        last[other]
      }))
    }
  }

  spellings.flat_map(spelling => words_of([spelling]))
}

test "in any list, a showpiece is shown whole unless two swings share its run" (
  first: Spelling,
  steps: Steps,
) {
  set_time_limit(120s)
  words = words_from(first, steps)
  expect disturbed(words).all(at => swings_in_run(changes_of(words), at) >= 2)
}

test "bringing the pieces home doesn't break up a swing, or take ㄷ's roof from ㄹ" {
  expect disturbed(hangul.read_words(each("말 물 소리 의자 감사 강", "날 달 봄"))) == []
}

test "every syllable with ㅏ swings, and every one with a lone ㄴ only gains a roof" {
  set_time_limit(120s)
  var pairs = List<(Syllable, Syllable)>()
  for from in every_syllable() {
    if from.vowel_index == 0 { pairs.push((from, Syllable { ..from, vowel_index: 13 })) }
    if from.initial_index == 2 { pairs.push((from, Syllable { ..from, initial_index: 3 })) }
    if from.final_index == 4 { pairs.push((from, Syllable { ..from, final_index: 7 })) }
  }

  for (from, to) in pairs {
    words = words_of([[from], [to]])
    expect changes_of(words)[0] != :other and disturbed(words) == []
  }
}

test "the default words show a turn, a roof and a swing, and both vowels of 바다 swing" {
  words = hangul.read_words("곰 문 날 달 바다 부두 마당 공원")
  expect disturbed(words) == []
  expect vowel_swings(words, word: 4, syllable: 0) and vowel_swings(words, word: 4, syllable: 1)
}

test "between two swings, coming home may move a beam that would have stayed" {
  // 숙각 needs a short beam that neither neighbor does. It's fetched for one syllable and another
  // is retired from the other, so the two would come round in each other's places.
  words = hangul.read_words("삭각 숙각 숙국")
  expect disturbed(words) == [0]
  expect vowel_swings(words, word: 0, syllable: 0) and vowel_swings(words, word: 1, syllable: 1)
}
