// The changes of word that SPEC.md describes, which the plan leaves undisturbed if it can.
import ./building { Slot }
import ./hangul { Syllable, Vowel }

// Whether the two words are the same, or differ in one syllable by a swing, a roof or a turn.
pub fn is_between(from: [Slot], to: [Slot]) -> Bool {
  (before, after) = (syllables(from), syllables(to))
  if before.size != after.size { return false }

  changed = List.filled_by(before.size, at => (before[at], after[at])).filter(((a, b)) => a != b)
  changed.size <= 1
    and changed.all(((a, b)) => swings(a, b) or gains_roof(a, b) or turns_over(a, b))
}

fn syllables(word: [Slot]) -> List<Syllable> {
  word.chunks_by(slot => slot.syllable).map(slots => slots[0].spelling)
}

// ㅏ becomes ㅜ.
fn swings(from: Syllable, to: Syllable) -> Bool {
  from.vowel() == Vowel { standing: :a }
    and to.vowel() == Vowel { lying: :u }
    and to == Syllable { ..from, vowel_index: to.vowel_index }
}

// An initial or a final ㄴ becomes ㄷ.
fn gains_roof(from: Syllable, to: Syllable) -> Bool {
  if to == (Syllable { ..from, initial_index: to.initial_index }) {
    return from.initial() == [:nieun] and to.initial() == [:digeut]
  }

  to == Syllable { ..from, final_index: to.final_index }
    and from.final() == [:nieun]
    and to.final() == [:digeut]
}

fn turns_over(from: Syllable, to: Syllable) -> Bool {
  from == Syllable.of('곰') and to == Syllable.of('문')
}
