// Spells how a word is said, in lower-case Revised Romanization. NOTES.md has the rules for
// where two syllables meet.
import ./hangul { Consonant, Syllable }

// In Unicode's order, from ㅏ to ㅣ.
const vowels: List<Text> = [
  "a", "ae", "ya", "yae", "eo", "e", "yeo", "ye", "o", "wa", "wae", "oe", "yo", "u", "wo", "we",
  "wi", "yu", "eu", "ui", "i",
]

table initial_sound(letter: Consonant, is_doubled: Bool) -> Str {
  :giyeok | false => "g"
  :giyeok | true  => "kk"
  :nieun  | _     => "n"
  :digeut | false => "d"
  :digeut | true  => "tt"
  :rieul  | _     => "r"
  :mieum  | _     => "m"
  :bieup  | false => "b"
  :bieup  | true  => "pp"
  :siot   | false => "s"
  :siot   | true  => "ss"
  :ieung  | _     => ""
  :jieut  | false => "j"
  :jieut  | true  => "jj"
  :chieut | _     => "ch"
  :kieuk  | _     => "k"
  :tieut  | _     => "t"
  :pieup  | _     => "p"
  :hieut  | _     => "h"
}

fn as_initial(letters: [Consonant]) -> Str { initial_sound(letters[0], letters.size == 2) }

// How a final that stays in its syllable is said.
type Ending = open | k | n | t | l | m | p | ng

fn Ending.of(final: [Consonant]) -> Ending {
  // Of two letters the first is heard, except in ㄺ, ㄻ and ㄿ.
  heard = if final is [:rieul, :giyeok | :mieum | :pieup] {
    final[1]
  } else {
    final.first() else return :open
  }

  match heard {
    :giyeok | :kieuk => :k
    :nieun => :n
    :digeut | :siot | :jieut | :chieut | :tieut | :hieut => :t
    :rieul => :l
    :mieum => :m
    :bieup | :pieup => :p
    :ieung => :ng
  }
}

fn Ending.spelling(self) -> Str {
  if self == :open { "" } else { @name }
}

table before_nasal(ending: Ending) -> Ending {
  :k   => :ng
  :t   => :n
  :p   => :m
  else => ending
}

table after_hieut(initial: Consonant) -> Str? {
  :giyeok => "k"
  :digeut => "t"
  :jieut  => "ch"
  :siot   => "s"
  else    => none
}

fn merged_with_hieut(final: [Consonant]) -> Str? {
  match final {
    [:giyeok] => "k"
    [:rieul, :giyeok] => "lk"
    [:bieup] => "p"
    [:rieul, :bieup] => "lp"
    [:digeut | :jieut] => "ch"
    [:nieun, :jieut] => "nch"
    else => none
  }
}

// Whether it has the vowel ㅣ, or ends as 여 and 였 do, which are short for 이어 and 이었.
fn has_i(syllable: Syllable) -> Bool {
  vowel = vowels[syllable.vowel_index]
  vowel == "i" or (vowel == "yeo" and syllable.final() is [] | [:siot, :siot])
}

// These keep the k of their ㄺ before ㄱ, where a verb doesn't.
const nouns_in_k = ['닭', '흙', '칡', '삵', '슭'].map(char => Syllable.of(char))

pub fn reading_of(syllables: [Syllable]) -> Text {
  var reading = "", previous: Syllable? = none
  for syllable in syllables {
    reading.add(between(previous, syllable) + vowels[syllable.vowel_index])
    previous = syllable
  }

  reading + Ending.of(previous?.final() else []).spelling()
}

// Spells a syllable's final together with the initial that follows it.
fn between(previous: Syllable?, next: Syllable) -> Text {
  (final, initial) = (previous?.final() else [], next.initial())
  if initial == [:hieut] and has_i(next) and merged_with_hieut(final) is some(sound) {
    return sound
  }

  if final == [:rieul, :giyeok] and initial == [:giyeok] and not nouns_in_k.has(previous) {
    return "lg"
  }

  has_hieut = final.last() == :hieut
  kept = if has_hieut { final[..final.size - 1] } else { final }
  if initial == [:ieung] { return carried_over(kept, next) }
  if has_hieut and initial is [letter] and after_hieut(letter) is some(sound) {
    return Ending.of(kept).spelling() + sound
  }

  ending = Ending.of(final)
  match (ending, initial[0]) {
    (:l, :rieul | :nieun) | (:n, :rieul) => "ll"
    (_, :rieul) if ending != :open => before_nasal(ending).spelling() + "n"
    (_, :nieun | :mieum) => before_nasal(ending).spelling() + as_initial(initial)
    else => ending.spelling() + as_initial(initial)
  }
}

// Before ㅇ, which is silent, a final begins the next syllable instead.
fn carried_over(final: [Consonant], next: Syllable) -> Text {
  if final is [] | [:ieung] { return Ending.of(final).spelling() }

  staying = Int(final is [first, second] and first != second)
  moved = final[staying..]
  sound = match moved {
    [:digeut] if has_i(next) => "j"
    [:tieut] if has_i(next) => "ch"
    else => as_initial(moved)
  }

  Ending.of(final[..staying]).spelling() + sound
}
