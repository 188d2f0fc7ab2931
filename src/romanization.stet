// Spells how a word is said, in lower-case Revised Romanization. The six rules for where two
// syllables meet are numbered as in NOTES.md, under "How a word is read".
import ./hangul { Consonant, Syllable, Vowel }

// In Unicode's order, from ㅏ to ㅣ.
const vowels: List<Text> = [
  "a", "ae", "ya", "yae", "eo", "e", "yeo", "ye", "o", "wa", "wae", "oe", "yo", "u", "wo", "we",
  "wi", "yu", "eu", "ui", "i",
]

table initial_sound(letter: Consonant, is_doubled: Bool) -> Str {
  :giyeok | false => "g"
  :giyeok | true  => "kk"
  :nieun  | _     => "n"
  :digeut | false => "d"
  :digeut | true  => "tt"
  :rieul  | _     => "r"
  :mieum  | _     => "m"
  :bieup  | false => "b"
  :bieup  | true  => "pp"
  :siot   | false => "s"
  :siot   | true  => "ss"
  :ieung  | _     => ""
  :jieut  | false => "j"
  :jieut  | true  => "jj"
  :chieut | _     => "ch"
  :kieuk  | _     => "k"
  :tieut  | _     => "t"
  :pieup  | _     => "p"
  :hieut  | _     => "h"
}

fn as_initial(letters: [Consonant]) -> Str { initial_sound(letters[0], letters.size == 2) }

// How a final that stays in its syllable is said.
type Ending = open | k | n | t | l | m | p | ng

fn Ending.of(final: [Consonant]) -> Ending {
  // Of two letters the first is heard, except in ㄺ, ㄻ and ㄿ.
  heard = if final is [:rieul, :giyeok | :mieum | :pieup] {
    final[1]
  } else {
    final.first() else return :open
  }

  match heard {
    :giyeok | :kieuk => :k
    :nieun => :n
    :digeut | :siot | :jieut | :chieut | :tieut | :hieut => :t
    :rieul => :l
    :mieum => :m
    :bieup | :pieup => :p
    :ieung => :ng
  }
}

fn Ending.spelling(self) -> Str {
  if self == :open { "" } else { @name }
}

pub fn reading_of(syllables: [Syllable]) -> Text {
  var reading = "", previous: Syllable? = none
  for next in syllables {
    if previous is some(syllable) {
      reading.add(between(syllable, next))
    } else {
      reading.add(as_initial(next.initial()))
    }

    reading.add(vowels[next.vowel_index])
    previous = next
  }

  reading + Ending.of(previous?.final() else []).spelling()
}

// Where a syllable's final meets the next one's initial.
data Join { previous: Syllable, final: [Consonant], initial: [Consonant], next: Syllable }

// Spells a syllable's final together with the initial that follows it, by the first rule that fits.
fn between(previous: Syllable, next: Syllable) -> Text {
  (final, initial) = (previous.final(), next.initial())
  join = Join { previous, final, initial, next }
  merged_into_initial_hieut(join)
    else rieul_giyeok_as_l(join)
    else carried_over(join)
    else final_hieut_dropped(join)
    else double_l(join)
    else made_nasal(join)
    else Ending.of(final).spelling() + as_initial(initial)
}

// Rule 1. Some finals merge with the ㅎ of 히, 혀 and their like.
fn merged_into_initial_hieut(join: Join) -> Text? {
  if join.initial != [:hieut] or not has_i_or_ends_like_yeo(join.next) { return none }
  match join.final {
    [:giyeok] => "k"
    [:rieul, :giyeok] => "lk"
    [:bieup] => "p"
    [:rieul, :bieup] => "lp"
    [:digeut | :jieut] => "ch"
    [:nieun, :jieut] => "nch"
    else => none
  }
}

// 여 and 였 are short for 이어 and 이었, so a syllable that ends as they do acts as if it had ㅣ.
fn has_i_or_ends_like_yeo(syllable: Syllable) -> Bool {
  syllable.vowel() == Vowel { standing: :i }
    or (syllable.vowel() == Vowel { standing: :yeo } and syllable.final() is [] | [:siot, :siot])
}

// These keep the k of their ㄺ before ㄱ, where a verb doesn't.
const nouns_in_k = ['닭', '흙', '칡', '삵', '슭'].map(char => Syllable.of(char))

// Rule 2. Before ㄱ, a final ㄺ is l.
fn rieul_giyeok_as_l(join: Join) -> Text? {
  if join.final != [:rieul, :giyeok] or join.initial != [:giyeok] { return none }
  if nouns_in_k.has(join.previous) { return none }
  Ending.l.spelling() + as_initial(join.initial)
}

// Rule 3. Before ㅇ, which is silent, a final begins the next syllable instead.
fn carried_over(join: Join) -> Text? {
  if join.initial != [:ieung] { return none }
  final = without_hieut(join.final)
  if final is [] | [:ieung] { return Ending.of(final).spelling() }

  staying = Int(final is [first, second] and first != second)
  moved = final[staying..]
  sound = match moved {
    [:digeut] if has_i_or_ends_like_yeo(join.next) => "j"
    [:tieut] if has_i_or_ends_like_yeo(join.next) => "ch"
    else => as_initial(moved)
  }

  Ending.of(final[..staying]).spelling() + sound
}

fn without_hieut(final: [Consonant]) -> [Consonant] {
  if final.last() == :hieut { final[..final.size - 1] } else { final }
}

// Rule 4. A final ㅎ drops before some initials, and changes how they're said.
fn final_hieut_dropped(join: Join) -> Text? {
  if join.final.last() != :hieut { return none }
  sound = match join.initial {
    [:giyeok] => "k"
    [:digeut] => "t"
    [:jieut] => "ch"
    [:siot] => "s"
    else => return none
  }

  Ending.of(without_hieut(join.final)).spelling() + sound
}

// Rule 5. ㄹ meets ㄹ or ㄴ as ll.
fn double_l(join: Join) -> Text? {
  match (Ending.of(join.final), join.initial[0]) {
    (:l, :rieul | :nieun) | (:n, :rieul) => "ll"
    else => none
  }
}

// Rule 6. A final is nasal before ㄴ, ㄹ or ㅁ, and that ㄹ is n.
fn made_nasal(join: Join) -> Text? {
  if join.final.is_empty() { return none }
  sound = match join.initial {
    [:nieun | :rieul] => "n"
    [:mieum] => "m"
    else => return none
  }

  as_nasal(Ending.of(join.final)).spelling() + sound
}

table as_nasal(ending: Ending) -> Ending {
  :k   => :ng
  :t   => :n
  :p   => :m
  else => ending
}
