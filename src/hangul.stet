// Reads Korean words as syllables, and syllables as the letters that they're written with.
import unicode

pub type Consonant =
  | giyeok  // ㄱ
  | nieun   // ㄴ
  | digeut  // ㄷ
  | rieul   // ㄹ
  | mieum   // ㅁ
  | bieup   // ㅂ
  | siot    // ㅅ
  | ieung   // ㅇ
  | jieut   // ㅈ
  | chieut  // ㅊ
  | kieuk   // ㅋ
  | tieut   // ㅌ
  | pieup   // ㅍ
  | hieut   // ㅎ

// The part of a vowel that lies below the initial consonant: ㅗ ㅛ ㅜ ㅠ ㅡ.
pub type Lying = o | yo | u | yu | eu

// The part of a vowel that stands to the right of it: ㅏ ㅐ ㅑ ㅒ ㅓ ㅔ ㅕ ㅖ ㅣ.
pub type Standing = a | ae | ya | yae | eo | e | yeo | ye | i

pub data Vowel { lying: Lying? = none, standing: Standing? = none }

// These three lists are in Unicode's order. Two consonants are written side by side.
const initials: List<List<Consonant>> = [
  [:giyeok],           // ㄱ
  [:giyeok, :giyeok],  // ㄲ
  [:nieun],            // ㄴ
  [:digeut],           // ㄷ
  [:digeut, :digeut],  // ㄸ
  [:rieul],            // ㄹ
  [:mieum],            // ㅁ
  [:bieup],            // ㅂ
  [:bieup, :bieup],    // ㅃ
  [:siot],             // ㅅ
  [:siot, :siot],      // ㅆ
  [:ieung],            // ㅇ
  [:jieut],            // ㅈ
  [:jieut, :jieut],    // ㅉ
  [:chieut],           // ㅊ
  [:kieuk],            // ㅋ
  [:tieut],            // ㅌ
  [:pieup],            // ㅍ
  [:hieut],            // ㅎ
]

const vowels: List<Vowel> = [
  Vowel { standing: :a },              // ㅏ
  Vowel { standing: :ae },             // ㅐ
  Vowel { standing: :ya },             // ㅑ
  Vowel { standing: :yae },            // ㅒ
  Vowel { standing: :eo },             // ㅓ
  Vowel { standing: :e },              // ㅔ
  Vowel { standing: :yeo },            // ㅕ
  Vowel { standing: :ye },             // ㅖ
  Vowel { lying: :o },                 // ㅗ
  Vowel { lying: :o, standing: :a },   // ㅘ
  Vowel { lying: :o, standing: :ae },  // ㅙ
  Vowel { lying: :o, standing: :i },   // ㅚ
  Vowel { lying: :yo },                // ㅛ
  Vowel { lying: :u },                 // ㅜ
  Vowel { lying: :u, standing: :eo },  // ㅝ
  Vowel { lying: :u, standing: :e },   // ㅞ
  Vowel { lying: :u, standing: :i },   // ㅟ
  Vowel { lying: :yu },                // ㅠ
  Vowel { lying: :eu },                // ㅡ
  Vowel { lying: :eu, standing: :i },  // ㅢ
  Vowel { standing: :i },              // ㅣ
]

const finals: List<List<Consonant>> = [
  [],
  [:giyeok],           // ㄱ
  [:giyeok, :giyeok],  // ㄲ
  [:giyeok, :siot],    // ㄳ
  [:nieun],            // ㄴ
  [:nieun, :jieut],    // ㄵ
  [:nieun, :hieut],    // ㄶ
  [:digeut],           // ㄷ
  [:rieul],            // ㄹ
  [:rieul, :giyeok],   // ㄺ
  [:rieul, :mieum],    // ㄻ
  [:rieul, :bieup],    // ㄼ
  [:rieul, :siot],     // ㄽ
  [:rieul, :tieut],    // ㄾ
  [:rieul, :pieup],    // ㄿ
  [:rieul, :hieut],    // ㅀ
  [:mieum],            // ㅁ
  [:bieup],            // ㅂ
  [:bieup, :siot],     // ㅄ
  [:siot],             // ㅅ
  [:siot, :siot],      // ㅆ
  [:ieung],            // ㅇ
  [:jieut],            // ㅈ
  [:chieut],           // ㅊ
  [:kieuk],            // ㅋ
  [:tieut],            // ㅌ
  [:pieup],            // ㅍ
  [:hieut],            // ㅎ
]

type InitialIndex = Int where 0 <= it < 19
type VowelIndex = Int where 0 <= it < 21
type FinalIndex = Int where 0 <= it < 28

pub data Syllable { initial_index: InitialIndex, vowel_index: VowelIndex, final_index: FinalIndex }

pub fn Syllable.of(char: Char) -> Syllable? {
  // Every syllable from 가 to 힣 is accepted, and nothing else is.
  claim (result is not none) == (0xAC00 <= Int(char) <= 0xD7A3)

  // Unicode's rule for composing a syllable gives the same character back.
  claim if result is some(found) {
    0xAC00 + (found.initial_index * 21 + found.vowel_index) * 28 + found.final_index == Int(char)
  }

  index = Int(char) - Int('가')
  if index < 0 or index >= 19 * 21 * 28 { return none }
  Syllable { initial_index: index / 588, vowel_index: index % 588 / 28, final_index: index % 28 }
}

pub fn Syllable.initial(self) -> List<Consonant> { initials[@initial_index] }
pub fn Syllable.vowel(self) -> Vowel { vowels[@vowel_index] }
pub fn Syllable.final(self) -> List<Consonant> { finals[@final_index] }

pub data Word { text: Text, syllables: List<Syllable> }
pub data NotASyllable { word: Text, char: Char }

// Reads the words that spaces separate. Letters that were typed one by one, as some systems store
// them, are first joined into syllables.
pub fn read_words(text: Str) -> List<Word> {
  composed = unicode.nfc(text)
  var words = List<Word>()
  for word in unicode.words(composed) {
    var syllables = List<Syllable>()
    for char in word.chars {
      syllables.push(Syllable.of(char) else fail NotASyllable { word, char })
    }

    words.push(Word { text: word, syllables })
  }

  words
}
