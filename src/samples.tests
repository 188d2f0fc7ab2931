// Sample words, and their scenes, for the other modules' tests.
import ./building { Slot }
import ./entries { Entry }
import ./hangul { Syllable, Word }
import ./scene { Scene }
import ./timing { RestTicks }

// Test inputs are kept to the size of real use: a few words of a few syllables.
pub type Spelling = List<Syllable> where 1 <= it.size <= 3
pub type Spellings = List<Spelling> where 1 <= it.size <= 4

pub const usual_rest_ticks = 56

pub fn syllable_of(char: Char) -> Syllable {
  Syllable.of(char) else panic("{char} isn't a syllable")
}

// In Unicode's order, including both ends.
pub fn syllables_from(first: Char, last: Char) -> List<Syllable> {
  List.filled_by(Int(last) - Int(first) + 1, at => {
    syllable_of(Char.of(u32(Int(first) + at)) else panic("a syllable is a character"))
  })
}

pub fn every_syllable() -> List<Syllable> { syllables_from('가', '힣') }

pub fn words_of(spellings: Spellings) -> List<Word> {
  spellings.map(syllables => Word { text: syllables.map(text_of).join(""), syllables })
}

pub fn text_of(syllable: Syllable) -> Text {
  index = (syllable.initial_index * 21 + syllable.vowel_index) * 28 + syllable.final_index
  "{Char.of(u32(0xAC00 + index)) else panic("a syllable is a character")}"
}

pub fn built_from(text: Str) -> List<List<Slot>> { building.slots_of_each(hangul.read_words(text)) }

pub fn entries_of(arguments: [Str]) -> List<Entry> {
  arguments.flat_map(argument => entries.read_argument(argument))
}

pub fn scene_of(words: [Word], rest_ticks: RestTicks = usual_rest_ticks) -> Scene {
  Scene(words.map(word => Entry { word }), rest_ticks)
}

pub fn scene_from(text: Str, rest_ticks: RestTicks = usual_rest_ticks) -> Scene {
  scene_of(hangul.read_words(text), rest_ticks)
}
