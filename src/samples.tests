// Words for the other modules' tests.
import ./building { Slot }
import ./courtyard
import ./film { Film }
import ./hangul { Syllable, Word }
import ./plan

// Test inputs are kept to the size of real use: a few words of a few syllables.
pub type Spelling = List<Syllable> where 1 <= it.size <= 3
pub type Spellings = List<Spelling> where 1 <= it.size <= 4

pub fn words_of(spellings: Spellings) -> List<Word> {
  spellings.map(syllables => Word { text: "", syllables })
}

pub fn built(words: [Word]) -> List<List<Slot>> {
  plot_count = words.map(word => word.syllables.size).max() else panic("there are no words")
  words.map(word => building.slots_of(word, plot_count))
}

pub fn built_from(text: Str) -> List<List<Slot>> { built(hangul.read_words(text)) }

pub fn filmed(words: [List<Slot>]) -> Film {
  planned = plan.for_words(words)
  syllable_counts = words.map(word => word[word.size - 1].syllable + 1)
  film.choreograph(planned, courtyard.lay_out(planned, syllable_counts.max() else 0).seats)
}
