// Words and helpers for the other modules' tests.
import ./building { Slot }
import ./courtyard { Courtyard }
import ./entries { Entry }
import ./film { Film, RestTicks }
import ./hangul { Syllable, Word }
import ./people
import ./picture
import ./plan
import ./timber { Piece, Point, depth }

// Test inputs are kept to the size of real use: a few words of a few syllables.
pub type Spelling = List<Syllable> where 1 <= it.size <= 3
pub type Spellings = List<Spelling> where 1 <= it.size <= 4

pub const usual_rest_ticks = 56

pub fn words_of(spellings: Spellings) -> List<Word> {
  spellings.map(syllables => Word { text: syllables.map(text_of).join(""), syllables })
}

pub fn text_of(syllable: Syllable) -> Text {
  index = (syllable.initial_index * 21 + syllable.vowel_index) * 28 + syllable.final_index
  "{Char.of(u32(0xAC00 + index)) else panic("a syllable is a character")}"
}

pub fn built(words: [Word]) -> List<List<Slot>> {
  plot_count = words.map(word => word.syllables.size).max() else panic("there are no words")
  words.map(word => building.slots_of(word, plot_count))
}

pub fn built_from(text: Str) -> List<List<Slot>> { built(hangul.read_words(text)) }

pub fn plot_count_of(words: [List<Slot>]) -> Int {
  words.map(word => word[word.size - 1].syllable + 1).max() else panic("there are no words")
}

pub fn yard_for(words: [List<Slot>]) -> Courtyard {
  courtyard.lay_out(plan.for_words(words), plot_count_of(words))
}

pub fn filmed(words: [List<Slot>], rest_ticks: RestTicks = usual_rest_ticks) -> Film {
  film.choreograph(plan.for_words(words), yard_for(words).seats, rest_ticks)
}

pub fn entries_of(arguments: [Str]) -> List<Entry> {
  arguments.flat_map(argument => entries.read_argument(argument))
}

pub fn with_cards(given: [Entry], rest_ticks: RestTicks = usual_rest_ticks) -> Text {
  words = built(given.map(entry => entry.word))
  (yard, loop_film) = (yard_for(words), filmed(words, rest_ticks))
  picture.draw("", loop_film, people.populate(yard, loop_film), yard, plot_count_of(words), given)
}

// Whether a point is inside the wood, once that's grown by the margin. This doesn't use the planes
// that the traffic is steered by.
pub fn is_inside(point: Point, piece: Piece, axes: [Point; 3], margin: F64) -> Bool {
  [along, across, through] = axes.map(axis => (point - piece.center).dot(axis).abs() - margin)
    else panic("there are three axes")
  half = piece.kind.length / 2.0
  through < depth / 2.0
    and if piece.kind.is_ring { along.hypot(across) < half } else { along < half and across < 0.5 }
}
