// Stacks a syllable's letters into a building, and sets a word's buildings in a row.
import vectors { vec3 }
import ./hangul { Consonant, Lying, Standing, Syllable, Word }
import ./letters { Room, RoomHeight, StrokeLength, bar, post }
import ./timber { Piece }

pub type Role = initial | vowel | final

// The two consonants of ㄲ or ㄺ, and the two parts of ㅘ, each count as a letter.
pub data Letter { role: Role, pieces: List<Piece> }

// A final consonant is as high as this, and the other letters stand above it.
pub const ground_floor_height = 7.0

// Returns the letters of a syllable that stands on the table, centered on x = 0.
pub fn build(syllable: Syllable) -> List<Letter> {
  vowel = syllable.vowel()
  has_final = not syllable.final().is_empty()
  storey = upper_storey(has_final, vowel.lying is not none, vowel.standing is not none)
  is_shared = vowel.standing is not none
  middle = if is_shared { -3.5 } else { 0.0 }

  var built = consonants(
    syllable.initial(),
    middle,
    storey.initial_y,
    storey.initial_height,
    is_shared,
  ).map(pieces => Letter { role: :initial, pieces })
  if vowel.lying is some(part) {
    pieces = lying(part, middle, storey.lying_y, if is_shared { 11 } else { 17 })
    built.push(Letter { role: :vowel, pieces })
  }

  if vowel.standing is some(part) {
    // In ㅝ and ㅞ, the branch of ㅓ tucks in under the bar of ㅜ.
    branch_y = if vowel.lying == :u {
      storey.lying_y + 1.0
    } else {
      storey.standing_y + F64(storey.standing_length - 1) / 2.0
    }

    pieces = standing(part, storey.standing_y, storey.standing_length, branch_y)
    built.push(Letter { role: :vowel, pieces })
  }

  // Seen from above, the tick of a final ㅊ or ㅎ would join the vowel over it.
  if syllable.final().any(letter => letter is :chieut | :hieut) {
    for edit letter in built {
      letter.pieces = letter.pieces.map(piece => piece.moved(vec3(0.0, 1.0, 0.0)))
    }
  }

  built + consonants(syllable.final(), 0.0, 0.0, 7, false)
    .map(pieces => Letter { role: :final, pieces })
}

// Where the initial consonant and the vowel go. Each y is a bottom edge.
data Storey {
  initial_y: F64,
  initial_height: RoomHeight = 9,
  lying_y: F64 = 0.0,
  standing_y: F64 = 0.0,
  standing_length: StrokeLength = 17,
}

// With a final and a lying vowel, the building is the same upside down, so 곰 turns into 문.
table upper_storey(has_final: Bool, has_lying: Bool, has_standing: Bool) -> Storey {
  false | false | _     => Storey { initial_y: 4.0 }
  false | true  | false => Storey { initial_y: 6.0 }
  false | true  | true  => Storey { initial_y: 7.5, lying_y: 2.0 }
  true  | false | _     => Storey { initial_y: 10.0, standing_y: 9.0, standing_length: 11 }
  true  | true  | false => Storey { initial_y: 14.0, initial_height: 7, lying_y: 8.5 }
  true  | true  | true  => crowded_storey
}

const crowded_storey = Storey {
  initial_y: 14.0,
  initial_height: 7,
  lying_y: 9.0,
  standing_y: 8.5,
  standing_length: 13,
}

// Sets one consonant, or two side by side. Two are squeezed if a vowel stands beside them.
fn consonants(
  row: [Consonant],
  middle: F64,
  y: F64,
  height: RoomHeight,
  is_squeezed: Bool,
) -> List<List<Piece>> {
  room = Room { width: if row.size == 1 { 11 } else if is_squeezed { 5 } else { 7 }, height }
  var left = middle - F64(row.size * (room.width + 1) - 1) / 2.0, built = List<List<Piece>>()
  for letter in row {
    built.push(letters.consonant(letter, room).map(piece => piece.moved(vec3(left, y, 0.0))))
    left += F64(room.width + 1)
  }

  built
}

// Where a vowel's branches leave its stem, from the middle. Standing and lying vowels use the same
// offsets and lengths, so that a quarter turn makes one into the other.
const one_branch: List<F64> = [0.0]
const two_branches: List<F64> = [-2.0, 2.0]

// The vowel fills the four rows above y.
fn lying(part: Lying, middle: F64, y: F64, length: StrokeLength) -> List<Piece> {
  left = middle - F64(length) / 2.0
  branches = if part is :yo | :yu { two_branches } else { one_branch }
  match part {
    :o | :yo => bar(left, y, length) + branches.flat_map(x => post(middle + x - 0.5, y + 1.0, 3))
    :u | :yu => bar(left, y + 3.0, length) + branches.flat_map(x => post(middle + x - 0.5, y, 3))
    :eu => bar(left, y + 1.5, length)
  }
}

fn standing(part: Standing, y: F64, length: StrokeLength, branch_y: F64) -> List<Piece> {
  offsets = if part is :ya | :yae | :yeo | :ye { two_branches } else { one_branch }
  (stems, branch_x): (List<F64>, F64?) = match part {
    :a | :ya => ([4.5], 5.5)
    :ae | :yae => ([4.0, 8.0], 5.0)
    :eo | :yeo => ([6.5], 3.5)
    :e | :ye => ([6.0, 9.0], 3.0)
    :i => ([5.5], none)
  }

  pieces = stems.flat_map(x => post(x, y, length))
  x = branch_x else return pieces
  pieces + offsets.flat_map(offset => bar(x, branch_y + offset, 3))
}

// The distance between the middles of neighboring buildings.
pub const plot_width = 24.0

// Returns the middle of a plot in a row of them that's centered on x = 0.
pub fn plot_x(plot: Int, plot_count: Int) -> F64 {
  (F64(plot) - F64(plot_count - 1) / 2.0) * plot_width
}

// A place that a piece fills in a word, with the numbers of its syllable and letter in that word.
pub data Slot { piece: Piece, syllable: Int, letter: Int, role: Role, spelling: Syllable }

// Builds the word on the middle plots of the row.
fn slots_of(word: Word, plot_count: Int) -> List<Slot> {
  require word.syllables.size <= plot_count

  first_plot = (plot_count - word.syllables.size) / 2
  var slots = List<Slot>(), letter = 0
  for index, syllable in word.syllables {
    offset = vec3(plot_x(first_plot + index, plot_count), 0.0, 0.0)
    for built in build(syllable) {
      for piece in built.pieces {
        slots.push(Slot {
          piece: piece.moved(offset),
          syllable: index,
          letter,
          role: built.role,
          spelling: syllable,
        })
      }

      letter += 1
    }
  }

  slots
}

// There's a plot for each syllable of the longest word.
pub fn plot_count_for(words: [Word]) -> Int {
  words.map(word => word.syllables.size).max() else panic("there are no words")
}

// Builds each of the words on the same row of plots.
pub fn slots_of_each(words: [Word]) -> List<List<Slot>> {
  plot_count = plot_count_for(words)
  words.map(word => slots_of(word, plot_count))
}
