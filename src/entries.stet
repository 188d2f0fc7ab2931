// Reads the command's arguments as words, each with its reading and any meaning.
import system
import unicode
import ./hangul { Word }
import ./romanization

// What a card says that its word means. An SVG file has no way to hold U+FFFE or U+FFFF.
pub type Meaning = Text
  where 1 <= it.char_count() <= 24,
    it.chars.all(
      char => not (char is '\u{0}'..='\u{1F}' | '\u{7F}'..='\u{9F}' | '=' | '\u{FFFE}' | '\u{FFFF}')
    )

type Reading = Text where 1 <= it.size <= 40, it.bytes.all(byte => byte.is_letter() or byte == '-')

pub data Entry { word: Word, own_reading: Reading? = none, meaning: Meaning? = none }

pub fn Entry.reading(self) -> Text { @own_reading else romanization.reading_of(@word.syllables) }

pub fn Entry.is_annotated(self) -> Bool { @own_reading is not none or @meaning is not none }

// What its card says.
pub fn Entry.lines(self) -> List<Text> {
  if @meaning is some(meaning) { [@reading(), meaning] } else { [@reading()] }
}

// Each holds the text that was refused.
pub type BadEntry =
  | bad_meaning(Text)
  | bad_reading(Text)
  | stray_meaning(Text)
  | stray_reading(Text)

pub fn BadEntry.message(self) -> Text {
  match self {
    :bad_meaning(text) =>
      "the meaning \"{text}\" needs 1 to 24 characters, with no = or control character"
    :bad_reading(text) => "the reading \"{text}\" needs 1 to 40 ASCII letters or hyphens"
    :stray_meaning(text) => "the meaning \"{text}\" has to follow a word, as in 곰=bear"
    :stray_reading(text) => "the reading \"{text}\" has to follow a word, as in 꽃잎/kkonnip=petal"
  }
}

// An argument has any number of words, and only its last can have a meaning.
pub fn read_argument(argument: Str) -> List<Entry> {
  (words, after) = argument.cut('=')
  var entries = unicode.words(words).map(read_word)
  typed = after else return entries
  if words.char_list().last()?.is_space() else true { fail BadEntry.stray_meaning(typed) }

  entries[entries.size - 1].meaning = read_meaning(typed) else fail BadEntry.bad_meaning(typed)
  entries
}

fn read_word(text: Str) -> Entry {
  (spelling, after) = text.cut('/')
  [word] = hangul.read_words(spelling) else fail BadEntry.stray_reading(text.trim_prefix("/"))
  typed = after else return Entry { word }
  Entry { word, own_reading: Reading.of(typed) else fail BadEntry.bad_reading(typed) }
}

fn read_meaning(typed: Str) -> Meaning? {
  // In an argument, bytes that aren't UTF-8 are passed off as private-use characters.
  text = try system.raw_name_bytes(typed).into_text()
  Meaning.of(unicode.trim(text))
}

// A line for each word, for proofreading.
pub fn list(entries: [Entry]) -> Text {
  entries.map(entry => "{entry.word.text}\t{entry.lines().join("\t")}\n").join("")
}
