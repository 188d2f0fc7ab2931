// remodel [WORD...] [-o FILE]
import cli
import io
import system
import ./building
import ./courtyard
import ./film
import ./hangul { Word }
import ./people
import ./picture
import ./plan

// Writes a looping SVG in which a wooden model of each Korean word is rebuilt as the next.
data Options {
  words: List<Text>,  // words in Hangul, such as 곰 문
  out: cli.File?,     // save the picture here instead of printing it
}

Options is cli.Cli { words as "WORD", out as "-o --out" }

// Bear, door, day, moon, sea, wharf, courtyard and park.
const default_words = "곰 문 날 달 바다 부두 마당 공원"

fn draw(words: [Word]) -> Text {
  plot_count = words.map(word => word.syllables.size).max() else panic("there are no words")
  planned = plan.for_words(words.map(word => building.slots_of(word, plot_count)))
  yard = courtyard.lay_out(planned, plot_count)
  title = words.map(word => word.text).join(" → ")
  filmed = film.choreograph(planned, yard.seats)
  picture.draw(title, filmed, people.populate(yard, filmed), yard, plot_count)
}

fn report(exit_code: u8, message: Str) -> u8 {
  io.report(exit_code, "remodel: {system.unquoted_line(message)}")
}

fn main() -> u8 {
  options = cli.read<Options>("remodel") catch e { return cli.report(e) }
  text = if options.words.is_empty() { default_words } else { options.words.join(" ") }
  words = hangul.read_words(text) catch e {
    return report(
      2,
      "can't build \"{e.word}\": \"{e.char}\" isn't a whole Hangul syllable, like 곰",
    )
  }

  if words.is_empty() { return report(2, "the words are blank") }

  svg = draw(words)
  io.save_or_print(options.out?.path(), add => add(svg)) catch e { return report(1, "{e}") }
  0
}
