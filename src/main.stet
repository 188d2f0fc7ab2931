// remodel [WORD[/READING][=MEANING]...] [--cards] [--list] [--rest SECONDS] [-o FILE]
import cli
import io
import system
import ./entries
import ./hangul
import ./picture
import ./scene { Scene }
import ./timing { RestTicks, default_rest_ticks, read_rest }

// Writes a looping SVG in which a wooden model of each Korean word is rebuilt as the next.
data Options {
  words: List<Text>,  // words in Hangul, such as 곰 문, 곰=bear or 꽃잎/kkonnip=petal
  cards: Bool,        // lay out a card for each word, as any meaning or reading does
  list: Bool,         // write each word, its reading and its meaning instead of the picture
  // how long words stand still, one rest for all the words: 1 to 60, such as 12.5 (5.6 by default)
  rest: List<Text>,
  out: cli.File?,  // save the picture here instead of printing it
}

Options is cli.Cli { words as "WORD", rest as "--rest SECONDS", out as "-o --out" }

const default_words: List<Text> = [
  "곰=bear", "문=door", "날=day", "달=moon", "바다=sea", "부두=wharf", "마당=courtyard",
  "공원=park",
]

fn report(exit_code: u8, message: Str) -> u8 {
  io.report(exit_code, "remodel: {system.unquoted_line(message)}")
}

// --rest is a List so that each value given is checked. But only the last one counts, so the help
// leaves out what cli says about a List.
fn print_help(lines: [LogLine]) -> u8 {
  for line in lines { Console.print(line.trim_suffix(" (can be repeated)")) }
  0
}

fn main() -> u8 {
  options = cli.read<Options>("remodel", prints_help: false) catch e {
    return if e.reason is :help { print_help(e.help) } else { cli.report(e) }
  }

  var rest_ticks: RestTicks = default_rest_ticks
  for typed in options.rest {
    rest_ticks = read_rest(typed) else return report(
      2,
      "the rest \"{typed}\" needs to be 1 to 60 seconds, in digits with at most one decimal place",
    )
  }

  arguments = if options.words.is_empty() { default_words } else { options.words }
  given = arguments.flat_map(argument => entries.read_argument(argument)) catch e {
    return report(2, match e {
      hangul.NotASyllable(bad) =>
        "can't build \"{bad.word}\": \"{bad.char}\" isn't a whole Hangul syllable, like 곰"
      entries.BadEntry(bad) => bad.message()
    })
  }

  if given.is_empty() { return report(2, "the words are blank") }

  // The default words' own meanings don't ask for cards.
  has_cards =
    options.cards or (not options.words.is_empty() and given.any(entry => entry.is_annotated()))
  output = if options.list {
    entries.list(given)
  } else {
    picture.draw(Scene(given, rest_ticks), has_cards)
  }

  io.save_or_print(options.out?.path(), add => add(output)) catch e { return report(1, "{e}") }
  0
}
