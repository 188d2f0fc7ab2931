import ./hangul

fn main() {
  for argument in Env.args() {
    for word in hangul.read_words(argument) { Console.print("{word.text}: {word.syllables.size}") }
  }
}
