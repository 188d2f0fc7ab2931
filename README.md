# Remodelling a Korean Word

Give it a few Korean words, and it writes a looping SVG of a basswood model on a drafting table.
Each syllable is a small building, and each word is slowly rebuilt as the next from the same
pieces. Spare ones wait in the courtyard as benches and ponds. One beam has a red dot: follow it,
and it comes home as the loop closes.

    stet build                                # writes tmp/main
    tmp/main -o tmp/model.svg                 # 곰 문 날 달 바다 부두 마당 공원
    tmp/main 곰 문 > tmp/bear.svg             # the bear turns over to be a door
    tmp/main 아 우 어 오 -o tmp/vowels.svg    # one vowel swings all the way round

Open the file in a browser. It needs no script and no font, and has only been tried in Chromium.
Any of the 11,172 modern syllables will do. The exit code is 2 for anything else, and 1 if the
picture can't be saved. The default loop lasts about two minutes and takes 1.3 MB. It's meant for a
few words: 100 words of three syllables need about 850 MB of memory, and make a 45 MB file.

## How sure it is

**Proved,** for any words
- Every syllable from 가 to 힣 is accepted, no other character is taken for one, and its three
  letter numbers compose the same syllable again.
- The plan stands exactly the pieces that each word's letters are built of, and the model has no more
  pieces of a kind than some word uses at once.
- No change of word retires one piece and fetches another like it, even from the last word back to
  the first. Such a plan always exists.
- In the film, which is every piece's pose at each tenth of a second, the words come in turn, each
  with every piece where the plan has it. Every piece ends the loop where it began, to within
  rounding, though a beam may be end for end.

**Where the proofs stop**
- They start from single characters, and from the pieces that a word is built of. Splitting the text
  into words is only tested, and so is that the pieces spell them.
- They take the spare pieces' seats as given. That those are in the courtyard, clear of the letters
  and of each other, is only tested.
- They end at the film. That the SVG shows the film is only tested.
- They cover one moment of each word's rest, and not the movement between.
- They rely on the test for "the same place, to within rounding" (`Piece.coincides` and
  `end_for_end`), which is itself only tested.
- They don't say that the command finishes. Making the plan from a proposal of which pieces to reuse
  can't panic or go on for ever, but finding that proposal (src/links.stet) is only tested.

**Checked on every run,** which stops rather than write a wrong picture
- Each move finds a route that's clear of the other timber.
- Each route comes within rounding of its goal, so that setting a piece down there isn't a jump.

**Only tested,** on all syllables
- Each of the 11,172 buildings reads as its own character, to a reader that goes by shapes and
  positions alone (src/reader.tests). Its letters stand apart, with the final on the ground. How
  handsome they are was judged by eye.
- Each syllable with ㅏ swings to ㅜ, and each with a lone ㄴ only gains a roof, as a pair of words.

**Only tested,** on examples and on generated lists of a few short words
- Played back (src/player.tests), the command's SVG spells the words in order, whenever it rests.
- At every tick, the SVG shows each piece, person and shadow where the film has it, in the painting
  order that was worked out. That order is compared with lines of sight, for wood against wood and
  against people.
- Where it's the only difference between two words, 곰 turns over whole, ㅏ swings to ㅜ, and ㄴ only
  gains a roof. Rule 5 in NOTES.md has the one exception. Other changes have no such guarantee.
- No piece makes a needless trip from the courtyard between rests, or changes size on the way.
- Nothing jumps, and wood doesn't pass through wood, the table or a person.
- People are up a second or more before their seat moves.

**Only tested,** on six lists, the longest of 15 words (test/playback.py)
- The SVG is well-formed XML, each piece is shown exactly once at all times, and every animation ends
  as it began.

No test opens a browser, or checks the colors, the table or the trees.

## Where things are in src/

| Job | Modules |
|-|-|
| Words into wooden letters | hangul, timber, letters, building |
| Which piece goes where | links, showpiece, berths, journeys, plan, courtyard |
| How and when it gets there | solid, routes, traffic, film, people |
| The SVG | view, outline, layers, keyframes, woodwork, figure, fixtures, drafting_table, picture |
| Steps for the proofs of berths, journeys and plan | lemmas/ |
