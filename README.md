# Remodelling a Korean Word

Give it a few Korean words, and it writes a looping SVG of a basswood model on a drafting table.
Each syllable is a small building, and each word is slowly rebuilt as the next from the same
pieces. Spare ones wait in the courtyard as benches and ponds. One beam has a red dot: follow it,
and it comes home as the loop closes.

    stet build                                # writes tmp/main
    tmp/main -o tmp/model.svg                 # 곰 문 날 달 바다 부두 마당 공원
    tmp/main 곰 문 > tmp/bear.svg             # the bear turns over to be a door
    tmp/main 아 우 어 오 -o tmp/vowels.svg    # one vowel swings all the way round

Open the file in a browser. It needs no script, and no font except for cards. It has only been tried
in Chromium.
Any of the 11,172 modern syllables will do. The exit code is 2 for anything else, and 1 if the
picture can't be saved. The default loop lasts about two minutes and takes 1.3 MB. It's meant for a
few words: 100 words of three syllables need about 850 MB of memory, and make a 45 MB file.

You can paste the text of any number of pictures into one web page, even the same one twice. Exact
copies share their parts, so if the page hides, pauses or adds one copy by itself, put each in an `<img>`.

## How long each word rests

Each word stands still for 5.6 seconds, unless `--rest SECONDS` says otherwise. That takes 1 to 60, in
digits with at most one decimal place, and anything else exits 2. One rest goes for all the words.

    tmp/main --rest 2 곰 문 -o tmp/banner.svg         # a quick loop for a web page
    tmp/main --rest 12.5 --cards -o tmp/class.svg     # time to copy each word down

The timber and the people move at the same speed whatever the rest. So if a seat is back for less than
4.6 seconds, nobody sits down on it. A long rest hardly changes the file's size, but takes more memory
to make: those 100 words need about 2.3 GB at 60 seconds.

## Cards

Paper cards in front of the model can tell a viewer how each word is said and what it means. A brass
marker stands on the card of the word that the timber spells. Where a word repeats, it slides on in 1.5
seconds, or in half the rest if that's less.

    tmp/main --cards -o tmp/cards.svg                     # the default words, with their meanings
    tmp/main 곰=bear "문=front door" -o tmp/bear.svg      # a meaning or a reading brings out cards
    tmp/main --list 한국어 꽃잎/kkonnip=petal             # words, readings and meanings, to proofread

A meaning runs to the end of its argument, and has 1 to 24 code points in any language, with no `=` or
control character. A reading has 1 to 40 ASCII letters or hyphens. A bad one of either exits 2.

A word with no reading gets one in Revised Romanization, by the six rules in NOTES.md. Those go by
spelling alone, so two kinds of word need their own reading:
- **Compounds,** such as 꽃잎/kkonnip, 서울역/seoullyeok, 맛없다/madeopda and 십육/simnyuk. Left alone,
  they come out as kkochip, seouryeok, maseopda and sibyuk.
- **Verbs with a final before ㅎ,** other than before 히, 혀 and their like in the first rule.
  생각하다/saenggakada comes out as saenggakhada, since it's spelled like a noun such as 축하 (chukha).

The lettering uses the viewer's fonts, so a meaning needs a font for its language. Each line is set
to a typewriter's width to keep it on its card, which squeezes very wide characters. A browser shrinks
the picture to fit, so with 20 cards in a window of 1,280 by 720, meanings are only about 9 to 11
pixels high.

## How sure it is

The program first makes a *plan* of which piece stands where in each word. From that it makes a *film*
of every piece's position at each tenth of a second, and from the film it writes the SVG.

**Proved,** for any words
- Every syllable from 가 to 힣 is accepted, and no other character is taken for one. It's split into
  initial, vowel and final by Unicode's rule.
- In the plan, each word has exactly the pieces that its letters are built of. The model has no more
  pieces of a kind than some word uses at once.
- The plan never sends a piece to the courtyard and fetches another like it in the same change of
  word, even from the last word back to the first. Such a plan always exists.
- In the film, the words come in turn, each with every piece where the plan has it. Every piece ends
  the loop where it began, though a beam may be end for end.
- In the film, each word stands still for at least the rest that was asked, once for each time that
  it's given. The loop begins and ends with at least half a rest of the first word, rounded down to a
  tenth of a second.
- The marker stays at a word's card through that word's rest, apart from the time that it's allowed
  for sliding on at a repeat. It may be a tenth of a second out at each end. It ends the loop where it
  began.

**Where the proofs stop.** All of these are only tested.
- Reading the command: splitting the text into words, reading `--rest`, and passing both on.
- That the pieces a word is built of look like that word.
- That the spare pieces' seats are in the courtyard, clear of the letters and of each other.
- That a rest lasts no longer than was asked, and that the timber doesn't stop at any other time.
- How the timber and the marker move between rests.
- That the marker is given the film's times, and the right spot on each card.
- That the SVG shows the film and the marker as they were worked out.
- The comparison for "in the same place", which allows for rounding, and which the proofs about the
  film rely on (`Piece.coincides` and `end_for_end`).
- That the command always finishes with a picture. Only one step is proved never to crash or go on for
  ever: making the plan, once src/links.stet has suggested which pieces to reuse.

**Checked on every run,** which stops rather than write a wrong picture
- Each move finds a route that's clear of the other timber, at the ticks and between them.
- Each route comes within rounding of its goal, so that setting a piece down there isn't a jump.

**Only tested,** on all syllables
- Each of the 11,172 buildings reads as its own character, to a reader that goes by shapes and
  positions alone (src/reader.tests). Its letters stand apart, with the final on the ground. How
  handsome they are was judged by eye.
- Readings agree with a second version of the rules, for each final before each initial and vowel and
  before each syllable with ㅇ or ㅎ, and for each syllable before 고, 꼬 and 히.
- Each syllable with ㅏ swings to ㅜ, and each with a lone ㄴ only gains a roof, as a pair of words.

**Only tested,** on examples and on generated lists of a few short words
- Played back (src/player.tests), the command's SVG spells the words in order, whenever it rests.
- At every tick, the SVG shows each piece, person and shadow where the film has it, in the painting
  order that was worked out. That order is compared with lines of sight, for wood against wood and
  against people.
- Where it's the only difference between two words, 곰 turns over whole, ㅏ swings to ㅜ, and ㄴ only
  gains a roof. Rule 5 in NOTES.md has the one exception. Other changes have no such guarantee.
- Each word rests for exactly the time asked, and the timber's poses between rests don't depend on it.
- No piece makes a needless trip from the courtyard between rests, or changes size on the way.
- Nothing jumps, and wood doesn't pass through wood, the table or a person. Wood is compared with wood
  at each sixteenth of a tick, to a twentieth of a beam's width, and also in thousands of near misses.
- People are up a second or more before their seat moves.
- Good meanings and readings are accepted as typed, and bad ones are refused.
- Cards lie in order, apart, and in front of all that moves. Their lettering is inside them, and 14
  pixels or more, going by its set width and a font of ordinary height.
- Whenever the timber rests, the marker is at a card of its word or between two such. It keeps clear
  of the lettering, and never jumps. A slide takes as long as the timber does, or on a repeat 1.5
  seconds or half the rest, whichever is less.
- Cards change nothing in the SVG of the timber and the people, apart from the prefix of their ids.
- Leaving out `--rest` makes the same file as `--rest 5.6`.
- A picture links only to its own parts, and shares no id with a different picture. That rests on a
  64-bit hash.

**Only tested,** on six lists, the longest of 15 words, each at four rests (test/playback.py)
- The SVG is well-formed XML, each piece is shown exactly once at all times, and every animation ends
  as it began.

**Only tested,** on the built program (test/cards.py and test/digests.py)
- Every character up to U+FFFD that a meaning may have comes back from an XML parser as typed.
- Apart from the prefix of their ids, four lists without cards and three with them make the same bytes
  as earlier versions did. Each makes exactly the same file with `--rest 5.6`.

No test opens a browser, or checks the colors, the trees or how the table looks.

## Where things are in src/

| Job | Modules |
|-|-|
| The command, and the steps from words to a picture | main, scene |
| Words, readings and meanings | entries, romanization |
| Words into wooden letters | hangul, timber, letters, building |
| Which piece goes where | links, showpiece, berths, journeys, plan, courtyard |
| How and when it gets there | timing, solid, collision, routes, traffic, moves, film, people |
| The SVG | view, outline, layers, keyframes, woodwork, figure, fixtures, drafting_table, cards, marker, ids, picture |
| Steps for the proofs of berths, journeys and plan | lemmas/ |
