# Remodelling a Korean Word

Give this command a few Korean words, and it writes a looping SVG of a basswood model on a drafting
table. Each syllable is a small building, and each word is slowly rebuilt as the next from the same
pieces. Spare ones wait in the courtyard as benches and ponds. One beam has a red dot: follow it,
and it comes home as the loop closes.

## Making a picture

Build the command, and have it turn 곰, bear, into 문, door:

    stet build
    tmp/main 곰 문 -o tmp/bear.svg

Then open tmp/bear.svg in a browser. It needs no script, and no font except for cards. It has only
been tried in Chromium.

Any of the 11,172 modern syllables will do. With no words, you get 곰 문 날 달 바다 부두 마당 공원, which
lasts about two minutes and takes 1.3 MB. Without `-o`, the picture is printed. The exit code is 2 for
a bad word or option, and 1 if the picture can't be saved.

### How long each word rests

Each word stands still for 5.6 seconds, unless `--rest SECONDS` says otherwise. That takes 1 to 60, in
digits with at most one decimal place. One rest goes for all the words.

    tmp/main --rest 2 아 우 어 오 -o tmp/banner.svg   # a quick loop, in which one vowel swings round
    tmp/main --rest 12.5 --cards -o tmp/class.svg     # time to copy each word down

The timber and the people move at the same speed whatever the rest. So if a seat is back for less than
4.6 seconds, nobody sits down on it.

### Cards

Paper cards in front of the model can tell a viewer how each word is said and what it means. You get
them with `--cards`, or by giving any word a reading or a meaning, as in `WORD/READING=MEANING`. Use
`--list` to proofread the words, readings and meanings.

    tmp/main --cards -o tmp/cards.svg                     # the default words, with their meanings
    tmp/main 곰=bear "문=front door" -o tmp/bear.svg
    tmp/main --list 한국어 꽃잎/kkonnip=petal

A brass marker stands on the card of the word that the timber spells. Where a word repeats, it slides
on in 1.5 seconds, or in half the rest if that's less.

A meaning runs to the end of its argument, and has 1 to 24 code points in any language, with no `=` or
control character. A reading has 1 to 40 ASCII letters or hyphens. A bad one of either exits 2.

A word with no reading gets one in Revised Romanization, by the six rules under "How a word is read" in
NOTES.md. Those go by spelling alone, so two kinds of word need their own reading:
- **Compounds** need one, as in 꽃잎/kkonnip, 서울역/seoullyeok, 맛없다/madeopda and 십육/simnyuk. Left
  alone, they come out as kkochip, seouryeok, maseopda and sibyuk.
- **Verbs with a final before ㅎ** need one, except before 히, 혀 and their like in the first rule.
  생각하다/saenggakada comes out as saenggakhada, since it's spelled like a noun such as 축하 (chukha).

### Limits

- It's meant for a few words. A hundred words of three syllables make a 45 MB file, and need about
  850 MB of memory. At a rest of 60 seconds the file is hardly larger, but they need about 2.3 GB.
- A browser shrinks the picture to fit, so with 20 cards in a window of 1,280 by 720, meanings are only
  about 9 to 11 pixels high.
- Cards use the viewer's fonts, so a meaning needs a font for its language. Each line is squeezed or
  stretched to a typewriter's width, to keep it on its card.
- You can paste the text of any number of pictures into one web page, even the same one twice. But exact
  copies share their parts, so if the page hides, pauses or adds one by itself, put each in an `<img>`.

## What is proved, and what is only tested

The program makes a *plan* of which piece stands where in each word, then a *film* of every piece's
position at each tenth of a second, and then the SVG. The proofs are mostly about the plan and
the film's rests. The movement between rests and the SVG itself aren't proved.

**These are proved,** for any words:
- The characters from 가 to 힣, and no others, are taken for syllables, and each is split by Unicode's rule.
- The plan gives each word exactly its letters' pieces, with no more of a kind than some word needs.
  No change of word, even from last to first, sends a piece to the courtyard and fetches one like it.
- In the film, the words come in turn, with every piece where the plan has it. Each stands still for
  at least the rest that was asked, which the loop's two ends share for the first word.
- Every piece ends the loop where it began, though a beam may be end for end.
- The marker stays at a word's card through its rest, to within a tenth of a second, except to slide on
  at a repeat. It ends the loop where it began.

The proofs trust the test for "in the same place" (`Piece.coincides` and `end_for_end`), which allows
for rounding. They don't say that the command always finishes. Only making the plan is proved to, once
src/links.stet has suggested which pieces to reuse.

**Two things are checked on every run,** which stops rather than write a wrong picture. Each move has a
route that's clear of the other timber, and each route ends within rounding of its goal.

**Everything else is only tested,** mostly on examples and on generated lists of a few short words:
- **The command** reads words, rests, readings and meanings, passes them on, and refuses bad ones.
- **All 11,172 buildings** read as their own characters, to a reader that goes by shape alone.
- **Readings** agree with a second version of the rules, for every final before every initial and vowel.
- **The timber** never jumps, changes size, makes a needless trip, or stops except for the rest asked.
  It turns, swings and gains a roof as rule 5 in NOTES.md says, and moves alike at any rest.
- **Nothing collides.** Seats are clear, people get up in time, and wood misses people, the table and
  other wood, which is checked to a twentieth of a beam's width 160 times a second.
- **The SVG** is well formed, shows the film, and spells the words when it's played back. Its painting
  order is compared with lines of sight. It shares no id with a different picture, thanks to a 64-bit hash.
- **Cards** lie in order, show meanings as typed, and change nothing in the model. The marker is given
  the right times and spots, and slides smoothly and clear of the lettering.

No test opens a browser, or judges the colors, the trees, the table or how handsome the letters are.
test/digests.py only notices if one of seven pictures changes. To run all the checks:

    stet prove --thorough && stet test --thorough --scripts

## Where things are in src/

| Job | Modules |
|-|-|
| The command, and the steps from words to a picture | main, scene |
| Words, readings and meanings | entries, romanization |
| Words into wooden letters | hangul, timber, letters, building |
| Which piece goes where | links, showpiece, berths, journeys, plan, courtyard |
| How it gets there | solid, collision, routes, traffic, moves |
| The loop and its rests | timing, film, people |
| The SVG | view, outline, layers, keyframes, woodwork, figure, fixtures, drafting_table, cards, marker, ids, picture |
| Steps for the proofs of berths, journeys and plan | lemmas/ |
| Helpers for the tests, each in a .tests file | samples, collision_model, reader, player, watcher |
