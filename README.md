# Remodelling a Korean Word

Give it a few Korean words, and it writes a looping SVG of a basswood model on a drafting table.
Each syllable is a small building, and each word is slowly rebuilt as the next from the same
pieces. Spare ones wait in the courtyard as benches and ponds. One beam has a red dot: follow it,
and it comes home as the loop closes.

    stet build                                # writes tmp/main
    tmp/main -o tmp/model.svg                 # 곰 문 날 달 바다 부두 마당 공원
    tmp/main 곰 문 > tmp/bear.svg             # the bear turns over to be a door
    tmp/main 아 우 어 오 -o tmp/vowels.svg    # one vowel swings all the way round

Open the file in a browser. It needs no script and no font, and has only been tried in Chromium.
Any of the 11,172 modern syllables will do. The exit code is 2 for anything else, and 1 if the
picture can't be saved. The default loop lasts about two minutes and takes 1.3 MB.

## How sure it is

**Proved**
- Every syllable from 가 to 힣 is accepted, no other character is taken for one, and its three
  letter numbers compose the same syllable again. Which letters those numbers name is only tested.
- The number of pieces of each kind that the plan asks for is enough for every word, and no more
  than one word uses at once.

**Checked on every run,** which stops rather than write a wrong picture
- No change of word retires one piece and fetches another like it.
- Every piece ends the loop where it began.

**Only tested,** on examples and on generated words
- Whenever the timber rests, it spells the word. In all 11,172 syllables the letters stand apart, in
  reading order, with the final on the ground, and no two syllables are built alike. The letters' shapes
  were judged by eye, and two syllables are compared with drawings.
- Exactly the least possible number of pieces is fetched.
- Where it's the only difference between two words, 곰 turns over whole, ㅏ swings to ㅜ, and ㄴ only
  gains a roof. Rule 5 in NOTES.md has the one exception.
- Nothing jumps, and wood doesn't pass through wood, the table or a person.
- People are up a second or more before their seat moves.
- In the SVG itself, each piece is shown exactly once at all times, and every animation ends as it
  began (test/playback.py).

## Where things are in src/

| Job | Modules |
|-|-|
| Words into wooden letters | hangul, timber, letters, building |
| Which piece goes where | links, showpiece, plan, courtyard |
| How and when it gets there | solid, routes, traffic, film, people |
| The SVG | view, outline, layers, keyframes, woodwork, figure, fixtures, drafting_table, picture |
