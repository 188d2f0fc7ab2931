# Reviews

## 2027-01-07, at c0368c7 (after `--rest`)

**No bug found.**

### What I tried, on the built program
- The 16 given cases, about 50 odd ways to write `--rest`, and odd words, readings and meanings:
  invisible and combining characters, markup, emoji, Arabic, and bytes that aren't UTF-8.
- Saving through a link, to a folder, to a missing folder and over a file with a bad `--rest`, and
  printing to a full disk.
- 11,377 random lists at rests from 1 to 5.6 seconds, half with cards. None panicked or was slow.
- 4,670 lists read back from the SVG by a reader of my own, at 5.6 and at another rest from 1 to 60.
  Many were chains of turns, swings, roofs and repeats. The routes didn't depend on the rest, rule 5
  held, and every piece came home. Each rest was as long as asked, except that in five lists one
  measured a tenth longer. That fits a first or last step too small for the file's 0.1 pixel.
- The marker's time on a repeat, at every rest from 1 to 3.9 seconds, and at 5.6, 59.9 and 60.
- 300 lists against a build from before `--rest`: the same bytes without it, and with 5.6.
- In Chromium: 36 syllables, many of them crowded, cards, frames in mid-move, and the two ends of four
  loops, which match. Thai and other scripts that I had no font for weren't seen.
- 300 words of three syllables, and two words of 40.

### For the owner to decide
These follow README.md and NOTES.md, so they aren't bugs, but a user could mind them.

1. **A card can teach a wrong reading, with no warning.** It isn't only compounds such as 꽃잎. The four
   rules have nothing for a final before ㅎ, so everyday verbs come out wrong too.

   | Word | `--list` gives | It's said |
   |-|-|-|
   | 닫히다 | dathida | dachida |
   | 잡혀 | japhyeo | japyeo |
   | 붙여 | butyeo | buchyeo |
   | 읽고 | ikgo | ilgo |
   | 맛없다 | maseopda | madeopda |
   | 서울역 | seouryeok | seoullyeok |
   | 십육 | sibyuk | simnyuk |

2. **At a banner's rest, nobody may ever sit.** In `--rest 4.5 나 다`, the one person with a seat never
   takes a step, while at 4.6 they sit and get up. SPEC.md has figures "getting up when their seat is
   needed".
3. **At `--rest 1`, the marker looks as if it jumps when a repeat changes rows.** With `--cards` and 곰
   twelve times, it goes 466 pixels of 1,200 in a tenth of a second, against 132 by default. The half
   second for the whole slide is the ticket's.
4. **A long list at a long rest takes a lot of memory, and nothing limits it.** 300 words of three
   syllables take 7.5 GB and 18 seconds at `--rest 60`, against 2.7 GB by default.

## 2027-01-07, at e11e841 (where the last review didn't look)

**One small bug found.**

### Bug: a beam sometimes passes through a ring's rim
- **Input:** `tmp/main 화요일 안녕하세요`, from 30.1 to 30.2 seconds into the loop.
- **Right answer:** the pieces stay clear of each other. Rule 6 in NOTES.md says that wood never passes
  through wood.
- **What it did:** a beam of length 3 (`thing-28`) cuts through the rim of a large ring (`thing-36`) as
  they cross over the courtyard. They're clear at both of those times, but at 30.15 they overlap by a
  third of a beam's width. The same happens at 24.75 with `--rest 2`.
- **Also:** `맛있어요 시장` at 10.25 seconds, by a quarter of a width, and `가방 어제` at 9.05, by a tenth.
  In a scratch copy, `check_nothing_collides` in src/film.tests fails on all three lists. The last is
  short enough for the generated test to draw one like it.
- **How much it matters:** little to the eye. It lasts under a tenth of a second, and in Chromium the
  first case looks like a beam brushing past in front. Of 20,900 draws of two to four everyday words, 30
  had an overlap of more than 0.08 of a width, each with a ring in it. The default words have none.

### What I tried, on the built program
- Rebuilding the pieces in three dimensions from the SVG and its shadows, at ticks and between them.
  Besides those draws, I did 120 larger lists, of up to 24 words or 15 syllables a word, with their
  people. No wood met the table, a pane or a person, or left the picture, and no two people met.
- 3,931 lists for panics: every syllable, words with their syllables shuffled or dropped, and words made
  of the same few letters. None panicked or took a second. A word of 40 syllables after `가` took 4
  seconds, and 쀍 forty times after `이` took 45.
- In Chromium: 108 syllables that cover every initial, vowel and final, which all read properly, and
  cards with mixed directions, joined emoji and piles of accents, whose lettering stayed inside them.
- Playing in Chromium: in an `<img>`, on later laps of the loop, and with 100 words, which load in 2
  seconds and play at 37 frames a second. Each piece was shown exactly once. I had no other browser.
- Every character above U+FFFF in a meaning, and every syllable typed as separate letters, by `--list`.
- Saving to a pipe, to standard output, to odd names, from six runs at once, and past a limit on the
  file's size, which exits 1 and keeps the old file.

### For the owner to decide
Nothing promises otherwise, so these aren't bugs. The last review's four are still open.

1. **Two pictures pasted into one web page spoil each other.** With the text of the SVGs for `곰=bear
   문=door` and then `나=I 다=all` in one HTML file, the second shows the first's timber, so it spells 곰
   while its marker is on "da". Each is right in an `<img>`, which README.md could recommend for banners.
2. **A class's word list is hard to read on a wide screen.** Cards only add rows, and the browser shrinks
   the whole picture to fit. In a window of 1,280 by 720, meanings are 15 pixels high with 8 words, and
   10 with 20 words. If one of those means "thank you very much", they're 9, and the model and cards
   take only half of the window's width.
