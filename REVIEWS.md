# Reviews

## 2027-01-07, at c0368c7 (after `--rest`)

**No bug found.**

### What I tried, on the built program
- The 16 given cases, about 50 odd ways to write `--rest`, and odd words, readings and meanings:
  invisible and combining characters, markup, emoji, Arabic, and bytes that aren't UTF-8.
- Saving through a link, to a folder, to a missing folder and over a file with a bad `--rest`, and
  printing to a full disk.
- 11,377 random lists at rests from 1 to 5.6 seconds, half with cards. None panicked or was slow.
- 4,670 lists read back from the SVG by a reader of my own, at 5.6 and at another rest from 1 to 60.
  Many were chains of turns, swings, roofs and repeats. The routes didn't depend on the rest, rule 5
  held, and every piece came home. Each rest was as long as asked, except that in five lists one
  measured a tenth longer. That fits a first or last step too small for the file's 0.1 pixel.
- The marker's time on a repeat, at every rest from 1 to 3.9 seconds, and at 5.6, 59.9 and 60.
- 300 lists against a build from before `--rest`: the same bytes without it, and with 5.6.
- In Chromium: 36 syllables, many of them crowded, cards, frames in mid-move, and the two ends of four
  loops, which match. Thai and other scripts that I had no font for weren't seen.
- 300 words of three syllables, and two words of 40.

### For the owner to decide
These follow README.md and NOTES.md, so they aren't bugs, but a user could mind them.

1. **A card can teach a wrong reading, with no warning.** It isn't only compounds such as 꽃잎. The four
   rules have nothing for a final before ㅎ, so everyday verbs come out wrong too.

   | Word | `--list` gives | It's said |
   |-|-|-|
   | 닫히다 | dathida | dachida |
   | 잡혀 | japhyeo | japyeo |
   | 붙여 | butyeo | buchyeo |
   | 읽고 | ikgo | ilgo |
   | 맛없다 | maseopda | madeopda |
   | 서울역 | seouryeok | seoullyeok |
   | 십육 | sibyuk | simnyuk |

2. **At a banner's rest, nobody may ever sit.** In `--rest 4.5 나 다`, the one person with a seat never
   takes a step, while at 4.6 they sit and get up. SPEC.md has figures "getting up when their seat is
   needed".
3. **At `--rest 1`, the marker looks as if it jumps when a repeat changes rows.** With `--cards` and 곰
   twelve times, it goes 466 pixels of 1,200 in a tenth of a second, against 132 by default. The half
   second for the whole slide is the ticket's.
4. **A long list at a long rest takes a lot of memory, and nothing limits it.** 300 words of three
   syllables take 7.5 GB and 18 seconds at `--rest 60`, against 2.7 GB by default.
