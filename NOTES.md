# Notes

## Open questions
- Does rule 15 have to hold when the page itself treats two exact copies of a picture differently?
  They can't have different ids, since the same words make the same file, so the second draws with the
  first's parts. If a script pauses the first or adds the second later, the second's timber keeps the
  first's time. If the first has `display: none`, Chromium drops the second's gradients and boards. I
  took it that pasting is all that's meant, since the cure is a picture with no ids, which wouldn't
  look as it does today.

## Rules that must always hold
1. Whenever the timber rests, it spells the word that I gave, in well-formed Hangul, with any final
   consonant as the ground floor.
2. No piece appears, vanishes or changes size.
3. No piece is fetched from the courtyard while one like it could have been reused.
4. When the loop closes, every piece is back in its own first place, and nothing jumps.
5. When a word differs from the next in just one of these ways, the change is a *showpiece*, and the
   word's other syllables stand still:
   - One ㅏ becomes ㅜ. Its stem and branch swing a quarter turn clockwise, as one body.
   - One ㄴ, an initial or a lone final, becomes ㄷ. Only the roof moves, and it's from the courtyard.
   - One 곰 becomes 문. It turns over whole.
   - The word is repeated. Nothing moves, so it just rests longer.

   Rules 3 and 4 come first in one case: an unbroken run of showpieces with two or more swings in
   it, counting round the loop, such as `삭각 숙각 숙국`. There two like beams may trade places.
6. Wood never passes through wood, the table or a person, at any moment of the loop.
7. Nobody is left sitting when their seat is taken away.
8. Whenever the timber rests, the marker is at a card of the word that it spells, or on its way
   between two such cards.
9. Cards never change how timber or people move.
10. Every accepted meaning shows as typed, and none can break the picture.
11. Each word rests for exactly the time that I asked, counting round the loop.
12. Between rests, the timber takes the same routes at the same speed, whatever the rest.
13. Leaving out `--rest` makes the same file as `--rest 5.6`, with or without cards.
14. A word with no reading of its own is read by the rules under "Meanings and readings", and by
    nothing else.
15. A picture plays the same whatever other pictures from this program share its page.

## Other rules
- Words are made of whole syllables. A lone letter such as ㅏ is refused, so write 아.
- Spaces inside an argument separate words, including full-width and no-break ones. Letters that are
  stored one by one are joined first.
- One word makes a still model.
- The number of words has no limit.
- The kit has beams 2, 3, 5 and 11 widths long, and two sizes of ring. Pieces are never sawn. Each
  letter has one recipe for each place in a syllable, and the least timber is counted against those.
- A beam may come home end for end.
- There's a plot for each syllable of the longest word. A shorter word takes the middle plots, or
  those just left of the middle.
- The clear panes that hold up the letters, the benches' feet and the ponds' water never move.
- In a change that isn't a showpiece, such as 바다 to 부두 or ㅜ back to ㅏ, letters and syllables
  usually move whole too. But bringing every piece home can mean that two like beams trade places,
  which may break one up. That's done where it's least missed. So the ㅏ of `사람 창문` doesn't swing,
  and the 학 of `학교 학생 양` doesn't stand still.
- Blending between ticks cuts the corner of a turn, so pieces that touch as they turn may overlap by a
  hundredth or two of a beam's width. That's less than their outlines are thick.
- When three pieces each hide part of the next, SVG can't paint them all correctly. For that moment,
  the thinnest of the overlaps is painted the wrong way round.
- The same words and options always make the same file.
- Every id in the SVG begins with a hash of the whole picture, so only an exact copy has the same ids.

### Rests
- `--rest` takes 1 to 60 seconds, as ASCII digits with at most one decimal place, and is 5.6 if it's
  left out. A point needs a digit on each side, so `3.` is refused. Leading zeros are allowed.
- Any other value exits 2 with a message that says "rest", and writes nothing, even with `--list`.
- If `--rest` is given more than once, each value has to be good, and the last one counts.
- The loop starts in the middle of the first word's rest. An odd tenth goes at the end of the loop.
- A repeated word rests once for each time that it's given.
- People keep their own pace, whatever the rest. If a seat is back for less than 4.6 seconds, which is
  too short to sit down and get clear again, its person stays standing beside it.

### Meanings and readings
- A reading (`꽃잎/kkonnip`) and a meaning (`곰=bear`) follow their word with no space between, the
  reading first. A meaning runs to the end of its argument.
- A reading has 1 to 40 ASCII letters or hyphens, and keeps its capitals.
- A meaning has 1 to 24 code points, and no `=` or control character, once its outer spaces are
  trimmed. Those are the same spaces that separate words, so they include tabs and line ends. Its
  letters aren't joined, and its inner spaces are all kept.
- By rule 10, a meaning is also refused if an SVG file can't hold it: U+FFFE, U+FFFF, or bytes that
  aren't UTF-8.
- A bad reading or meaning, or one with no word, exits 2 with a message that says which it is.
- A word with no reading gets lower-case Revised Romanization, where ㅢ is always ui. A final that
  stays is k (ㄱㄲㄳㄺㅋ), n (ㄴㄵㄶ), t (ㄷㅅㅆㅈㅊㅌㅎ), l (ㄹㄼㄽㄾㅀ), m (ㅁㄻ), p (ㅂㅄㅍㄿ) or ng.
  Between syllables, only the first of these that fits applies:
  1. Before 혀, 혔, or any syllable that begins with ㅎ and has the vowel ㅣ, these finals merge with
     the ㅎ: ㄱ gives k, ㄺ lk, ㅂ p, ㄼ lp, ㄷ and ㅈ ch, and ㄵ nch.
  2. Before ㄱ (but not ㄲ), a final ㄺ is l, except in 닭, 흙, 칡, 삵 and 슭.
  3. Before ㅇ, a final ㅎ drops (also from ㄶ and ㅀ). What's left becomes the next initial, but ㅇ
     stays, and of two unlike letters only the second moves. A ㄷ or ㅌ that moves to the vowel ㅣ, or
     into 여 or 였, is j or ch.
  4. A final ㅎ (also in ㄶ and ㅀ) drops before ㄱ, ㄷ, ㅈ and ㅅ, which become k, t, ch and s.
  5. l+ㄹ, l+ㄴ and n+ㄹ give ll.
  6. k, t and p become ng, n and m before ㄴ, ㄹ or ㅁ, and ㄹ after any final is n.
- The default words have meanings only when no words are given. `--cards 곰` has none.
- `--list` writes a line for each word instead of the picture: the word, its reading and any meaning,
  separated by tabs.

### Cards
- There are cards with `--cards`, or if any word is given a meaning or a reading. Each word given has
  one, even a repeat, with its reading and any meaning.
- They're all one size, and lie in front of the rule for the whole loop, in rows that read from left
  to right. The picture grows downward to hold them. None hides timber or people, or is hidden.
- Lettering stays inside its card, and is squeezed or stretched to a set width if the viewer's font
  differs. It's at least 14 pixels in a picture 1,200 wide, unless a word of more than five syllables
  has a reading too long for one row. Then all the cards shrink.
- The brass marker stands on the far edge of the resting word's card, and keeps clear of all
  lettering. It slides to the next for as long as the timber moves, going round the left end to change
  rows. It never jumps, and is home as the loop closes.
- Where a word repeats, also from last to first, the marker moves on while the timber stays still.
  That takes 1.5 seconds, or half the rest if that's less, rounded down to a tenth. It stands at its
  cards for all the remaining time.
