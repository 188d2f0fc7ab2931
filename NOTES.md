# Notes

## Rules that must always hold
1. Whenever the timber rests, it spells the word that I gave, in well-formed Hangul, with any final
   consonant as the ground floor.
2. No piece appears, vanishes or changes size.
3. No piece is fetched from the courtyard while one like it could have been reused.
4. When the loop closes, every piece is back in its own first place, and nothing jumps.
5. When a word differs from the next in just one of these ways, the change is a *showpiece*, and the
   word's other syllables stand still:
   - One ㅏ becomes ㅜ. Its stem and branch swing a quarter turn clockwise, as one body.
   - One ㄴ, an initial or a lone final, becomes ㄷ. Only the roof moves, and it's from the courtyard.
   - One 곰 becomes 문. It turns over whole.
   - The word is repeated. Nothing moves.

   Rules 3 and 4 come first in one case: an unbroken run of showpieces with two or more swings in
   it, counting round the loop, such as `삭각 숙각 숙국`. There two like beams may trade places.
6. Wood never passes through wood, the table or a person, at any moment of the loop. Pieces that touch
   as they turn may graze by a hundredth or two of a beam's width, less than their outlines are thick.
7. Nobody is left sitting when their seat is taken away.
8. Whenever the timber rests, the marker is at a card of the word that it spells, or on its way
   between two such cards.
9. The timber takes the same routes at the same speed, whatever the rest and with or without cards.
   Cards never change how people move either.
10. Every accepted meaning shows as typed, and none can break the picture. So one is refused if an SVG
    file can't hold it: U+FFFE, U+FFFF, or bytes that aren't UTF-8.
11. Each word rests for exactly the time that I asked, once for each time that it's given, counting
    round the loop. Leaving out `--rest` is the same as asking for 5.6.
12. A word with no reading of its own is read as "How a word is read" says, and by nothing else.
13. A picture plays the same whatever other pictures from this program are pasted into its page. Every
    id begins with a hash of the whole picture, so only an exact copy has the same ids.

## Other rules

### The command
- The same words and options always make the same file.
- The number of words has no limit. One word makes a still model.
- A lone letter such as ㅏ isn't a syllable, so write 아. Letters that are stored one by one are joined
  first, except in a reading or a meaning.
- Spaces inside an argument separate words. They include tabs, line ends, and full-width and no-break
  spaces. The same ones are trimmed from a meaning's ends before it's checked, and its inner ones stay.
- No space may come between a word and its reading or meaning. A reading keeps its capitals.
- The default words have meanings only when no words are given. `--cards 곰` has none.
- A rest's digits are ASCII, and may have leading zeros. A point needs a digit on each side, so `3.` is
  refused. If `--rest` is given more than once, each value has to be good, and the last one counts.
- A bad rest, reading or meaning gets a message that says which it is, and nothing is written, even
  with `--list`. A reading or a meaning with no word is a bad one.
- `--list` writes a line for each word instead of the picture, with tabs between its parts.

### The model
- The kit has beams 2, 3, 5 and 11 widths long, and two sizes of ring. Pieces are never sawn. Each
  letter has one recipe for each place in a syllable, and the least timber is counted against those.
- A beam may come home end for end.
- There's a plot for each syllable of the longest word. A shorter word takes the middle plots, or
  those just left of the middle.
- The clear panes that hold up the letters, the benches' feet and the ponds' water never move.
- In a change that isn't a showpiece, such as 바다 to 부두 or ㅜ back to ㅏ, letters and syllables
  usually move whole too. But bringing every piece home can mean that two like beams trade places,
  which may break one up. That's done where it's least missed. So the ㅏ of `사람 창문` doesn't swing,
  and the 학 of `학교 학생 양` doesn't stand still.
- The loop starts in the middle of the first word's rest. An odd tenth goes at the end of the loop.
- Someone whose seat isn't back for long enough to sit down stays standing beside it.
- When three pieces each hide part of the next, SVG can't paint them all correctly. For that moment,
  the thinnest of the overlaps is painted the wrong way round.

### Cards
- Each word given has a card, even a repeat.
- They're all one size, and lie in front of the rule for the whole loop, in rows that read from left
  to right. The picture grows downward to hold them. None hides timber or people, or is hidden.
- Lettering is at least 14 pixels in a picture 1,200 wide, unless a word of more than five syllables
  has a reading too long for one row. Then all the cards shrink.
- The marker stands on the far edge of its card, and keeps clear of all lettering. It slides to the
  next for as long as the timber moves, going round the left end to change rows. It never jumps, and
  is home as the loop closes.
- A last word that's the same as the first is a repeat too. The marker's slide on a repeat is rounded
  down to a tenth of a second, and it stands at its cards for all the remaining time.

### How a word is read
Readings are in lower case, and ㅢ is always ui. A final that stays is k (ㄱㄲㄳㄺㅋ), n (ㄴㄵㄶ),
t (ㄷㅅㅆㅈㅊㅌㅎ), l (ㄹㄼㄽㄾㅀ), m (ㅁㄻ), p (ㅂㅄㅍㄿ) or ng. Between syllables, only the first of these
six rules that fits applies:
1. Before 혀, 혔, or any syllable that begins with ㅎ and has the vowel ㅣ, these finals merge with
   the ㅎ: ㄱ gives k, ㄺ lk, ㅂ p, ㄼ lp, ㄷ and ㅈ ch, and ㄵ nch.
2. Before ㄱ (but not ㄲ), a final ㄺ is l, except in 닭, 흙, 칡, 삵 and 슭.
3. Before ㅇ, a final ㅎ drops (also from ㄶ and ㅀ). What's left becomes the next initial, but ㅇ
   stays, and of two unlike letters only the second moves. A ㄷ or ㅌ that moves to the vowel ㅣ, or
   into 여 or 였, is j or ch.
4. A final ㅎ (also in ㄶ and ㅀ) drops before ㄱ, ㄷ, ㅈ and ㅅ, which become k, t, ch and s.
5. l+ㄹ, l+ㄴ and n+ㄹ give ll.
6. k, t and p become ng, n and m before ㄴ, ㄹ or ㅁ, and ㄹ after any final is n.
