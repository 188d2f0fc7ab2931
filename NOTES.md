# Notes

## Open questions
- Does "as little new timber as possible" allow a letter to be built in several ways? Here each
  letter has one recipe for each place in a syllable, from a small kit, and pieces are never sawn.
  The least is counted against those recipes.
- Is a beam "back in its first place" if it's turned end for end? Here it is. Its ends are alike.
- Should rule 5 reach further? Where two words differ in more than one way, a ㅏ doesn't always swing
  into the ㅜ that takes its place (`사람 창문`), and a syllable that both words share doesn't always
  stand still (학 in `학교 학생 양`). Keeping every such syllable still would sometimes cost new
  timber or a beam's way home, as in rule 5's exception, so here rules 3 and 4 come first.
- How many is "a few" words? Here there's no limit. 100 words of three syllables take 8 seconds and
  850 MB, and three words of 60 take a minute and 2 GB. The alternative is to refuse long input.

## Rules that must always hold
1. Whenever the timber rests, it spells the word that I gave, in well-formed Hangul, with any final
   consonant as the ground floor.
2. No piece appears, vanishes or changes size.
3. No piece is fetched from the courtyard while one like it could have been reused.
4. When the loop closes, every piece is back in its own first place, and nothing jumps.
5. When a word differs from the next in just one of these ways, the change is a *showpiece*, and the
   word's other syllables stand still:
   - One ㅏ becomes ㅜ. Its stem and branch swing a quarter turn clockwise, as one body.
   - One ㄴ, an initial or a lone final, becomes ㄷ. Only the roof moves, and it's from the courtyard.
   - One 곰 becomes 문. It turns over whole.
   - The word is repeated. Nothing moves, so it just rests longer.

   Rules 3 and 4 come first in one case: an unbroken run of showpieces with two or more swings in
   it, counting round the loop, such as `삭각 숙각 숙국`. There two like beams may trade places.
6. Wood never passes through wood, the table or a person.
7. Nobody is left sitting when their seat is taken away.

## Other rules
- Words are made of whole syllables. A lone letter such as ㅏ is refused, so write 아.
- Spaces inside an argument separate words, including full-width and no-break ones. Letters that are
  stored one by one are joined first.
- One word makes a still model.
- The kit has beams 2, 3, 5 and 11 widths long, and two sizes of ring.
- There's a plot for each syllable of the longest word. A shorter word takes the middle plots, or
  those just left of the middle.
- The clear panes that hold up the letters, the benches' feet and the ponds' water never move.
- In a change that isn't a showpiece, such as 바다 to 부두 or ㅜ back to ㅏ, letters and syllables
  usually move whole too. But bringing every piece home can mean that two like beams trade places,
  which may break one up. That's done where it's least missed.
- When three pieces each hide part of the next, SVG can't paint them all correctly. For that moment,
  the thinnest of the overlaps is painted the wrong way round.
- Each word rests for 5.6 seconds. The loop starts in the middle of the first word's rest.
- The same words always make the same file.
