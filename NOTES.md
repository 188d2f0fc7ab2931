# Notes

## Open questions
- Does "as little new timber as possible" allow a letter to be built in several ways? Here each
  letter has one recipe for each place in a syllable, from a small kit, and pieces are never sawn.
  The least is counted against those recipes.
- Is a beam "back in its first place" if it's turned end for end? Here it is. Its ends are alike.

## Rules that must always hold
1. Whenever the timber rests, it spells the word that I gave, in well-formed Hangul, with any final
   consonant as the ground floor.
2. No piece appears, vanishes or changes size.
3. No piece is fetched from the courtyard while one like it could have been reused.
4. When the loop closes, every piece is back in its own first place, and nothing jumps.
5. What can turn, turns: ㅏ swings to ㅜ, ㄴ only gains a roof to become ㄷ, and 곰 turns over whole.
6. Wood never passes through wood, the table or a person.
7. Nobody is left sitting when their seat is taken away.

## Other rules
- Words are made of whole syllables. A lone letter such as ㅏ is refused, so write 아.
- Spaces inside an argument separate words. Letters that are stored one by one are joined first.
- One word makes a still model. A word that's repeated just rests longer.
- The kit has beams 2, 3, 5 and 11 widths long, and two sizes of ring.
- There's a plot for each syllable of the longest word. A shorter word takes the middle plots, or
  those just left of the middle.
- The clear panes that hold up the letters, the benches' feet and the ponds' water never move.
- Bringing every piece home can mean that two like beams trade places. That's done where it's least
  missed, and breaks up a turning letter or syllable only if every other way costs more.
- Each word rests for 5.6 seconds. The loop starts in the middle of the first word's rest.
- The same words always make the same file.
