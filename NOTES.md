# Notes

## Open questions
- Does "as little new timber as possible" allow a letter to be built in several ways? Here each
  letter has one recipe for each place in a syllable, from a small kit, and pieces are never sawn.
  The least is counted against those recipes.
- Is a beam "back in its first place" if it's turned end for end? Here it is. Its ends are alike.

## Rules that must always hold
1. Whenever the timber rests, it spells the word that I gave, in well-formed Hangul, with any final
   consonant as the ground floor.
2. No piece appears, vanishes or changes size.
3. No piece is fetched from the courtyard while one like it could have been reused.
4. When the loop closes, every piece is back in its own first place, and nothing jumps.
5. What can turn, turns: ㅏ swings to ㅜ, ㄴ only gains a roof to become ㄷ, and 곰 turns over whole.
6. Wood never passes through wood, the table or a person.
7. Nobody is left sitting when their seat is taken away.
