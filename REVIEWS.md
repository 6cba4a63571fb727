# Reviews

## 2027-01-09, after apologies (53bc607)
One small bug, in a letter's wording. Below, commas separate the lines that were typed.

### What I tried
- The built program matches the 19 given cases, with case 12 as turns.jsonl has it.
- I typed 6,200 whole seasons, 3,000 with random explanations, limits and apologies and the rest with
  scripted birds, beside a separate model fed from the printed reports. After every flight, her
  confidence, her trust, the sums and habits in `why`, and the outgrown limits all agreed with it.
- I read letters and endings at the extremes, for words that the season didn't bear out.
- Odd punctuation and numbers, other alphabets, NUL, CRLF, bad seeds, 10 MB lines, 10 MB of random
  bytes and the game's own output as input. Nothing crashed, and no such run took over 0.3 s.

### Bugs
**1. A letter credits her view to a remark that she believed 0%.**
- Input, with `--seed 774`: `fly, 1 skill, 3 skill, fly, fly, fly, fly, 2 effort, 2 skill, 1.1 luck,
  1.3 luck, fly, fly, fly, fly`.
- Right answer: in the letter after flight 6, her story of the swell ends "The albatross said nothing
  about it." NOTES.md lets a letter credit the bird only if an earlier remark, not thrown out, "could
  have taught it to her". The praise of 1.1 and 1.3 is thrown out, and `log` shows that she believed
  that of 4.2 0%. It taught her nothing, and `why swell` rightly leaves it out of her habit.
- What it did: the story ends "The albatross didn't need to say so. I can do its voice myself now."
  Leave out that `2 skill`, and the letter is right, with the same flights and confidence.

### For the owner to decide
Each follows NOTES.md, so I don't count it as a bug. The first two are its open questions.
- **A second `sorry` for a moment earns nothing,** though the ticket says "whenever I apologise". With
  `--seed 7`: `fly, 2 skill, 2 luck, sorry 2, sorry 2`. And a first one made at a trust of 100 uses up
  that moment's apology for no gain.
- **At very low trust, a deliberate slip pays.** From 0, a contradiction and `sorry` leave her at 10.
- **A limit can leave her more confident than no limit would,** though rule 10 says that it "only
  holds her back". Her surprise is reckoned with the limit, so later successes count for more and
  failures for less. With `--seed 11`, type `fly, 1 skill, 2 skill, 3 skill` for each of three flights,
  with one more `fly` for the letter. `why engine` totals 5.0, but 10.3 if you also said
  `limit engine 9` on the first evening. And when every success was praised, adding a limit of 20
  after every moment left her total confidence higher at the end in 40 seasons of 100.
- **A contradiction can take her back to a view that her evidence is against,** if it was her first
  thought. With `--seed 339`: `fly, 1 luck, 1 skill, why skill`. She saw the bad luck and agreed, and
  now blames her skill again. Rule 6 calls for that, but rule 3 reads as if it couldn't happen.
