# Reviews

## 2027-01-09, a second look (d9c9191)
No new bug. The one in the review below is still there. Commas separate the lines that were typed.

### What I tried
- I played 5,500 whole seasons beside a separate model of what the last review's left out, with silent,
  flattering and random birds, 1,500 of them with limits and apologies. These all agreed with it:
  - her first thoughts, her story (with ties in 30 seasons), and the cause that each letter gives;
  - her route, balking at a storm, heeding the cone, and what she drills, given her printed confidence;
  - her objecting to an explanation just when her evidence is against it;
  - each outcome, the bird's view of her skill, and the ending's true figures;
  - the keeper's letters in the reports and in all four endings, and the count of deliveries.
- All six pilots turned up, silence always kept her on the duty runs, and no line ran past 78 columns.
- Playing live on a terminal and through pipes: half a line, Ctrl-D, Ctrl-C, and being suspended. A full
  output device, a closed input and a folder as input each end with a message and a failing exit code.
- Replaying 30 unseeded seasons from the number that they print, and more near misses of commands.

### For the owner to decide
None breaks a rule as NOTES.md spells it out, so I don't count them as bugs.
- **She can be said to know herself while far out both ways.** The "12 on average" lets errors cancel.
  With `--seed 172`, answer every success with `skill`, and say nothing else. She ends believing 55.0 of
  ice (truly 35), 48.4 of swell (29) and 0.6 of fog (25), and the ending says "She knows about what she
  can do, and what she can't." No letter of that season boasts, despite rule 7. That was so in 2 of
  500 such seasons.
- **She promises to practise, and never does.** With `--seed 2078`, type `fly` ten times and then
  `2 effort`. She says "I'll work at fog, and at navigation while I'm about it", but all that she has
  put down to luck outweighs it. Left alone, she drills nothing that season. Only `why drilling` shows why.
- **A letter's voice can go against her story.** With `--seed 685`: `fly` four times, `3.1 skill`, `fly`
  three times, `5.1 skill, 1.1 skill`, `fly` four times, `8.2 skill, 8.3 skill, 1.3 skill, fly, beliefs`.
  She writes "I believe that I have a gift", while `beliefs` says "When it goes right, it's a fluke."
  And in 17 seasons she wrote "I've given up reading the manual" on a day when she'd drilled since five.
- **A dropped digit explains another moment.** With `--seed 7`: `fly, fly, .2 luck`, a slip for
  `1.2 luck`, is heard as `2.2 luck`, and can't be taken back. `limit` does refuse ".5".

## 2027-01-09, after apologies (53bc607)
One small bug, in a letter's wording. Below, commas separate the lines that were typed.

### What I tried
- The built program matches the 19 given cases, with case 12 as turns.jsonl has it.
- I typed 6,200 whole seasons, 3,000 with random explanations, limits and apologies and the rest with
  scripted birds, beside a separate model fed from the printed reports. After every flight, her
  confidence, her trust, the sums and habits in `why`, and the outgrown limits all agreed with it.
- I read letters and endings at the extremes, for words that the season didn't bear out.
- Odd punctuation and numbers, other alphabets, NUL, CRLF, bad seeds, 10 MB lines, 10 MB of random
  bytes and the game's own output as input. Nothing crashed, and no such run took over 0.3 s.

### Bugs
**1. A letter credits her view to a remark that she believed 0%.**
- Input, with `--seed 774`: `fly, 1 skill, 3 skill, fly, fly, fly, fly, 2 effort, 2 skill, 1.1 luck,
  1.3 luck, fly, fly, fly, fly`.
- Right answer: in the letter after flight 6, her story of the swell ends "The albatross said nothing
  about it." NOTES.md lets a letter credit the bird only if an earlier remark, not thrown out, "could
  have taught it to her". The praise of 1.1 and 1.3 is thrown out, and `log` shows that she believed
  that of 4.2 0%. It taught her nothing, and `why swell` rightly leaves it out of her habit.
- What it did: the story ends "The albatross didn't need to say so. I can do its voice myself now."
  Leave out that `2 skill`, and the letter is right, with the same flights and confidence.

### For the owner to decide
Each follows NOTES.md, so I don't count it as a bug. The first two are its open questions.
- **A second `sorry` for a moment earns nothing,** though the ticket says "whenever I apologise". With
  `--seed 7`: `fly, 2 skill, 2 luck, sorry 2, sorry 2`. And a first one made at a trust of 100 uses up
  that moment's apology for no gain.
- **At very low trust, a deliberate slip pays.** From 0, a contradiction and `sorry` leave her at 10.
- **A limit can leave her more confident than no limit would,** though rule 10 says that it "only
  holds her back". Her surprise is reckoned with the limit, so later successes count for more and
  failures for less. With `--seed 11`, type `fly, 1 skill, 2 skill, 3 skill` for each of three flights,
  with one more `fly` for the letter. `why engine` totals 5.0, but 10.3 if you also said
  `limit engine 9` on the first evening. And when every success was praised, adding a limit of 20
  after every moment left her total confidence higher at the end in 40 seasons of 100.
- **A contradiction can take her back to a view that her evidence is against,** if it was her first
  thought. With `--seed 339`: `fly, 1 luck, 1 skill, why skill`. She saw the bad luck and agreed, and
  now blames her skill again. Rule 6 calls for that, but rule 3 reads as if it couldn't happen.
