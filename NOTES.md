# Notes

## Open questions about the spec
None.

## Rules that must always hold
1. She picks her route by what she believes about herself, and never by how good she really is.
2. A flight goes by her real skill and the day's conditions. Nothing I say can fly the plane.
3. She takes an explanation more to heart when her own evidence backs it, and I can never convince
   her of one that goes against it. A remark that she objects to still moves her a little, and can
   strengthen a view that she still holds. A contradiction returns her to her first thought, even
   against her evidence.
4. What she learns from a moment spreads to similar situations, more weakly, and her confidence in
   unlike ones stays as it was. Only her habit of explaining things reaches those, on later flights.
   What spreads more weakly is her lessons, before any limit.
5. Every belief adds up exactly from flights that she flew and remarks that I made. In `why`, her
   confidence and her trust do so with limits included.
6. If I give one moment incompatible explanations, she notices, however long ago the first was.
   She then throws out my explanations of it and trusts me less. Repeating myself gains me nothing,
   though a limit is new again once she has flown its situation again.
7. Too much praise, without limits, makes her overconfident, and it shows in her letters.
8. The keeper's year of letters leaves the harbour once at most, and the ending agrees with what
   became of it.
9. If a remark of mine fed a habit behind her confidence in a situation, `why` names it, and names
   none that came too late to count.
10. A limit only holds her back. It never lifts her confidence above the sum of her lessons, never
    drags it below that limit's number, and never touches unlike situations or her real skill. But
    it may change what surprises her later, and so leave her more confident in the end.
11. An apology moves only her trust. It changes no lesson, confidence, story or limit, nor how far
    she believed an earlier remark, nor her real skill. It never gives back more than its
    contradiction cost.
12. She's only said to know herself while she's less than 25 points out in each situation, and her
    six errors, each counted as a distance, total under 72.0. If she's 25 over in one, she boasts,
    however far under she is in another. Where that total alone stops her being the steady pilot,
    she boasts if her confidences total more than her real skills, and is otherwise timid.

## Other rules

### Flying
- Effort reaches a flight only by practice, of one leg at most, which raises her real skill. She
  also improves on a leg that goes well, unless it's far too easy for her.
- Luck is a fluke that's drawn with the day's weather, and it counts for less than the weather does.
  She misses a third of flukes.
- She heeds the storm cone while she blames the weather for one whole failure in all.
- She thinks a situation worth drilling while she puts half a moment there down to effort, unless
  she puts twice as much or more down to luck. Moments in the similar situation count by half. A
  promise to practise doesn't bind her.
- A mishap ends the flight and loses the mail, but never ends the season. A botched leg does
  neither.
- After her first flight to the Last Light, later ones carry lamp oil and the week's post. If the
  keeper's letters were lost and a later flight got through, the ending says both, and names the
  first such flight.

### Explanations
- She starts with no confidence. Her leaning to thank luck and blame herself is her temperament, and
  the one thing about her that comes from no flight.
- A second, compatible remark takes its share from the first, as far as she believes it. What she
  ignores after a contradiction costs no more trust.
- A tie for her story goes to the first of skill, effort, weather and luck.
- A run of like results, in her evidence, is her last two tries at that sort of thing going the same
  way as this one.
- A moment that surprises her counts for up to twice as much.
- Once she's talked out of a first thought that her evidence is against, hearing it from the bird
  teaches her nothing, and costs trust like any other such remark.
- The less she trusts the bird, the less she believes it, down to a quarter as much.

### Limits
- A limit belongs to her latest moment in that very situation. It never clashes with an explanation.
- Her best is her hardest unaided leg in that very situation, or 0. Her evidence is against a limit
  below her best, backs one from there to 10 above, and leaves a higher one open. Her belief and the
  change in trust are those of an explanation that's new to her, and are fixed when she hears it.
- In the similar situation, a limit takes from that situation's own excess. Only what comes off is
  rounded, down to a tenth, and two limits are compared once rounded. So a low limit next door can
  take her below a situation's own, higher one. What's left is her confidence for every purpose.
- Outgrowing a limit costs no trust, and nor does one that she ignores. The moment that outgrows it
  still has its surprise reckoned with the limit, and the flight's report says that she outgrew it.

### Apologies
- An apology that gives back nothing is still accepted and listed, with no note that she trusts me
  more, and it still uses up that moment's apology. She answers a second as she does any repetition,
  and it isn't recorded.

### What can be typed
- An explanation with a word that the game doesn't know, such as "not", is refused and not guessed
  at. "Were" pads an explanation wherever "was" does.
- A number with a full stop straight before it, such as `.2`, `'.2'` or `.1.2`, can't be read, so
  its explanation, apology or limit is refused for its form. A full stop after a number is fine.
- "Crosswinds", "swell landings" and "engine trouble" name their situations, in an explanation and
  after `why`, `limit` or `sorry`, and `why storm` is `why storms`. "Trouble" or "landings" anywhere
  but straight after its own situation is refused. The printed list of topics has one word for each.
- `limit` takes a situation and a whole number, and `sorry` one moment, named as in an explanation.
  Neither takes padding. Each is refused first for any other form, and next when she wouldn't hear
  an explanation. A limit is then refused for a situation that she hasn't flown. An apology is
  refused for a moment that she doesn't remember, and last for one with no explanation thrown out,
  even if she threw out its limits.
- The end of the input ends the program quietly, with exit code 0. It touches no files.

### `beliefs`, `why` and `log`
- After its total, `why` of a situation has a paragraph for each habit behind the moments that it
  lists. A habit is a kind of result, with a cause that was her first thought about a listed moment
  of that kind. Successes come first, and causes go skill, effort, weather, luck. The paragraph
  names the moments of the remarks that fed it, from any situation and in the log's order, and marks
  one that she threw out on a later evening. A habit with nothing to name has no paragraph.
- `beliefs` marks each standing limit on its own situation. `why` of a situation shows the limit
  that counts just before the total, if it takes anything off. If it's the similar situation's, its
  heading adds "at half the belief", over her whole belief.
- For each moment, `log` and `why trust` give its explanations, then its apology, and then the limit
  that she weighed and any contradiction of it. `log` says when she outgrew a limit.

### Letters
- After the last letter, everything can still be read.
- In her first boastful letter, unless it's the season's last, what follows "I believe that" goes by
  her story of success as she writes: "I have a gift" for skill, "I have nothing left to learn" for
  effort, "the sky is fond of me" for weather, and "I was born lucky" for luck.
- If she drilled before either of a letter's two flights, the paragraph about giving up the manual
  says instead that she still gets up to drill, as one touches wood.
- A letter only credits a view of her own to the bird if an earlier remark, about the same kind of
  result and not thrown out, could have taught it to her. One that she believed 0% couldn't.
- Of the standing limits on moments of a letter's two flights, the letter tells of the one on the
  latest moment. She tries to remember it if she believed it 60% or more, and otherwise scoffs.
- A postscript about a moment that I've already apologised for ends "Still, it has said sorry." in
  place of its question.
