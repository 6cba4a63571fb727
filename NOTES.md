# Notes

## Open questions about the spec
- **Should "were" pad an explanation, as "was" does?** Two names are plural, but `the crosswinds were
  luck` is refused, since the game doesn't know that word. `the crosswinds was luck` is heard.

## Rules that must always hold
1. She picks her route by what she believes about herself, and never by how good she really is.
2. A flight goes by her real skill and the day's conditions. Nothing I say can fly the plane.
3. She takes an explanation more to heart when her own evidence backs it, and I can never convince
   her of one that goes against it. A remark that she objects to still moves her a little, and can
   strengthen a view that she still holds.
4. What she learns from a moment spreads to similar situations, more weakly, and her confidence in
   unlike ones stays as it was. Only her habit of explaining things reaches those, on later flights.
5. Every belief adds up exactly from flights that she flew and remarks that I made.
6. If I give one moment incompatible explanations, she notices, however long ago the first was.
   She then throws out what I said of it and trusts me less. Repeating myself gains me nothing.
7. Too much praise makes her overconfident, and it shows in her letters.
8. The keeper's year of letters leaves the harbour once at most, and the ending agrees with what
   became of it.
9. If a remark of mine fed a habit behind her confidence in a situation, `why` names it, and names
   none that came too late to count.

## Other rules
- The similar situations are crosswind and swell, fog and navigation, and ice and engine.
- Skill and effort both say "it was you", and weather and luck both say "it wasn't", so each pair can
  stand together. One from each pair is a contradiction.
- A second, compatible remark takes its share from the first, as far as she believes it.
- Effort reaches a flight only by practice, which raises her real skill. Luck is a fluke that's drawn
  with the day's weather, and it counts for less than the weather does.
- She starts with no confidence, and with a leaning to thank luck and blame herself. That leaning is
  her temperament, and the one thing about her that comes from no flight.
- Her story of her successes, or her failures, is the cause with the largest total. A tie goes to the
  first of skill, effort, weather and luck.
- Her evidence is the weather, any fluke that she saw, whether she practised that morning, and
  whether her last two tries at that sort of thing went the same way. She misses a third of flukes.
- After its total, `why` of a situation has a paragraph for each habit behind the moments that it
  lists. A habit is a kind of result, with a cause that was her first thought about a listed moment
  of that kind. Successes come first, and causes go skill, effort, weather, luck.
- That paragraph names, in the log's order, each moment of that kind, in any situation, that I gave
  that cause before she flew the latest listed moment with the habit. It leaves out a remark that she
  believed 0% or threw out the same evening, and marks one that she threw out later. A habit with
  nothing to name has no paragraph.
- A moment that surprises her counts for up to twice as much.
- Once she's talked out of a first thought that her evidence is against, hearing it from the bird
  teaches her nothing, and costs trust like any other such remark.
- After a contradiction she ignores anything more about that moment, at no further cost in trust.
- The less she trusts the bird, the less she believes it, down to a quarter as much.
- She heeds the storm cone while she blames the weather for one whole failure in all. She thinks a
  situation worth drilling while she puts half a moment there down to effort, unless she puts twice
  as much or more down to luck. Moments in the similar situation count by half toward drilling.
- She practises at most one leg before a flight. She also improves on a leg that goes well, unless
  it's far too easy for her.
- A mishap ends the flight and loses the mail, but never ends the season. A botched leg does neither.
- Her first flight to the Last Light carries the keeper's year of letters, and later ones carry lamp
  oil and the week's post. If the letters were lost and a later flight got through, the ending says
  both, and names the first such flight.
- She writes after every second flight, once the evening's talk is over. After the last letter,
  nothing more can be explained, but everything can still be read.
- She only knows herself while she's less than 25 points out in each situation, and less than 12 on
  average. If she's that far over in one and under in another, she boasts.
- A letter only credits a view of her own to the bird if an earlier remark, about the same kind of
  result and not thrown out, could have taught it to her.
- An explanation with a word that the game doesn't know, such as "not", is refused and not guessed at.
  So is one that calls the cause of a failure "good", or that of a success "bad".
- "Crosswinds", "swell landings" and "engine trouble" name their situations, in an explanation and
  after `why`, and `why storm` is `why storms`. "Trouble" or "landings" anywhere but straight after
  its own situation is refused. The printed list of topics has only one word for each.
- A season is one sitting. It isn't saved, and the program touches no files.
- The end of the input ends the program quietly, with exit code 0.
