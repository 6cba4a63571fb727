# Notes

## Open questions about the spec
None.

## Rules that must always hold
1. She picks her route by what she believes about herself, and never by how good she really is.
2. A flight goes by her real skill and the day's conditions. Nothing I say can fly the plane.
3. She takes an explanation more to heart when her own evidence backs it, and I can never convince
   her of one that goes against it. A remark that she objects to still moves her a little, and can
   strengthen a view that she still holds. A contradiction returns her to her first thought, even
   against her evidence.
4. What she learns from a moment spreads to similar situations, more weakly, and her confidence in
   unlike ones stays as it was. Only her habit of explaining things reaches those, on later flights.
   What spreads more weakly is her lessons, before any limit.
5. Every belief adds up exactly from flights that she flew and remarks that I made. In `why`, her
   confidence and her trust do so with limits included.
6. If I give one moment incompatible explanations, she notices, however long ago the first was.
   She then throws out my explanations of it and trusts me less. Repeating myself gains me nothing,
   though a limit is new again once she has flown its situation again.
7. Too much praise, without limits, makes her overconfident, and it shows in her letters.
8. The keeper's year of letters leaves the harbour once at most, and the ending agrees with what
   became of it.
9. If a remark of mine fed a habit behind her confidence in a situation, `why` names it, and names
   none that came too late to count.
10. A limit only holds her back. It never lifts her confidence above the sum of her lessons, never
    drags it below that limit's number, and never touches unlike situations or her real skill. But it
    may change what surprises her later, and so leave her more confident in the end.
11. An apology moves only her trust. It changes no lesson, confidence, story or limit, nor how far
    she believed an earlier remark, nor her real skill. It never gives back more than its
    contradiction cost.
12. She's never said to know herself while 12 or more out on average, whichever way each error goes.

## Other rules
- The similar situations are crosswind and swell, fog and navigation, and ice and engine.
- Skill and effort both say "it was you", and weather and luck both say "it wasn't", so each pair can
  stand together. One from each pair is a contradiction.
- A second, compatible remark takes its share from the first, as far as she believes it.
- Effort reaches a flight only by practice, which raises her real skill. Luck is a fluke that's drawn
  with the day's weather, and it counts for less than the weather does.
- She starts with no confidence, and with a leaning to thank luck and blame herself. That leaning is
  her temperament, and the one thing about her that comes from no flight.
- Her story of her successes, or her failures, is the cause with the largest total. A tie goes to the
  first of skill, effort, weather and luck.
- Her evidence is the weather, any fluke that she saw, whether she practised that morning, and
  whether her last two tries at that sort of thing went the same way. She misses a third of flukes.
- After its total, `why` of a situation has a paragraph for each habit behind the moments that it
  lists. A habit is a kind of result, with a cause that was her first thought about a listed moment
  of that kind. Successes come first, and causes go skill, effort, weather, luck.
- That paragraph names, in the log's order, each moment of that kind, in any situation, that I gave
  that cause before she flew the latest listed moment with the habit. It leaves out a remark that she
  believed 0% or threw out the same evening, and marks one that she threw out later. A habit with
  nothing to name has no paragraph.
- A moment that surprises her counts for up to twice as much.
- Once she's talked out of a first thought that her evidence is against, hearing it from the bird
  teaches her nothing, and costs trust like any other such remark.
- After a contradiction she ignores any more explanations of that moment, at no further cost.
- The less she trusts the bird, the less she believes it, down to a quarter as much.
- She heeds the storm cone while she blames the weather for one whole failure in all. She thinks a
  situation worth drilling while she puts half a moment there down to effort, unless she puts twice
  as much or more down to luck. Moments in the similar situation count by half toward drilling.
- A promise to practise doesn't bind her. She drills only by the rule above, which `why drilling`
  gives.
- She practises at most one leg before a flight. She also improves on a leg that goes well, unless
  it's far too easy for her.
- A mishap ends the flight and loses the mail, but never ends the season. A botched leg does neither.
- Her first flight to the Last Light carries the keeper's year of letters, and later ones carry lamp
  oil and the week's post. If the letters were lost and a later flight got through, the ending says
  both, and names the first such flight.
- She writes after every second flight, once the evening's talk is over. After the last letter,
  nothing more can be explained or apologised for, but everything can still be read.
- She only knows herself while she's less than 25 points out in each situation. If she's that far
  over in one and under in another, she boasts.
- Her six errors, each counted as a distance, must also total under 72.0. Where that alone stops her
  being the steady pilot, she boasts if her confidences total more than her real skills, and is
  otherwise timid.
- In her first boastful letter, unless it's the season's last, what follows "I believe that" goes by
  her story of success as she writes: "I have a gift" for skill, "I have nothing left to learn" for
  effort, "the sky is fond of me" for weather, and "I was born lucky" for luck.
- If she drilled before either of a letter's two flights, she doesn't write that she has given up
  the manual. That paragraph says that she still gets up to drill, as one touches wood.
- A letter only credits a view of her own to the bird if an earlier remark, about the same kind of
  result and not thrown out, could have taught it to her. One that she believed 0% couldn't.
- An explanation with a word that the game doesn't know, such as "not", is refused and not guessed at.
  So is one that calls the cause of a failure "good", or that of a success "bad".
- A number with a full stop straight before it, such as `.2`, `'.2'` or `.1.2`, can't be read, so its
  explanation, apology or limit is refused for its form. A full stop after a number is fine.
- "Were" pads an explanation wherever "was" does.
- "Crosswinds", "swell landings" and "engine trouble" name their situations, in an explanation and
  after `why`, `limit` or `sorry`, and `why storm` is `why storms`. "Trouble" or "landings" anywhere
  but straight after its own situation is refused. The printed list of topics has one word for each.
- `limit` takes a situation and a whole number from 0 to 100, with no padding. It's refused, in this
  order, for any other form, when she wouldn't hear an explanation, and for a
  situation that she hasn't flown. It belongs to her latest moment in that very situation.
- A success is unaided if it had neither kind weather nor a good fluke that she saw. Her best is the
  hardest such leg in that very situation, or 0. Her evidence is against a limit below her best,
  backs one from there to 10 above, and leaves a higher one open. Her belief and the change in trust
  are those of an explanation that's new to her, and are fixed when she hears it.
- A standing limit takes off her confidence the amount by which her lessons there exceed it, times
  her belief. In the similar situation it takes that situation's own excess, at half the belief.
  Only what comes off is rounded, down to a tenth. What's left is her confidence for every purpose.
- Where two limits reach a situation, the one that takes more, once rounded, counts alone, and its
  own wins a tie. So a low limit next door can take her below a situation's own, higher one.
- Once she has flown a situation again, a new limit is weighed afresh and replaces the old for good.
  Until then the same number changes nothing, and another is a contradiction: she throws out both,
  no older one returns, and she ignores limits there, at no cost, until she has flown it again.
- A limit never clashes with an explanation, and throwing out one leaves the other. Limits feed no
  habit or story, and don't count as speaking of a moment when a letter picks one or tells of it.
- A later unaided success in that very situation, on a harder leg, ends a standing limit at no cost
  in trust. That moment's surprise is still reckoned with the limit, and the flight's report says so.
- `beliefs` marks each standing limit on its own situation. `why` of a situation shows the limit that
  counts just before the total, if it takes anything off. If it's the similar situation's, its
  heading adds "at half the belief", over her whole belief. `log` and `why trust` give each limit that
  she weighed, and any contradiction, after the other lines for its moment, and `log` says when she
  outgrew one. The other `why` pages list no limits.
- Of the standing limits on moments of a letter's two flights, the letter tells of the one on the
  latest moment. She tries to remember it if she believed it 60% or more, and otherwise scoffs.
  Limits get no postscript.
- `sorry` takes one moment, named as in an explanation, with no padding. It's refused, in this order,
  for any other form, when she wouldn't hear an explanation, for a moment that she doesn't remember,
  and for one with no explanation thrown out. Limits that she threw out don't count.
- An apology gives back 10, or what that moment's contradiction really cost if that's less, up to
  100, however long ago the slip was. One that gives back nothing is still accepted and listed, with
  no note that she trusts me more. What she threw out stays thrown out, she still ignores
  explanations of that moment, and whatever I say afterward is weighed by her new trust.
- Only a moment's first apology counts, even if it earned nothing. She answers a second as she does
  any repetition, and it isn't recorded.
- `log` and `why trust` give an apology after its moment's explanations, and before its limits. The
  other `why` pages list no apologies.
- A postscript about a moment that I've already apologised for ends "Still, it has said sorry." in
  place of its question. Letters already written stay as they were.
- A season is one sitting. It isn't saved, and the program touches no files.
- The end of the input ends the program quietly, with exit code 0.
