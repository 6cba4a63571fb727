# The Albatross Debriefs

You are an albatross, and you follow Nell Tarrant, a nervous new mail pilot, through a season of
twelve flights. After each landing you put moments of the flight down to **skill**, **effort**,
**weather** or **luck**. She weighs what you say against what she saw, carries it over to similar
situations, and picks her next route by what she has come to believe. The sea goes by what she can
really do. Her letters home show who she is turning into.

## Playing

    stet build -o tmp/albatross
    tmp/albatross --seed 7

Leave out `--seed` for a new pilot and new weather. A season is one sitting, and isn't saved.

| Type | To |
|-|-|
| `fly` | end the evening, and see her next flight or letter |
| `2 skill`, `the fog was luck`, `engine trouble effort` | explain a moment of the latest flight |
| `1.2 luck` | go back to moment 2 of flight 1 |
| `limit fog 20` | tell her the hardest leg that she's good for in a situation, from 0 to 100 |
| `sorry 1.2`, `sorry fog` | apologise for a moment whose explanations she threw out |
| `beliefs` | see what she believes about herself, each belief beside the word that traces it |
| `why fog`, `why luck`, `why storms`, `why drilling`, `why trust` | trace a belief to its flights and remarks |
| `routes`, `log`, `letters` | see the routes she dares, every moment so far, or her letters |
| `help`, `quit` | |

In season 7, `fly` and then `2 skill` gets this:

    You:  "Fog at the harbour mouth? That was skill. You're good at this."
    Nell: "The weather was doing its best to stop me. So it was me. And if I can
          manage fog, why not navigation?"
          [Confidence: fog +19.8, navigation +9.9. She trusts you a little more.]

Skill moves her confidence most, up or down. Effort gets her practising, which makes her better.
Blaming the weather teaches her to heed the forecast. Luck teaches her next to nothing. Where you
keep quiet she explains things herself, and in time she does it your way: `why` of a situation ends
with the remarks that fed those habits. There are six pilots that she can become.

Easy successes pile up without end, so even honest praise can leave her cocky. A limit says "this
much, and no more". She weighs it against the hardest leg that she has flown there unaided, and as
far as she believes it, what her lessons add beyond it comes off her confidence. It reaches the
similar situation at half the belief. It stands until she outgrows it, or you replace it after she
has flown that situation again. Change the number sooner, and she throws out both.

Tell her that a moment was her doing and also that it wasn't, and she throws out your explanations
of it and trusts you 15 less. Saying `sorry` for it wins back 10, or what it really cost if that's
less, up to 100. That works however long afterward, but only the first time. What she threw out
stays thrown out.

## What's proved
The proofs begin once your line has been read as a command, and stop short of the screen. They cover
only calls that return. Indexes, arithmetic and preconditions that the compiler can't prove safe are
checked at run time.

**Flying**
- She takes the grandest route on offer that she dares, or else the duty run. She dares a route just
  when her confidence reaches each leg, with 10 to spare in a storm if she heeds the storm cone.
- She practises the leg that she's least sure of, among those that she thinks worth drilling. Her
  real skill has no say in that, or in her route.
- Each leg goes by her real skill, its difficulty, the weather and luck, and more skill never makes
  it go worse. Her skill changes only by practice and by legs that go well, and never falls.
  That such a leg does improve it is only tested.
- She has one memory of each moment that she flew, and no others. It's true to the moment, apart
  from a fluke that she missed, and her real skill leaves no mark on it except by the outcome.
- The keeper's year of letters leaves the harbour once at most, on her first flight to the Last
  Light. That the reports and the ending agree with what became of it is only tested.

**Talking to her**
- She hears explanations, limits and apologies from her first landing until her last letter. That
  the letters come when they should is only tested.
- Only those three and `fly` change her. No talk changes her real skill, a past flight or a letter
  already written.

**Explanations**
- She hears the cause that you gave, about the moment that you named and no other. If you call a
  failure's cause "good", or a success's "bad", she hears nothing.
- Whether her evidence backs a cause follows from the outcome, the weather, a fluke that she saw, her
  practice and any run of like results. Spotting such a run is only tested.
- Other things being equal, she believes an explanation more when her evidence backs it.
- If her evidence is against an explanation, she believes it less than halfway, and you can't talk
  her into it. But it can be her own first thought, and how she comes by that is only tested.
- She notices whenever your explanations of a moment contradict each other, and never imagines that
  they do. She then goes back to her first thought and its lesson, even against her evidence, and
  ignores more explanations of that moment. What she has made of other moments stays.
- The first contradiction about a moment costs you trust, if any is left. Repeating an explanation
  changes nothing.

**Her beliefs**
- A moment's lesson counts fully in its own situation, and by half in the similar one. It leaves her
  confidence in the others as it was, though a habit that she learns can colour any later flight.
- No talk turns a failure into a lesson that raises her confidence, or a success into one that lowers
  it. The size of a lesson is only tested.
- Her confidence in each situation, and her trust in you, add up exactly from remembered moments,
  explanations, limits and apologies. So do the totals behind heeding the storm cone, what she thinks
  worth drilling and, along with her nerves, her story of success and of failure.
- A habit is traced to just the remarks that could have fed it. They gave the same cause for the same
  kind of result, she believed them at least a little and kept them overnight, and the habit showed
  on a later flight, in the situation that you ask about or the similar one.

**Limits**
- She hears a limit on any situation that she has flown, and weighs it against her hardest unaided
  success there.
- Until she flies that situation again, the same number changes nothing. A different one costs 15 in
  trust, down to 0, and she throws out both and ignores any more.
- A limit stands until it's thrown out, replaced, or outgrown by a later unaided success on a harder
  leg of its situation. No older one returns.
- As far as she believes a limit, what her lessons add beyond it comes off her confidence. In the
  similar situation it counts at half the belief. Where two reach a situation, only the one that
  takes more counts, and the situation's own wins a tie.
- A limit never lifts her confidence above the sum of her lessons, or drags it below that limit's
  number. But it changes what surprises her later, so she can end up more confident than without it.
- Hearing a limit changes no lesson, explanation or story, nor her confidence in unlike situations.
  An explanation leaves the limits as they were.

**Apologies**
- The first apology for a moment whose explanations she threw out raises her trust by 10, or by what
  that contradiction really cost if that's less, up to 100. Any other apology changes nothing.
- An apology never gives back more than its contradiction cost.
- An apology changes no lesson, confidence, story or limit, nor how far she believed an earlier
  remark. She still ignores explanations of that moment. That her new trust makes her believe your
  later remarks and limits more is only tested.

**Her letters**
- A letter is always given the boastful voice when she overrates herself by 25 points in one
  situation, or by 12 on average. Otherwise she has to overrate herself by 8 on average, or be 12
  out on average, counting each error as a distance, and over on the whole.
- It's only given the timid voice when she underrates herself by 25 in one situation, or is 12 out
  on average and not over on the whole.
- It's only given the steady voice, of a pilot who knows herself, while she's less than 25 points out
  in every situation, and less than 12 on average, whichever way each error goes. The words of each
  voice aren't proved.
- She's only judged to have learned a view of her own from your earlier remarks when its habit can be
  traced to one that she believed at least a little. That the letter's words follow is only tested.

## What's only tested
- Reading what you type.
- Exactly how far she believes you, and that it rises and falls with her trust. How much trust an
  explanation or its contradiction wins or loses.
- What's printed. Scripted birds type whole seasons, and the figures in `beliefs`, each `why`,
  `routes`, `log`, the flight reports, the letters and the ending are read back and set beside her
  mind and her real skill. The rest of the prose is tested by samples, or not at all.
- What's printed of limits, in `beliefs`, `why`, `log`, the reports and the letters, and that her
  surprise is reckoned with them. Whole seasons are set beside a plain model of the rules.
- What's printed of apologies: her answers, the order of the refusals, `log`, `why trust` and the
  postscript, and that the other `why` pages stay as they were. Whole seasons are set beside a plain
  model here too.
- That what a boastful letter believes is her own story of success, and that she never says that she
  has given up the manual when she drilled before one of that letter's flights.
- That each line of `beliefs` is traced by `why` and its first word, and that the printed trace adds up.
- That her real skill leaves no mark on her mind over a whole flight. It's proved for each moment.
- That your explanations become her own, and lead to practice or to care in storms.
- Which situations are similar, how weather and flukes are drawn, and what else picks her voice.
- The balance, by seasons played by scripted birds: flattery makes her overconfident and wrecks
  flights, true limits temper it, silence keeps her in the harbour, and careful coaching does best.

## The code
`world`, `sky` and `flying` are what really happens. `evidence`, `memory`, `limits`, `mind`, `plans`
and `tracing` are what she makes of it, and `season` joins the two. `game` answers each line, with
words from the remaining modules, and only `main` reads or prints. `sittings.tests` plays by typing,
for the tests that read the screen.
