# The Albatross Debriefs

This is a game for the terminal, for people who like a character study. You are an albatross, and
you follow Nell Tarrant, a nervous new mail pilot, through a season of twelve flights. You can't fly
the plane or choose her route. You can only tell her, after each landing, why things went as they
did.

What you say becomes the story that she tells about herself. She picks her routes by what she
believes she can do, while each flight goes by what she can really do. Her letters home show which
of six pilots she is turning into: timid, superstitious, weather-bound, driven, steady or boastful.

## Building it and playing a season
You need the Stet toolchain. In this folder, build the game with:

    stet build -o tmp/albatross

Here is the start of a season. The lines marked `>` are the ones that you type, without the mark,
since the game prints no prompt.

    $ tmp/albatross --seed 7

    == The Albatross Debriefs ==

    Nell Tarrant is twenty-three, and the newest pilot of the Southern Isles Air
    Mail. She has a floatplane called the Petrel, a licence that she thinks was a
    clerical error, and twelve flights to make before winter. Nobody has taken the
    mail to the Last Light in a year.

    You are an albatross. You can't touch the controls, and you can't choose her
    route. But you follow every flight, and afterward she asks you why it went as
    it did. She will remember what you say.

    This is season 7. Type 'fly' to begin, or 'help'.

    > fly

    == Flight 1 of 12: the Harbour Round ==

    The storm cone is up. Nell lingers over the bag for the Cannery. "Not with the
    crosswind at the cannery wharf. I'm not up to it." She signs for the Harbour
    Round: gas bills and a seed catalogue.

     1. Engine over the gasworks: scraped through.
        Sleet is driving into the intake. The engine quits. She pumps like fury,
        and it catches at mast height.
        (You can see that on an ordinary day she would have skill to spare here.)
        Nell: "I got away with one." [luck]

     2. Fog at the harbour mouth: scraped through.
        It's the thickest of the month, right down to the water. She gropes along
        the line of the surf until the land comes back.
        (You can see that on an ordinary day she would have skill to spare here.)
        Nell: "That won't happen twice." [luck]

     3. Crosswind at the town slip: scraped through.
        The gusts are coming from three sides. She drifts, catches it, drifts
        again, and wrestles it down.
        (You can see that on an ordinary day she would have skill to spare here.)
        Nell: "A fluke, obviously." [luck]

    The mail is on time. Nell ties up, and looks round for you.

    Pick a moment, and put it down to skill, effort, weather or luck, as in '1
    skill'. Explain as many as you like, and then 'fly' again. Where you say
    nothing, her own explanation stands.

    > 2 skill

    You:  "Fog at the harbour mouth? That was skill. You're good at this."
    Nell: "The weather was doing its best to stop me. So it was me. And if I can
          manage fog, why not navigation?"
          [Confidence: fog +19.8, navigation +9.9. She trusts you a little more.]

    > why fog

    == Fog: "I can do it." ==

      1.2 Fog at the harbour mouth: scraped through.
            +0.9  she put it down to luck
           +19.8  after flight 1 you said skill, and she believed it 72%
          = 20.7  in all. Lessons from navigation count by half.

    > quit

    You lean on the wind, and it takes you.

To play on, type `fly` in place of `quit`. After every second flight, `fly` shows her letter home,
and the next `fly` takes her up again. The sixth letter ends the season, and sets what she believes
beside the truth. A season is one sitting, and isn't saved. The same seed always gives the same
pilot and weather, and if you leave out `--seed` you get new ones.

| Type | To |
|-|-|
| `fly` | end the evening, and see her next flight or letter |
| `2 skill`, `the fog was luck`, `engine trouble effort` | explain a moment of the latest flight |
| `1.2 luck` | go back to moment 2 of flight 1 |
| `limit fog 20` | tell her the hardest leg that she's good for in a situation, from 0 to 100 |
| `sorry 1.2`, `sorry fog` | apologise for a moment whose explanations she threw out |
| `beliefs` | see what she believes about herself, each belief beside the word that traces it |
| `why fog`, `why luck`, `why storms`, `why drilling`, `why trust` | trace a belief to its flights and remarks |
| `routes`, `log`, `letters` | see the routes she dares, every moment so far, or her letters |
| `help`, `quit` | list the commands, or leave the game |

## How she learns
A route has three legs, and each leg that she flies is a **moment**. It puts her in one of six
**situations**, which come in similar pairs: crosswind and swell, fog and navigation, and ice and
engine. A leg's difficulty, her real skill and her **confidence** are all in points on one scale.

She puts each moment down to a **cause**, which is skill, effort, weather or luck. That is her
**first thought**, and it stands unless you give her an **explanation** of your own. How far she
believes you depends on her **trust** in you, from 0 to 100, and on her **evidence**. Her evidence
is the outcome, the weather, any fluke that she saw, whether she practised that morning, and any run
of like results.

What a moment adds to her confidence, or takes from it, is its **lesson**. Skill makes the largest
lessons, up or down. Effort gets her practising, which really makes her better. Blaming the weather
teaches her to heed the storm cone, which is the warning of a storm. Luck teaches her next to
nothing. The cause that she gives most weight is her **story**, and she has one of success and one
of failure. What you keep saying becomes a **habit**, which shows in her first thoughts on later
flights.

If you tell her that a moment was her doing (skill or effort) and also that it wasn't (weather or
luck), that is a **contradiction**. She throws out your explanations of it, and trusts you 15 less.
An **apology** wins some of that back, however long afterward it comes.

Easy successes pile up without end, so even honest praise can leave her boastful. A **limit** tells
her "this much, and no more". She weighs it against the hardest leg that she has flown there
**unaided**, which means without kind weather or a good fluke that she saw.

## What's proved
The compiler proves the rules below for every season. The proofs begin once your line has been read
as a command, and stop short of the screen. They cover only calls that return. Indexes, arithmetic
and preconditions that the compiler can't prove safe are checked as the game runs.

### Flying
She takes the grandest route on offer that she dares, or else the day's easy duty run. She dares a
route just when her confidence reaches each leg, with 10 to spare in a storm if she heeds the storm
cone. She practises the leg that she's least sure of, among those that she thinks worth drilling.
Her real skill has no say in either choice.

Each leg goes by her real skill, its difficulty, the weather and luck, and more skill never makes it
go worse. Her skill changes only by practice and by legs that go well, and it never falls. She has
one true memory of each moment that she flew, apart from a fluke that she missed, and she has no
others. Her real skill leaves no mark on a memory except by the outcome.

A year of letters for the keeper of the Last Light leaves the harbour once at most, on her first
flight there.

### Talking to her
She listens from her first landing until her last letter. Only explanations, limits, apologies and
`fly` change her, and no talk changes her real skill, a past flight or a letter already written.

She hears the cause that you gave, about the moment that you named and no other. If you call a
failure's cause "good", or a success's "bad", she hears nothing. Repeating an explanation changes
nothing.

Whether an explanation is backed follows from her evidence alone. Other things being equal, she
believes it more when it is. If her evidence is against it, she believes it less than halfway, and
you can't talk her into it, though it can be her own first thought.

She notices every contradiction, and never imagines one. The first about a moment costs you trust,
if any is left. She goes back to her first thought and its lesson, even against her evidence, and
ignores more explanations of that moment. What she has made of other moments stays.

### Her beliefs
A lesson counts fully in its own situation and by half in the similar one. It leaves her confidence
in the others as it was, though a habit can colour any later flight. No talk makes a failure's
lesson raise her confidence, or a success's lower it.

Her confidence and her trust add up exactly from the moments that she remembers and what you said of
them. So do the totals behind heeding the storm cone and what she thinks worth drilling. Her stories
add up from the same things, along with her nervous leaning to thank luck and blame herself.

A habit is traced to just the explanations that could have fed it. They gave the same cause for the
same kind of result, she believed them at least a little and kept them overnight, and the habit
showed on a later flight, in the situation that you ask about or the similar one.

### Limits
She hears a limit on any situation that she has flown, and weighs it against her hardest unaided
success there. Until she flies that situation again, the same number changes nothing. A different
one costs 15 in trust, down to 0, and she throws out both and ignores any more. A limit stands until
it's thrown out, replaced by a later one, or outgrown by a later unaided success on a harder leg of
its situation. No older one returns.

As far as she believes a limit, what her lessons add beyond it comes off her confidence. In the
similar situation it counts at half the belief. Where two reach a situation, only the one that takes
more counts, and the situation's own wins a tie. A limit never lifts her confidence above the sum of
her lessons, or drags it below that limit's number. But it changes what surprises her later, so she
can end up more confident than she would without it.

Hearing a limit changes no lesson, explanation or story, nor her confidence in unlike situations. An
explanation leaves the limits as they were.

### Apologies
The first apology for a moment whose explanations she threw out raises her trust by 10, or by what
that contradiction really cost if that's less, up to 100. So it never gives back more than was lost.
Any other apology changes nothing. An apology changes no lesson, confidence, story or limit, nor how
far she believed anything that you said earlier. She still ignores explanations of that moment.

### Her letters
Each letter is given the voice of one of the six pilots. Here her **error** in a situation is her
confidence less her real skill. She is **far out** if her errors average 12 or more, counting each
as a distance so that none can cancel.

- The voice is always boastful if she's 25 over in one situation, or 12 over on average. Otherwise
  it's only boastful if she's 8 over on average, or is far out and over on the whole.
- It's only timid if she's 25 under in one situation, or is far out and not over on the whole.
- It's only steady, the voice of a pilot who knows herself, if she isn't far out and every error is
  less than 25 either way.

She's only judged to have learned a view of her own from you when its habit can be traced to an
earlier explanation that she believed at least a little.

## What's only tested
Reading what you type is only tested, and so is everything that's printed. Scripted birds play whole
seasons, and the tests read back `beliefs`, each `why`, `routes`, `log`, the flight reports, the
letters and the ending, and set them beside her mind and her real skill. Limits and apologies are
also set beside plain models of their rules. The rest of the prose, including the words of each
voice, is tested by samples or not at all.

The tests of what's printed check these things, among others:
- Each line of `beliefs` is traced by `why` and its first word, and the printed figures add up.
- The reports and the ending agree with what became of the keeper's letters.
- Her letters come when they should, and credit you with a view only when she's judged to have
  learned it from you. A boastful one believes her own story of success, and none says that she has
  given up the manual when she drilled before one of its flights.
- Refusals come in the right order, and an apology shows in her answer, `log`, `why trust` and a
  letter's postscript, but on no other `why` page.

These rules of the game are also only tested:
- A leg that goes well improves her skill, and her real skill leaves no mark on her mind over a
  whole flight, as opposed to one moment.
- She spots a run of like results, and comes by her first thought from her habits and her evidence.
  Your explanations become her own, and lead to practice or to care in storms.
- She believes you more as her trust rises, after an apology as at any other time.
- Her surprise at a moment is reckoned with her limits.
- Flattery makes her overconfident and wrecks flights, true limits temper it, silence keeps her in
  the harbour, and careful coaching does best.

Nor do the proofs fix the size of a lesson, exactly how far she believes you, or how much trust an
explanation or its contradiction wins or loses. Those are only tested, as are which situations are
similar, how weather and flukes are drawn, and what else picks her voice.

To check it all, run `stet prove --thorough` and then `stet test --thorough --scripts`.

## The code
The modules are in src/, and most have their tests beside them in a `.tests` file. NOTES.md has the
rules that must always hold, and the finer ones that this page leaves out.

| Modules | What they hold |
|-|-|
| `world`, `sky`, `flying` | These are what really happens: the routes, the weather and her real skill. |
| `memory`, with its parts `lessons`, `explanations` and `apologies` | This is one remembered moment, what it teaches her, and how she hears talk of it. |
| `evidence`, `trust`, `limits` | These are how she judges an explanation, how her trust moves, and the rules of limits. |
| `mind`, `plans`, `tracing` | These add her memories up into beliefs, decide what she does, and take a belief apart again. |
| `season`, `portrait` | The first joins what happens to what she makes of it, and the second judges which pilot she has become. |
| `main`, `game`, `command` | Only `main` reads or prints. `game` answers each line, once `command` has parsed it. |
| `debrief`, `dialogue`, `letters`, `ending`, `beliefs`, `why`, `routes`, `logbook` | Each of these words one kind of answer. |
| `scenes`, `voices`, `creeds`, `entries`, `page` | These have the phrases and the layout that the answers are made of. |

Tests type at the game through a `Sitting`, from `sittings.tests`. The scripted birds are in
`coaches.tests`, and `helpers.tests` gives her a past without playing. test/run.sh tries the built
program on very long input.
