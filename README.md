# The Albatross Debriefs

You are an albatross, and you follow Nell Tarrant, a nervous new mail pilot, through a season of
twelve flights. After each landing you put moments of the flight down to **skill**, **effort**,
**weather** or **luck**. She weighs what you say against what she saw, carries it over to similar
situations, and picks her next route by what she has come to believe. The sea goes by what she can
really do. Her letters home show who she is turning into.

## Playing

    stet build -o tmp/albatross
    tmp/albatross --seed 7

Leave out `--seed` for a new pilot and new weather. A season is one sitting, and isn't saved.

| Type | To |
|-|-|
| `fly` | end the evening, and see her next flight or letter |
| `2 skill`, `the fog was luck` | explain a moment of the latest flight |
| `1.2 luck` | go back to moment 2 of flight 1 |
| `beliefs` | see what she believes about herself |
| `why fog`, `why luck`, `why storms`, `why drilling`, `why trust` | trace a belief to its flights and remarks |
| `routes`, `log`, `letters` | see the routes she dares, every moment so far, or her letters |
| `help`, `quit` | |

In season 7, `fly` and then `2 skill` gets this:

    You:  "Fog at the harbour mouth? That was skill. You're good at this."
    Nell: "The weather was doing its best to stop me. So it was me. And if I can
          manage fog, why not navigation?"
          [Confidence: fog +19.8, navigation +9.9. She trusts you a little more.]

Skill moves her confidence most, up or down. Effort gets her practising, which makes her better.
Blaming the weather teaches her to heed the forecast. Luck teaches her next to nothing. Where you
keep quiet she explains things herself, and in time she does it your way. There are six pilots that
she can become.

## What's proved
- She takes the grandest route on offer that she dares, or else the duty run. She never dares a leg
  that's beyond her confidence, and unless a storm is forecast nothing else stops her.
- Each leg goes by her real skill, its difficulty, the weather and luck, and more skill never makes
  it go worse. A remark changes neither her skill nor a past flight.
- Other things being equal, she believes an explanation more when her evidence backs it, and less
  than halfway when it's against. What counts as evidence is mostly only tested.
- A lesson counts fully in its own situation and by half in the similar one, and a remark leaves her
  confidence in the others alone. No talk turns a failure into a lesson that raises her confidence,
  or a success into one that lowers it.
- Her confidence in each situation, and her trust in you, add up exactly from remembered moments and
  remarks. That her memories match the flights, and how `why` prints them, are only tested.
- She notices every incompatible explanation of a moment, and no compatible one is taken for it. The
  moment's lesson then goes back to her own, and the first clash costs you trust, if any is left.
  Repeating a remark changes nothing.
- A letter takes the boastful voice only when she really overrates herself, and always when she does
  so by an average of 12 points or more. Working out that average is only tested.

## What's only tested
- That her real skill reaches her beliefs only through how flights turn out.
- That your explanations become her own, and lead to practice or to care in storms.
- The balance, by seasons played by scripted birds: flattery makes her overconfident and wrecks
  flights, silence keeps her in the harbour, and careful coaching does best.
- Reading your commands, and all of the prose. Indexes and arithmetic that the compiler can't prove
  safe are checked at run time.

## The code
`world`, `sky` and `flying` are what really happens. `evidence`, `memory`, `mind`, `plans` and
`tracing` are what she makes of it, and `season` joins the two. `game` answers each line, with words
from the remaining modules, and only `main` reads or prints.
