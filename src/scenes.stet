// The words for what happened in a moment of a flight.
import ./flying { Event, Outcome }
import ./page { capitalized }
import ./sky { Luck, Weather }
import ./world { Leg, Situation }

// What a moment is called, as in "Fog in the Narrows".
pub fn title(leg: Leg) -> Text { "{capitalized(leg.situation.word)} {leg.place}" }

pub fn headline(leg: Leg, outcome: Outcome) -> Text { "{title(leg)}: {outcome.label}." }

// Each has two tellings, so that a route that she flies again doesn't read the same.
table action(situation: Situation, outcome: Outcome, is_retold: Bool) -> Str {
  :crosswind  | :clean   | false => "She drops a wing into the wind and sets down as if on rails."
  :crosswind  | :clean   | true  => "She comes in crabwise and kicks straight at the last instant."
  :crosswind  | :scraped | false => "She drifts, catches it, drifts again, and wrestles it down."
  :crosswind  | :scraped | true  => "It takes her two passes and all of her left leg, but she lands."
  :crosswind  | :botched | false => "She lands sideways and skids through a line of crab pots."
  :crosswind  | :botched | true  => "She corrects too late, and leaves paint on a mooring post."
  :crosswind  | :mishap  | false => "A wingtip digs in, and the Petrel cartwheels to a stop."
  :crosswind  | :mishap  | true  => "The wind gets under a wing and lays the Petrel on her back."

  :swell      | :clean   | false => "She counts the waves, picks the back of one, and barely wets a float."
  :swell      | :clean   | true  => "She lands along the swell as softly as you would."
  :swell      | :scraped | false => "She bounces twice, swears once, and stays down the third time."
  :swell      | :scraped | true  => "She hauls the nose over one crest and flops in behind it."
  :swell      | :botched | false => "She meets a wave face first, and bends a strut."
  :swell      | :botched | true  => "She stalls a yard too high. They hear the smack ashore."
  :swell      | :mishap  | false => "A float splits on a crest, and the Petrel kneels down in the sea."
  :swell      | :mishap  | true  => "The nose goes under. She comes up without her hat."

  :fog        | :clean   | false => "The world goes white. She trusts her dials, and comes out level."
  :fog        | :clean   | true  => "She holds height and heading through the murk, humming."
  :fog        | :scraped | false => "She gropes along the line of the surf until the land comes back."
  :fog        | :scraped | true  => "Her stomach says turn and her dials say don't. The dials just win."
  :fog        | :botched | false => "She loses the horizon, and comes out in a dive, facing home."
  :fog        | :botched | true  => "She circles blind for half an hour, until a foghorn takes pity."
  :fog        | :mishap  | false => "Rock appears where sky should be. She ditches to miss it."
  :fog        | :mishap  | true  => "She feels her way down for the sea, and finds it far too soon."

  :navigation | :clean   | false => "Her landfall rises dead ahead, on the minute that she pencilled."
  :navigation | :clean   | true  => "She reads her drift off the wave tops and flies a ruled line."
  :navigation | :scraped | false => "She does the sum three times, and finds land on the third."
  :navigation | :scraped | true  => "She wanders a mile wide, admits it, and works her way back."
  :navigation | :botched | false => "She finds the wrong island, and has to shout for directions."
  :navigation | :botched | true  => "She adds the drift when she should subtract, and loses an hour."
  :navigation | :mishap  | false => "The fuel runs out over empty water. A trawler finds her at dusk."
  :navigation | :mishap  | true  => "No land comes. She puts down on the sea and fires her one flare."

  :ice        | :clean   | false => "She sees the first bloom of frost, and slips down into warmer air."
  :ice        | :clean   | true  => "She threads between the freezing clouds and keeps her wings bare."
  :ice        | :scraped | false => "The wings grow heavy. She nurses them along until the ice lets go."
  :ice        | :scraped | true  => "She flies with one hand and chips the windscreen with the other."
  :ice        | :botched | false => "She climbs when she should sink, and falls five hundred feet."
  :ice        | :botched | true  => "She notices late, and staggers clear with the aerial torn away."
  :ice        | :mishap  | false => "The Petrel turns to glass and stops flying. The water is very cold."
  :ice        | :mishap  | true  => "The controls freeze solid, and she goes down in a long, flat slide."

  :engine     | :clean   | false => "The engine coughs. She has changed tanks before it coughs again."
  :engine     | :clean   | true  => "She hears a cylinder sulking, and coaxes it back with the mixture."
  :engine     | :scraped | false => "The engine quits. She pumps like fury, and it catches at mast height."
  :engine     | :scraped | true  => "She tries every lever that she has, and the last one works."
  :engine     | :botched | false => "The engine stammers and she floods it. She limps on, trailing soot."
  :engine     | :botched | true  => "It misfires, and she freezes for ten long seconds. A gasket pays."
  :engine     | :mishap  | false => "The engine stops for good, and she puts down hard among the rocks."
  :engine     | :mishap  | true  => "Oil sheets over the windscreen, and she ditches blind."
}

table weather_line(situation: Situation, weather: Weather) -> Str? {
  _           | :ordinary => none
  :crosswind  | :kind     => "The wind is as steady as a handrail."
  :crosswind  | :foul     => "The gusts are coming from three sides."
  :swell      | :kind     => "The sea is long, slow and oily."
  :swell      | :foul     => "A gale has heaped the sea into hills."
  :fog        | :kind     => "It's thin stuff today, with the sun behind it."
  :fog        | :foul     => "It's the thickest of the month, right down to the water."
  :navigation | :kind     => "The air is clear for thirty miles."
  :navigation | :foul     => "Squalls have rubbed out every landmark."
  :ice        | :kind     => "A mild wind is blowing from the north."
  :ice        | :foul     => "The rain is freezing as it falls."
  :engine     | :kind     => "The air is dry, and a tailwind is doing half the work."
  :engine     | :foul     => "Sleet is driving into the intake."
}

table fluke(situation: Situation, luck: Luck) -> Str? {
  _           | :even => none
  :crosswind  | :good => "a passing steamer blocked the wind for her"
  :crosswind  | :bad  => "a dinghy blundered across her path"
  :swell      | :good => "a raft of kelp smoothed the water just there"
  :swell      | :bad  => "one rogue wave came out of step with the rest"
  :fog        | :good => "a hole opened just where she needed one"
  :fog        | :bad  => "her turn needle stuck for a moment"
  :navigation | :good => "two of her errors cancelled out"
  :navigation | :bad  => "a tin in the mailbag was pulling the compass"
  :ice        | :good => "a jolt cracked a sheet of ice off the tail"
  :ice        | :bad  => "the heater wire had worked loose"
  :engine     | :good => "a speck in the fuel line shook itself free"
  :engine     | :bad  => "there was water in the depot's petrol"
}

// Only the bird is told this.
fn birds_view(event: Event) -> Str {
  margin = event.skill - event.leg.difficulty
  if margin >= 8 { return "she would have skill to spare here" }
  if margin >= 0 { return "she would be just equal to this" }
  if margin >= -8 { "this would be a little beyond her" } else { "this would be far beyond her" }
}

// What anyone could have seen.
pub fn account(event: Event, is_retold: Bool) -> Text {
  situation = event.leg.situation
  var sentences = List<Text>()
  if weather_line(situation, event.conditions.weather) is some(line) { sentences.push(line) }
  sentences.push(action(situation, event.outcome, is_retold))
  if not event.conditions.is_fluke_hidden
      and fluke(situation, event.conditions.luck) is some(it_was) {
    sentences.push("She noticed that {it_was}.")
  }

  sentences.join(" ")
}

// What the bird saw, and she didn't.
pub fn aside(event: Event) -> Text {
  view = "You can see that on an ordinary day {birds_view(event)}."
  if not event.conditions.is_fluke_hidden { return view }
  missed = fluke(event.leg.situation, event.conditions.luck) else return view
  "{view} Only you know that {missed}."
}

test "a fluke that she missed is told only to the bird" {
  is_fluke_hidden = each(false, true)
  event = Event {
    leg: world.Leg { situation: :navigation, difficulty: 30, place: "" },
    conditions: sky.Conditions { weather: :foul, luck: :bad, is_fluke_hidden },
    skill: 40,
    outcome: :botched,
  }

  expect account(event, false).starts_with("Squalls")
  expect account(event, false).contains("compass") == not is_fluke_hidden
  expect aside(event).contains("compass") == is_fluke_hidden
  expect aside(event).contains("skill to spare")
}

test "a moment is told with its own weather, situation and outcome" (
  event: Event,
  is_retold: Bool,
) {
  (situation, told) = (event.leg.situation, account(event, is_retold))
  opening = weather_line(situation, event.conditions.weather).map(line => "{line} ") else ""
  expect told.starts_with(opening + action(situation, event.outcome, is_retold))
}
