// The islands: the situations that a pilot meets there, and the mail routes that lead into them.

pub table Situation | word: Str    | noun: Str        | cousin: Situation {
  crosswind         | "crosswind"  | "crosswinds"     | :swell
  swell             | "swell"      | "swell landings" | :crosswind
  fog               | "fog"        | "fog"            | :navigation
  navigation        | "navigation" | "navigation"     | :fog
  ice               | "ice"        | "ice"            | :engine
  engine            | "engine"     | "engine trouble" | :ice
}

// How much of a lesson carries from one situation to another, in halves.
pub type Likeness = Int where 0 <= it <= 2

pub fn likeness(a: Situation, b: Situation) -> Likeness {
  if a == b { 2 } else if a.cousin == b { 1 } else { 0 }
}

claim every a: Situation, b: Situation { likeness(a, b) == likeness(b, a) }

// Difficulty, real skill and confidence are all measured on this scale, though confidence may run
// off either end of it.
pub type Level = Int where 0 <= it <= 100

pub data Leg { situation: Situation, difficulty: Level, place: Text }

// Names the leg in a sentence, as in "the fog in the Narrows".
pub fn Leg.phrase(self) -> Text {
  "the {@situation.word}{if @situation == :engine { " trouble" } else { "" }} {@place}"
}

// A route's rank says how much she'd like to be the pilot who flies it.
pub table Route | rank: Int | title: Str          | cargo: Str {
  harbour_round | 0         | "the Harbour Round" | "gas bills and a seed catalogue"
  sheep_island  | 0         | "Sheep Island"      | "one newspaper and a tin of hoof ointment"
  chapel_sound  | 1         | "Chapel Sound"      | "hymn books and the schoolteacher's love letters"
  cannery       | 1         | "the Cannery"       | "forty pay packets"
  three_widows  | 2         | "the Three Widows"  | "pensions, wool and a mended clock"
  whalers_deep  | 2         | "Whalers' Deep"     | "tobacco and news of two babies"
  cape_sorrow   | 3         | "Cape Sorrow"       | "the doctor's serum, packed in straw"
  glacier_bay   | 3         | "Glacier Bay"       | "valves for the survey party's wireless"
  last_light    | 4         | "the Last Light"    | "lamp oil and the week's post"
}

fn leg(situation: Situation, difficulty: Level, place: Str) -> Leg {
  Leg { situation, difficulty, place }
}

pub fn Route.legs(self) -> [Leg; 3] {
  match self {
    :harbour_round => [
      leg(:engine, 8, "over the gasworks"),
      leg(:fog, 9, "at the harbour mouth"),
      leg(:crosswind, 10, "at the town slip"),
    ]
    :sheep_island => [
      leg(:navigation, 9, "across the Inner Firth"),
      leg(:ice, 8, "over Ram Hill"),
      leg(:swell, 10, "off the shearing shed"),
    ]
    :chapel_sound => [
      leg(:ice, 11, "above the Saddle"),
      leg(:fog, 13, "in the Narrows"),
      leg(:swell, 12, "below the chapel"),
    ]
    :cannery => [
      leg(:engine, 12, "over the kelp beds"),
      leg(:navigation, 11, "past Gull Rock"),
      leg(:crosswind, 13, "at the cannery wharf"),
    ]
    :three_widows => [
      leg(:fog, 21, "among the stacks"),
      leg(:ice, 20, "over the Eldest Widow"),
      leg(:crosswind, 23, "in Mourning Gap"),
    ]
    :whalers_deep => [
      leg(:navigation, 23, "across the Deep"),
      leg(:engine, 20, "beyond the last skerry"),
      leg(:swell, 21, "beside the whaling station"),
    ]
    :cape_sorrow => [
      leg(:engine, 30, "along the Iron Coast"),
      leg(:fog, 33, "under the Cape"),
      leg(:swell, 31, "in Sorrow Roads"),
    ]
    :glacier_bay => [
      leg(:navigation, 30, "through the pack ice"),
      leg(:ice, 33, "over the icefall"),
      leg(:crosswind, 31, "at the glacier's foot"),
    ]
    :last_light => [
      leg(:navigation, 43, "on the long southern crossing"),
      leg(:ice, 39, "at the edge of the chart"),
      leg(:swell, 41, "under the lighthouse"),
    ]
  }
}

test "a route of higher rank is harder on every leg" {
  (easy, hard) = (each(Route.all), each(Route.all))
  if easy.rank < hard.rank {
    expect easy.legs().all(a => hard.legs().all(b => a.difficulty < b.difficulty))
  }
}

test "no route has two legs alike, so a situation's name picks out one moment of a flight" {
  legs = each(Route.all).legs()
  expect legs.all(a => legs.count(b => likeness(a.situation, b.situation) > 0) == 1)
}
