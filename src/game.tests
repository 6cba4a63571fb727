// These test what the game takes from a line, and what it refuses. The tests of what she makes of
// it, and of each page, are with those modules.
import ./sittings { Sitting, slip }
import ./world { Leg }

const unreadable = "Nell doesn't follow. Type 'help' for what you can say."

test "there's an answer before the first flight" {
  expect Sitting(7).ask("why fog").prose().contains("never met anything like it")
  expect Sitting(7).ask("log").prose().contains("blank")
  expect Sitting(7).ask("routes").prose().contains("fears The Last Light")
  expect Sitting(7).ask(each("why", "why me", "why not fog")).prose().contains("name one of these")
}

test "before the first flight there are no letters, and nothing to add up" {
  (question, ending): (Str, Str) = each(
    ("letters", "She hasn't written home yet."),
    ("why luck", "weather 0. Her nerves add 100 to skill, and she goes by the largest."),
    ("why storms", "That comes to 0, and it takes 100 for her to heed the storm cone."),
    ("why drilling", "when its effort comes to 50, and is more than half its luck."),
    ("why trust", "Her trust began at 80, and is now 80. It can't go above 100 or below 0."),
  )

  expect Sitting(1).ask(question).prose().ends_with(ending)
}

test "a command's other names do just what it does" {
  (other, name) =
    each(("f", "fly"), ("next", "fly"), ("logbook", "log"), ("?", "help"), ("q", "quit"))
  var sitting = Sitting(1, "fly"), twin = Sitting(1, "fly")
  expect sitting.say(other) == twin.say(name)
  expect sitting == twin
}

test "she can be left at any time" {
  var sitting = Sitting(1, "fly;".repeat(each(0, 1, 19)))
  expect not sitting.game.has_quit
  expect sitting.say(each("quit", "exit")).prose() == "You lean on the wind, and it takes you."
  expect sitting.game.has_quit
}

test "the last flight can be explained, and then the season ends" {
  var sitting = Sitting(7, "fly;".repeat(16))
  expect sitting.say("fly").prose().contains("That was her last flight.")
  expect sitting.say("1 skill").prose().contains("Nell: ")
  last = sitting.say("fly").prose()
  expect last.contains("A letter home, after flight 12") and last.contains("== Winter ==")
  expect last.contains(
    "The mail got through on 12 of 12 flights. She never tried for the Last Light"
  )

  ended = sitting.game.season
  expect sitting.say(each("fly", "2 skill")).prose().contains("The season is over")
  expect sitting.game.season == ended
  expect sitting.say("letters").prose().count("A letter home") == 6
  headings = sitting.say("letters").lines.filter(line => line.starts_with("=="))
  expect headings
    == [2, 4, 6, 8, 10, 12].map(flight => "== A letter home, after flight {flight} ==")
}

test "after the season the Petrel stays in her shed, and Nell hears no more" {
  sitting = Sitting(0, "fly;".repeat(18))
  expect sitting.ask("fly").prose() == "The season is over, and the Petrel is in her shed."
  expect sitting.ask(each("1 skill", "limit fog 20")).prose()
    == "The season is over, and she has gone home with what you told her."
}

test "'help' has a line for limits" {
  expect Sitting(7)
    .ask("help")
    .prose()
    .contains(
      "flight 3 limit fog 20 tell her the hardest leg that she's good for in a situation sorry"
    )
}

test "'help' has a line for apologies" {
  var sitting = Sitting(1)
  expect sitting.say("help").lines[6..8] == [
    "  sorry 1.2     apologise for explanations of a moment that she threw out",
    "  beliefs       what she believes about herself",
  ]
}

test "a moment that didn't happen can't be explained" {
  expect Sitting(7).ask("1 skill").prose().contains("hasn't flown yet")
  expect Sitting(7, "fly")
    .ask(each("4 luck", "0 luck", "2.1 luck", "ice luck"))
    .prose()
    .contains("no such moment")
}

test "'good effort' for a botched leg isn't taken as a scolding" {
  var sitting = Sitting(7, "fly")
  expect sitting.say("fly").prose().contains("3. Swell off the shearing shed: botched.")
  before = sitting.game.season
  expect sitting.say("3 good effort").prose()
    == "Moment 2.3 went badly, so you can't put it down to good effort. "
      + `If you mean "That was want of effort. You weren't prepared.", type '2.3 effort'.`
  expect sitting.game.season == before
}

test "a success can be put down to good luck, but not to bad luck or to both" {
  sitting = Sitting(1, "f")
  expect sitting.ask("1 bad luck").prose()
    == "Moment 1.1 went well, so you can't put it down to bad luck. "
      + `If you mean "That was luck. It fell your way.", type '1.1 luck'.`
  expect sitting.ask(each("2 was good, just bad luck", "2 wasn't luck")).prose() == unreadable
  expect sitting.ask("Good luck: 1.").prose().ends_with("[Confidence: ice +0.3, engine +0.6.]")
}

test "a limit is refused for its form, then for the time, then for its situation" {
  form = "After 'limit', give a situation and a whole number from 0 to 100."
  (flies, line, refusal): (Size, Str, Str) = each(
    (0, "limit fog", form),
    (0, "limit fog 20", "She hasn't flown yet. Type 'fly'."),
    (1, "limit ice 101", form),
    (1, "limit ice 20", "She hasn't met ice yet."),
    (1, "limit swell 20", "She hasn't met swell landings yet."),
    (18, "limit", form),
    (18, "limit fog 20", "The season is over, and she has gone home with what you told her."),
  )

  var sitting = Sitting(1, "fly;".repeat(flies))
  before = sitting
  expect sitting.say(line).prose() == refusal
  expect sitting == before
}

test "an apology is refused for its form, then the time, then its moment, then for want of a slip" {
  form = "After 'sorry', name one moment, as in 'sorry 1.2'."
  unknown = "Nell remembers no such moment. 'log' lists them all."
  over = "The season is over, and she has gone home with what you told her."
  blameless = "She has thrown out no explanation of 1.2, so there's nothing to forgive."
  ended = "fly; {slip}" + "; fly".repeat(17)
  (script, line, refusal): (Str, Str, Str) = each(
    ("", "sorry", form),
    ("", "sorry 1", "She hasn't flown yet. Type 'fly'."),
    ("fly", "sorry luck", form),
    ("fly", "sorry 1 2", form),
    ("fly; 2 skill; 2 luck", "sorry the fog", form),
    ("fly", "sorry 2 skill", form),
    ("fly", "sorry 4", unknown),
    ("fly", "sorry 2.1", unknown),
    ("fly", "sorry ice", unknown),
    ("fly; 3 skill; 3 luck; fly", "sorry crosswinds", unknown),
    ("fly; {slip}", "sorry 2", blameless),
    ("fly; 2 skill; 2 effort", "sorry fog", blameless),
    ("fly; limit fog 10; limit fog 12", "sorry 2", blameless),
    (ended, "sorry", form),
    (ended, "sorry 1.1", over),
    (ended, "sorry 1.3", over),
    (ended, "sorry 13.1", over),
  )

  var sitting = Sitting(1, script)
  before = sitting
  expect sitting.say(line).prose() == refusal
  expect sitting == before
}

test "a dropped digit explains no moment, and apologises for none" {
  expect Sitting(1).ask(".2 luck").prose() == unreadable

  var sitting = Sitting(1, "fly; fly")
  untold = sitting
  expect sitting.say(each(".2 luck", "luck .2", ".1.2 luck", "'.2' luck")).prose() == unreadable
  expect sitting == untold
  expect sitting.say("1. skill").prose().starts_with(`You: "Navigation across the Inner Firth?`)
  expect sitting.say("1.2 luck.")
    .prose()
    .starts_with(`You: "Fog at the harbour mouth? That was luck.`)

  _ = sitting.say("2 skill; 2 luck")
  slighted = sitting
  expect sitting.say("sorry .2").prose() == "After 'sorry', name one moment, as in 'sorry 1.2'."
  expect sitting == slighted
  expect sitting.say("sorry 2.").prose().ends_with(`in a muddle." [She trusts you a little more.]`)
}

test "she follows 'engine trouble' and 'crosswinds', but not 'trouble' alone" {
  var sitting = Sitting(7, "fly")
  expect sitting.say("the engine trouble was skill")
    .prose()
    .ends_with("[Confidence: ice +9.4, engine +18.7. She trusts you a little more.]")
  expect sitting.say("crosswinds effort")
    .prose()
    .ends_with("[Confidence: crosswind +11.7, swell +5.8.]")
  expect sitting.say("the trouble was skill").prose().starts_with("Nell doesn't follow.")
  expect sitting.say("why crosswinds")
    .prose()
    .contains("= 12.7 in all. Lessons from swell landings")
  expect sitting.say("why engine trouble").prose().contains("= 19.6 in all. Lessons from ice")
  expect sitting.say("why swell landings").prose().contains("= 6.3 in all. Lessons from crosswinds")
}

test "'why storm' is 'why storms', and the list of topics has each just once" {
  sitting = Sitting(7, "fly")
  expect sitting.ask(each("why storm", "Why storm?")) == sitting.ask("why storms")
  expect Sitting(7).ask("why").prose()
    == "After 'why', name one of these: crosswind, swell, fog, navigation, ice, engine, skill, effort, weather, luck, storms, drilling, trust."
}

// What the game calls a situation when it prints it: in the heading of its trace, and in a sentence
// about one of its legs.
fn printed_names(situation: Situation) -> List<Text> {
  heading = Sitting(7).ask("why {situation.word}").prose().trim_prefix("== ").cut(':').0
  [heading, Leg { situation, difficulty: 0, place: "" }.phrase().trim_prefix("the ").trim()]
}

test "whatever the game calls a situation, the player can call it too" {
  (situation, cause) = (each(Situation.all), each(Cause.all))

  // Her first two flights meet every situation.
  var sitting = Sitting(7)
  while sitting.game.find(:situation(situation)) is none { _ = sitting.say("fly") }
  form = each("NAME CAUSE", "CAUSE: NAME.", "The NAME was down to CAUSE!", "why NAME", "Why  NAME?")
  line = form.replace("CAUSE", cause.name)
  var plain = copy sitting
  expected = plain.say(line.replace("NAME", situation.word)).prose()
  expect expected.starts_with("You: ") or expected.starts_with("== ")
  for name in printed_names(situation) {
    var named = copy sitting
    expect named.say(line.replace("NAME", name)).prose() == expected
    expect named.game.season == plain.game.season
  }
}

type Move =
  | fly
  | explain(u8, Cause)
  | limit(Situation, Level)
  | sorry(u8)
  | revisit(u8, u8, Cause)
  | ask(Question)
  | noise(Text)

type Question = beliefs | routes | log | letters | help | fog | luck | storms | drilling | trust

fn Move.line(self) -> Text {
  match self {
    :fly => "fly"
    :explain(number, cause) => "{number % 4} {cause.name}"
    :limit(situation, level) => "limit {situation.noun} {level}"
    :sorry(number) => "sorry {number % 4}"
    :revisit(flight, number, cause) => "{flight % 13}.{number % 4} {cause.name}"
    :ask(topic) => if topic is :fog | :luck | :storms | :drilling | :trust {
      "why {topic.name}"
    } else {
      topic.name
    }
    :noise(text) => text
  }
}

test "whatever is typed through a season, every answer is whole lines that fit" (
  seed: u32,
  evenings: [[Move; 4]; 19],
) {
  var game = Game.new(seed)
  for moves in evenings {
    for line in moves.map(move => move.line()) + ["fly"] {
      for row in game.respond(line).lines { expect row.size <= 78 and not row.has('\n') }
    }
  }

  expect game.sent.size == 6
}

type Wording = by_id | cause_first | by_number | by_situation
data Saying { pick: u8, cause: Cause, wording: Wording }

test "she hears the cause that was typed, about the moment that was meant" (
  seed: u32,
  evenings: [[Saying; 3]; 12],
) {
  var sitting = Sitting(seed), twin = Season.new(seed)
  for sayings in evenings {
    if letters.is_due(twin, sitting.game.sent) { _ = sitting.say("fly") }
    _ = sitting.say("fly")
    flight = twin.fly()
    for Saying { pick, cause, wording } in sayings {
      reach = if wording is :by_id | :cause_first {
        twin.mind.memories.size
      } else {
        flight.events.size
      }

      at = twin.mind.memories.size - 1 - Int(pick) % reach
      (id, leg) = (twin.mind.memories[at].id, twin.mind.memories[at].leg)
      line = match wording {
        :by_id => "{id.flight}.{id.number} {cause.name}"
        :cause_first => "{cause.name.upper_ascii()}: {id.flight}.{id.number}"
        :by_number => "{id.number} {cause.name}"
        :by_situation => "The {leg.situation.word} was down to {cause.name}."
      }

      reply = sitting.say(line).prose()
      _ = twin.explain(at, cause)
      expect sitting.game.season == twin
      (birds_part, some(_)) = reply.cut_text("Nell: ") else panic("she didn't answer")
      expect birds_part.contains("{leg.place}?")
      expect Cause.all.filter(each_cause => birds_part.contains(each_cause.name)) == [cause]
    }
  }
}

type Padding = the | was | were | down | due | to | your | just | good | bad

test "however it's padded, she hears what was meant or nothing" (
  seed: u32,
  pick: u8,
  cause: Cause,
  padding: [Padding; 3],
  is_cause_first: Bool,
) {
  var sitting = Sitting(seed, "fly;".repeat(5))
  var twin = copy sitting.game.season
  at = Int(pick) % twin.mind.memories.size
  (id, went_well) = (twin.mind.memories[at].id, twin.mind.memories[at].went_well())
  (a, b, c) = (padding[0].name, padding[1].name, padding[2].name)
  line = if is_cause_first {
    "{a} {cause.name} {b} {id} {c}"
  } else {
    "{a} {id} {b} {c} {cause.name}"
  }

  reply = sitting.say(line).prose()

  // The bird can only speak well of a success, and ill of a failure.
  can_be_said = not padding.has(if went_well { :bad } else { :good })
  if can_be_said { _ = twin.explain(at, cause) }
  expect sitting.game.season == twin
  expect reply.contains("Nell: ") == can_be_said
}
