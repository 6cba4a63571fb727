import ./world { Leg }

// Types the lines, and returns the answer to the last of them with its wrapping undone.
fn Game.say(edit self, lines: [Str]) -> Text {
  var answer = ""
  for line in lines { answer = @respond(line).lines.join(" ") }
  answer.words().list().join(" ")
}

// Season 7 opens with three legs that she scrapes through in foul weather.
fn answer(lines: [Str]) -> Text {
  var game = Game.new(7)
  game.say(lines)
}

test "she accepts what her evidence backs, and carries it over" {
  expect answer(["fly", each("2 skill", "the fog was skill", "1.2 skill")])
    == [
      `You: "Fog at the harbour mouth? That was skill. You're good at this."`,
      `Nell: "The weather was doing its best to stop me. So it was me.`,
      `And if I can manage fog, why not navigation?"`,
      `[Confidence: fog +19.8, navigation +9.9. She trusts you a little more.]`,
    ].join(" ")
}

test "she objects to what her evidence is against" {
  reply = answer(["fly", "2 weather"])
  expect reply.contains("You can hardly thank the weather.")
  expect reply.contains("She trusts you less.")
}

test "she quotes the earlier remark when it's contradicted" {
  expect answer(["fly", "2 skill", "2 luck"])
    .contains("Only just now you told me, 'That was skill.")
  late = answer(["fly", "2 skill", "fly", "fly", "fly", "1.2 luck"])
  expect late.contains("After flight 1 you told me, 'That was skill.")
  expect late.contains("fog -19.8, navigation -9.9. She trusts you less.")
  expect answer(["fly", "2 skill", "2 luck", "2 skill"]).contains("I've stopped listening")
  expect answer(["fly", "2 skill", "2 effort"]).contains("As well as skill? It could be both.")
}

test "she doesn't say that it could be both, when she won't have one of them" {
  (first, second) = each(("2 luck", "2 weather"), ("2 weather", "2 luck"))
  expect answer(["fly", "2 weather"]).contains("You can hardly thank the weather.")
  expect not answer(["fly", first, second]).contains("It could be both.")
}

test "she doesn't let 'nothing else' stand beside something else" {
  talk = answer(["fly", "fly", "3 luck"]) + answer(["fly", "fly", "3 luck", "3 weather"])
  expect not (talk.contains("nothing else") and talk.contains("It could be both."))
}

test "a moment that didn't happen can't be explained" {
  expect answer(["1 skill"]).contains("hasn't flown yet")
  expect answer(["fly", each("4 luck", "0 luck", "2.1 luck", "ice luck")])
    .contains("no such moment")
}

test "'good effort' for a botched leg isn't taken as a scolding" {
  var game = Game.new(7)
  expect game.say(["fly", "fly"]).contains("3. Swell off the shearing shed: botched.")
  before = game.season
  expect game.say(["3 good effort"])
    == "Moment 2.3 went badly, so you can't put it down to good effort. "
      + `If you mean "That was want of effort. You weren't prepared.", type '2.3 effort'.`
  expect game.season == before
}

test "a belief is traced to its flights and remarks" {
  traced = answer(["fly", "2 skill", "fly", "why navigation"])
  expect traced.contains(
    "1.2 Fog at the harbour mouth: scraped through. +0.4 she put it down to luck"
  )
  expect traced.contains("+9.9 after flight 1 you said skill, and she believed it 72%")
  expect traced.contains("2.1 Navigation across the Inner Firth")
  expect not traced.contains("Engine")
}

test "her story and her trust are traced too" {
  expect answer(["fly", "1 skill", "2 skill", "3 skill", "beliefs"]).contains("because I'm good.")
  expect answer(["fly", "2 skill", "why skill"]).contains("so it's 72% skill to her")
  trust = answer(["fly", "2 skill", "fly", "1.2 luck", "why trust"])
  expect trust.contains("began at 80, and is now 67")
  expect trust.contains("+2 Of 1.2, after flight 1, you said skill")
  expect trust.contains("-15 Of 1.2, after flight 2, you said luck, having said skill.")
}

test "there's an answer before the first flight" {
  expect answer(["why fog"]).contains("never met anything like it")
  expect answer(["log"]).contains("blank")
  expect answer(["routes"]).contains("fears The Last Light")
  expect answer([each("why", "why me", "why not fog")]).contains("name one of these")
}

test "the last flight can be explained, and then the season ends" {
  var game = Game.new(7)
  expect game.say(List.filled(17, "fly"[..])).contains("That was her last flight.")
  expect game.say(["1 skill"]).contains("Nell: ")
  last = game.say(["fly"])
  expect last.contains("A letter home, after flight 12") and last.contains("== Winter ==")
  expect last.contains(
    "The mail got through on 12 of 12 flights. She never tried for the Last Light"
  )

  ended = game.season
  expect game.say([each("fly", "2 skill")]).contains("The season is over")
  expect game.season == ended
  expect game.say(["letters"]).count("A letter home") == 6
  headings = game.respond("letters").lines.filter(line => line.starts_with("=="))
  expect headings
    == [2, 4, 6, 8, 10, 12].map(flight => "== A letter home, after flight {flight} ==")
}

type Move =
  | fly
  | explain(u8, Cause)
  | limit(Situation, Level)
  | sorry(u8)
  | revisit(u8, u8, Cause)
  | ask(Question)
  | noise(Text)

type Question = beliefs | routes | log | letters | help | fog | luck | storms | drilling | trust

fn Move.line(self) -> Text {
  match self {
    :fly => "fly"
    :explain(number, cause) => "{number % 4} {cause.name}"
    :limit(situation, level) => "limit {situation.noun} {level}"
    :sorry(number) => "sorry {number % 4}"
    :revisit(flight, number, cause) => "{flight % 13}.{number % 4} {cause.name}"
    :ask(topic) => if topic is :fog | :luck | :storms | :drilling | :trust {
      "why {topic.name}"
    } else {
      topic.name
    }
    :noise(text) => text
  }
}

test "whatever is typed through a season, every answer is whole lines that fit" (
  seed: u32,
  evenings: [[Move; 4]; 19],
) {
  var game = Game.new(seed)
  for moves in evenings {
    for line in moves.map(move => move.line()) + ["fly"] {
      for row in game.respond(line).lines { expect row.size <= 78 and not row.has('\n') }
    }
  }

  expect game.sent.size == 6
}

type Wording = by_id | cause_first | by_number | by_situation
data Saying { pick: u8, cause: Cause, wording: Wording }

test "she hears the cause that was typed, about the moment that was meant" (
  seed: u32,
  evenings: [[Saying; 3]; 12],
) {
  var game = Game.new(seed), twin = Season.new(seed)
  for sayings in evenings {
    if letters.is_due(twin, game.sent) { _ = game.say(["fly"]) }
    _ = game.say(["fly"])
    flight = twin.fly()
    for Saying { pick, cause, wording } in sayings {
      reach = if wording is :by_id | :cause_first {
        twin.mind.memories.size
      } else {
        flight.events.size
      }

      at = twin.mind.memories.size - 1 - Int(pick) % reach
      (id, leg) = (twin.mind.memories[at].id, twin.mind.memories[at].leg)
      reply = game.say([
        match wording {
          :by_id => "{id.flight}.{id.number} {cause.name}"
          :cause_first => "{cause.name.upper_ascii()}: {id.flight}.{id.number}"
          :by_number => "{id.number} {cause.name}"
          :by_situation => "The {leg.situation.word} was down to {cause.name}."
        },
      ])

      _ = twin.explain(at, cause)
      expect game.season == twin
      (birds_part, some(_)) = reply.cut_text("Nell: ") else panic("she didn't answer")
      expect birds_part.contains("{leg.place}?")
      expect Cause.all.filter(each_cause => birds_part.contains(each_cause.name)) == [cause]
    }
  }
}

type Padding = the | was | were | down | due | to | your | just | good | bad

test "however it's padded, she hears what was meant or nothing" (
  seed: u32,
  pick: u8,
  cause: Cause,
  padding: [Padding; 3],
  is_cause_first: Bool,
) {
  var game = Game.new(seed)
  _ = game.say(List.filled(5, "fly"[..]))
  var twin = copy game.season
  at = Int(pick) % twin.mind.memories.size
  (id, went_well) = (twin.mind.memories[at].id, twin.mind.memories[at].went_well())
  (a, b, c) = (padding[0].name, padding[1].name, padding[2].name)
  reply = game.say([
    if is_cause_first { "{a} {cause.name} {b} {id} {c}" } else { "{a} {id} {b} {c} {cause.name}" },
  ])

  // The bird can only speak well of a success, and ill of a failure.
  can_be_said = not padding.has(if went_well { :bad } else { :good })
  if can_be_said { _ = twin.explain(at, cause) }
  expect game.season == twin
  expect reply.contains("Nell: ") == can_be_said
}

// Types the lines, which are separated by semicolons, and returns every answer with its wrapping
// undone.
fn transcript(seed: Int, script: Str) -> Text {
  var game = Game.new(seed), answers = List<Text>()
  for line in script.split(';') { answers.push(game.say([line])) }
  answers.join(" ")
}

const praise = "1 skill; 2 skill; 3 skill"

test "the keeper's letters don't come back from the sea" {
  told = transcript(
    226,
    "fly; 1 skill; 3 skill; fly; {praise}; fly; fly; {praise}; fly; {praise}" + "; fly".repeat(13),
  )

  (until_seventh, some(later)) = told.cut_text("== Flight 7 of 12") else panic("no seventh flight")
  expect until_seventh.contains("the Last Light: a year of letters for the lighthouse keeper.")
  expect not later.contains("in both arms") and not later.contains("a year of letters")
  expect later.contains("She signs for the Last Light: lamp oil and the week's post.")
  expect later.contains(
    "The keeper comes down the steps for his post. Nell flies home under the stars."
  )
  expect later.contains(
    "The mail got through on 10 of 12 flights. The keeper's year of letters is at the bottom of the sea, but she reached the Last Light on flight 8."
  )
}

test "the keeper's letters aren't delivered twice" {
  told = transcript(
    12,
    "fly; {praise}; fly; {praise}; fly; fly; 1 skill; 2 skill; fly; {praise}; fly; fly; {praise}"
      + "; fly".repeat(6),
  )

  (_, some(later)) = told.cut_text("in both arms") else panic("he never got his letters")
  expect not later.contains("year of letters")
  expect later.contains("She signs for the Last Light: lamp oil and the week's post.")
  expect later.contains(
    "The keeper comes down the steps for his post. Nell flies home under the stars."
  )
}

test "a trace names the praise in fog that taught her a habit in ice" {
  expect transcript(7, "fly; 2 skill; fly; 1 skill; fly; fly; why ice").ends_with(
    "= 7.4 in all. Lessons from engine trouble count by half. "
      + "Her habit of putting successes down to skill was fed by what you said of 1.2, 2.1."
  )
}

test "a trace marks what she threw out later, and leaves out what came too late" {
  script = "fly; 2 skill; 3 skill; 3 luck; fly; 1 skill; fly; fly; 2 skill; 1.2 luck; why ice"
  expect transcript(7, script).ends_with(
    "= 7.4 in all. Lessons from engine trouble count by half. "
      + "Her habit of putting successes down to skill was fed by what you said of 1.2 (since thrown out), 2.1."
  )
}

test "a trace names a habit of failures, and none that has nothing to name" {
  script = "fly; 2 skill; 3 skill; 3 luck; fly; 1 skill; 3 weather; fly; fly; fly; why swell"
  expect transcript(7, script).ends_with(
    "= -1.8 in all. Lessons from crosswinds count by half. "
      + "Her habit of putting failures down to weather was fed by what you said of 2.3."
  )
}

test "a trace leaves out a remark that she didn't believe at all" {
  told = transcript(3, "fly; 3 weather; 3 luck; 1 luck; fly; why swell")
  expect told.contains("you said luck, and she believed it 0%")
  expect told.ends_with(
    "Her habit of putting successes down to luck was fed by what you said of 1.1."
  )
}

test "a trace leaves out a second remark that she threw out at once, along with an older one" {
  script = "fly; 1 effort; 2 skill; fly; 1 skill; 1.1 skill; 1.1 luck; fly; fly; why ice"
  expect transcript(7, script)
    .ends_with("Her habit of putting successes down to skill was fed by what you said of 1.2, 2.1.")
}

test "she follows 'engine trouble' and 'crosswinds', but not 'trouble' alone" {
  var game = Game.new(7)
  _ = game.say(["fly"])
  expect game.say(["the engine trouble was skill"])
    .ends_with("[Confidence: ice +9.4, engine +18.7. She trusts you a little more.]")
  expect game.say(["crosswinds effort"]).ends_with("[Confidence: crosswind +11.7, swell +5.8.]")
  expect game.say(["the trouble was skill"]).starts_with("Nell doesn't follow.")
  expect game.say(["why crosswinds"]).contains("= 12.7 in all. Lessons from swell landings")
  expect game.say(["why engine trouble"]).contains("= 19.6 in all. Lessons from ice")
  expect game.say(["why swell landings"]).contains("= 6.3 in all. Lessons from crosswinds")
}

test "'why storm' is 'why storms', and the list of topics has each just once" {
  expect answer(["fly", each("why storm", "Why storm?")]) == answer(["fly", "why storms"])
  expect answer(["why"])
    == "After 'why', name one of these: crosswind, swell, fog, navigation, ice, engine, skill, effort, weather, luck, storms, drilling, trust."
}

// What the game calls a situation when it prints it: in the heading of its trace, and in a sentence
// about one of its legs.
fn printed_names(situation: Situation) -> List<Text> {
  heading = answer(["why {situation.word}"]).trim_prefix("== ").cut(':').0
  [heading, Leg { situation, difficulty: 0, place: "" }.phrase().trim_prefix("the ").trim()]
}

test "whatever the game calls a situation, the player can call it too" {
  (situation, cause) = (each(Situation.all), each(Cause.all))

  // Her first two flights meet every situation.
  var game = Game.new(7)
  while game.find(:situation(situation)) is none { _ = game.say(["fly"]) }
  form = each("NAME CAUSE", "CAUSE: NAME.", "The NAME was down to CAUSE!", "why NAME", "Why  NAME?")
  line = form.replace("CAUSE", cause.name)
  var plain = copy game
  expected = plain.say([line.replace("NAME", situation.word)])
  expect expected.starts_with("You: ") or expected.starts_with("== ")
  for name in printed_names(situation) {
    var named = copy game
    expect named.say([line.replace("NAME", name)]) == expected
    expect named.season == plain.season
  }
}

fn after(seed: Int, script: Str) -> Game {
  var game = Game.new(seed)
  _ = game.say(script.split(';').list())
  game
}

test "she answers a limit with her best, and says whether it fits" {
  var game = after(1, "fly; {praise}")
  expect game.say(["limit fog 9"])
    == `You: "Fog? You're good for 9, and no more." `
      + `Nell: "The best I've done unaided is 9. That sounds about right." `
      + "[Confidence: fog -5.0. She trusts you a little more.]"
  expect game.say(["limit engine trouble 7"])
    == `You: "Engine trouble? You're good for 7, and no more." `
      + `Nell: "The best I've done unaided is 8. I'm better than you think." `
      + "[Confidence: engine -1.7. She trusts you less.]"
  expect game.say(["limit crosswinds 20"])
    .ends_with(`is 10. That sounds about right." [She trusts you a little more.]`)
  expect game.say(["fly", "limit navigation 20"]).ends_with(`is 9. You may be right."`)
  expect game.say(["limit swell landings 10"]).ends_with(
    `"I've done nothing there unaided. That sounds about right." `
      + "[Confidence: crosswind -2.5. She trusts you a little more.]"
  )
  expect game.say(["limit ice 100"])
    .ends_with(`"I've done nothing there unaided. You may be right."`)
}

test "she points out a repeated limit, and throws out two that differ" {
  var game = after(1, "fly; 2 skill; limit fog 15")
  expect game.say(["limit fog 15"])
    .ends_with(`Nell: "You said so after flight 1. Saying it twice doesn't make it truer."`)
  expect game.say(["fly", "limit fog 18"]).ends_with(
    `Nell: "Wait. You said 15, and I haven't flown it since. I'll make up my own mind." `
      + "[Confidence: fog +0.8. She trusts you less.]"
  )
  expect game.say(["limit fog 15"])
    .ends_with(`Nell: "You've said 15, and you've said 18. Wait until I've flown it again."`)
}

test "a limit is refused for its form, then for the time, then for its situation" {
  form = "After 'limit', give a situation and a whole number from 0 to 100."
  (flies, line, refusal): (Size, Str, Str) = each(
    (0, "limit fog", form),
    (0, "limit fog 20", "She hasn't flown yet. Type 'fly'."),
    (1, "limit ice 101", form),
    (1, "limit ice 20", "She hasn't met ice yet."),
    (1, "limit swell 20", "She hasn't met swell landings yet."),
    (18, "limit", form),
    (18, "limit fog 20", "The season is over, and she has gone home with what you told her."),
  )

  var game = after(1, "fly;".repeat(flies))
  before = game
  expect game.say([line]) == refusal
  expect game == before
}

test "a limit puts her off a route that she dared" {
  var game = after(0, "fly; {praise}; fly; {praise}")
  expect game.say(["routes"]).contains("dares The Three Widows")
  expect game.say(["limit fog 12"]).contains("[Confidence: fog -8.5, navigation -3.7. She trusts")
  expect game.say(["routes"]).contains("fears The Three Widows")
  expect game.say(["fly", "fly"]).starts_with("== Flight 3 of 12: the Cannery ==")
}

test "'help' has a line for limits" {
  expect answer(["help"]).contains(
    "flight 3 limit fog 20 tell her the hardest leg that she's good for in a situation sorry"
  )
}

const two_limits = "fly; {praise}; limit engine 11; limit crosswind 12; fly; {praise}; fly"

test "the report says when she outgrows a limit, but not when kind weather did it" {
  var game = after(1, two_limits)
  report = game.say(["fly"])
  expect report.contains("1. Engine over the kelp beds: cleanly flown. The air is dry")
  expect report.count("So much for my limit.") == 1
  expect report.contains(
    `[skill] Nell: "You said 12, and that was 13. So much for my limit." The mail is on time.`
  )
}

test "'beliefs' marks a standing limit on its own situation, and 'why' shows what it takes" {
  var game = after(1, "fly; {praise}; limit fog 9")
  expect game.respond("beliefs").lines[5..7] == [
    "  fog          11.0  I might manage, close to home. (Limit 9.)",
    "  navigation    8.0  I can't really do it.",
  ]
  expect game.respond("why fog").lines.last_items(5) == [
    "       +15.1  after flight 1 you said skill, and she believed it 55%",
    "      The limit that you set on 1.2:",
    "        -5.0  after flight 1 you said fog limit 9, and she believed it 72%",
    "      = 11.0  in all. Lessons from navigation count by half.",
    "",
  ]
  question = each("navigation", "skill", "luck", "storms", "drilling")
  expect not game.say(["why {question}"]).contains("limit")
}

test "a limit of 0 is marked too" {
  expect transcript(1, "fly; the crosswinds were luck; Limit Fog 0.; beliefs")
    .contains("fog 0.8 I can't really do it. (Limit 0.) navigation 0.4")
}

test "'why' shows only the limit that counts, which may be the similar situation's" {
  var game = after(0, "fly; {praise}; limit engine 18; fly; {praise}; limit ice 7")
  expect game.say(["why engine"]).contains(
    "71% The limit that you set on 1.1: -5.9 after flight 1 you said engine limit 18, and she believed it 74% = 20.1 in all."
  )
  expect game.say(["fly", "fly", "limit engine 12"]).contains("ice -1.0, engine -4.5.")
  expect game.say(["why engine"]).contains(
    "skill The limit that you set on 3.1: -15.9 after flight 3 you said engine limit 12, and she believed it 74% = 17.6 in all."
  )
  expect game.say(["why ice"]).contains(
    "skill The limit that you set on 3.1, at half the belief: -5.2 after flight 3 you said engine limit 12, and she believed it 74% = 21.1 in all."
  )
  expect game.say(["limit engine 25"]).contains("ice +1.0, engine +13.0. She trusts you less.")
  expect game.say(["beliefs"])
    .contains("ice 22.1 I can do it. (Limit 7.) engine 30.6 I'm good at it. skill")
}

test "'why' says that the similar situation's limit counts at half the belief" {
  var game = after(0, "fly; 1 skill; limit engine 8")
  expect game.respond("why engine").lines.last_items(4)[..2] == [
    "      The limit that you set on 1.1:",
    "        -8.4  after flight 1 you said engine limit 8, and she believed it 73%",
  ]
  expect game.respond("why ice").lines.last_items(4)[..2] == [
    "      The limit that you set on 1.1, at half the belief:",
    "        -0.6  after flight 1 you said engine limit 8, and she believed it 73%",
  ]
}

test "'log' and 'why trust' give a limit and its contradiction after the rest of its moment" {
  var game = after(1, "fly; limit fog 15; 2 skill; limit fog 15; fly; limit fog 18; limit fog 15")
  expect game.say(["log"]).contains(
    "she put it down to luck after flight 1 you said skill, and she believed it 56% "
      + "after flight 1 you said fog limit 15, and she believed it 72% "
      + "after flight 2 you said fog limit 18, and she threw both out 1.3 Crosswind"
  )
  expect game.say(["why trust"]).ends_with(
    "now 67. It can't go above 100 or below 0. "
      + "0 Of 1.2, after flight 1, you said skill, which she couldn't check. "
      + "+2 Of 1.2, after flight 1, you said fog limit 15, which her evidence backed. "
      + "-15 Of 1.2, after flight 2, you said fog limit 18, having said 15."
  )
  expect not game.say(["why fog"]).contains("limit")
}

test "'log' says when she outgrew a limit, and 'beliefs' drops it" {
  var game = after(1, "{two_limits}; fly")
  log = game.say(["log"])
  expect log.contains("engine limit 11, and she believed it 72% 1.2 Fog")
  expect log.contains(
    "crosswind limit 12, and she believed it 73% she outgrew that limit at 3.3 2.1"
  )
  shown = game.say(["beliefs"])
  expect shown.contains("crosswind 26.4 I can do it. swell")
  expect shown.contains("engine 14.9 I might manage, close to home. (Limit 11.)")
}

test "a letter tells of the standing limit on the latest moment, whenever it was said" {
  (talk, told): (Str, Str) = each(
    (
      "limit navigation 20; limit swell landings 10; limit ice 100",
      "10 with swell landings, and no more. I try to remember it.",
    ),
    ("limit ice 100; limit engine 18", "100 with ice, and no more. What does a bird know?"),
    ("limit ice 7; limit ice 8", "9 with fog, and no more. I try to remember it."),
  )

  var game = after(1, "fly; {praise}; limit fog 9; fly; {talk}")
  letter = game.say(["fly"])
  expect letter.count("and no more.") == 1 and not letter.contains("P.S.")
  expect letter.contains("because I'm no good. The albatross says that I'm good for {told}")
}

test "a letter doesn't tell of a limit on an earlier letter's flights" {
  var game = after(1, "fly; fly; fly; limit swell 50; fly; fly")
  expect game.say(["beliefs"]).contains("(Limit 50.)")
  expect not game.say(["fly"]).contains("and no more.")
}

test "a season of praise and limits ends with a pilot who knows herself" {
  evenings = [
    "fly; 1 skill; 2 skill; 3 effort",
    "fly; 1 skill",
    "fly; fly; 1 skill; limit engine 22; 2 skill; limit fog 23; 3 effort",
    "fly; 1 skill; limit navigation 23; 2 skill; limit ice 22; 3 effort",
    "fly; fly; 1 effort; limit fog 27; 2 skill; limit ice 34; 3 effort",
    "fly; 1 effort; limit navigation 27",
    "fly; fly; 1 effort; limit fog 35; 2 effort; limit ice 34; 3 skill; limit crosswind 37",
    "fly; 1 effort; limit navigation 37; 2 effort; limit engine 26",
    "fly; fly; 1 effort; limit engine 36; 2 effort; limit fog 47; 3 skill; limit swell 45",
    "fly; limit navigation 44; 2 effort; limit ice 47; 3 skill; limit crosswind 45",
    "fly; fly; 1 effort; limit navigation 57; 2 skill; limit ice 53; 3 effort; limit swell 47",
    "fly; 1 skill; limit navigation 57; 2 skill; limit ice 53; 3 effort; limit swell 55",
  ]

  var game = after(1, evenings.join("; "))
  last = game.say(["fly"])
  expect last.contains("I'm good for 55 with swell landings, and no more. I try to remember it.")
  expect last.contains("She knows about what she can do, and what she can't.")
  expect last.contains(
    "crosswind 58.9 61.0 swell 62.8 58.0 fog 59.6 54.0 navigation 63.8 57.0 ice 70.9 53.0 engine 44.0 45.0"
  )
  expect game.say(["why ice"]).contains(
    "The limit that you set on 12.2: -33.1 after flight 12 you said ice limit 53, and she believed it 65% = 70.9 in all."
  )
}

test "'help' has a line for apologies" {
  var game = Game.new(1)
  expect game.respond("help").lines[6..8] == [
    "  sorry 1.2     apologise for explanations of a moment that she threw out",
    "  beliefs       what she believes about herself",
  ]
}

const slip = "1 skill; 1 luck"

test "she accepts an apology, however its moment is named" {
  var game = after(0, "fly; {slip}")
  expect game.respond(each("sorry 1", "sorry 1.1", "sorry engine", "Sorry, engine trouble.")).lines
    == [
      "",
      `You:  "Engine over the gasworks? I told you two different things. I'm sorry."`,
      `Nell: "So you did. Well, we all get in a muddle."`,
      "      [She trusts you a little more.]",
      "",
    ]
  expect game.season.mind.trust == 77
}

test "an apology brings nothing back, and what's said next is weighed by her new trust" {
  var game = after(0, "fly; {slip}")
  shown = game.say(["beliefs"])
  expect game.say(["sorry 1", "beliefs"]) == shown
  expect game.say(["1 skill"]).ends_with(`I've stopped listening to you about it."`)
  expect game.say(["3 skill"]).contains("[Confidence: crosswind +20.3, swell +10.1. She trusts")
}

test "saying sorry again gains nothing" {
  var game = after(0, "fly; {slip}; fly; sorry 1.1; fly; fly")
  before = game
  expect game.say(["sorry 1.1"])
    == `You: "Engine over the gasworks? I told you two different things. I'm sorry." `
      + `Nell: "You said so after flight 2. Saying it twice doesn't make it truer."`
  expect game == before
}

test "an apology is refused for its form, then the time, then its moment, then for want of a slip" {
  form = "After 'sorry', name one moment, as in 'sorry 1.2'."
  unknown = "Nell remembers no such moment. 'log' lists them all."
  over = "The season is over, and she has gone home with what you told her."
  blameless = "She has thrown out no explanation of 1.2, so there's nothing to forgive."
  ended = "fly; {slip}" + "; fly".repeat(17)
  (script, line, refusal): (Str, Str, Str) = each(
    ("", "sorry", form),
    ("", "sorry 1", "She hasn't flown yet. Type 'fly'."),
    ("fly", "sorry luck", form),
    ("fly", "sorry 1 2", form),
    ("fly; 2 skill; 2 luck", "sorry the fog", form),
    ("fly", "sorry 2 skill", form),
    ("fly", "sorry 4", unknown),
    ("fly", "sorry 2.1", unknown),
    ("fly", "sorry ice", unknown),
    ("fly; 3 skill; 3 luck; fly", "sorry crosswinds", unknown),
    ("fly; {slip}", "sorry 2", blameless),
    ("fly; 2 skill; 2 effort", "sorry fog", blameless),
    ("fly; limit fog 10; limit fog 12", "sorry 2", blameless),
    (ended, "sorry", form),
    (ended, "sorry 1.1", over),
    (ended, "sorry 1.3", over),
    (ended, "sorry 13.1", over),
  )

  var game = after(1, script)
  before = game
  expect game.say([line]) == refusal
  expect game == before
}

test "'log' and 'why trust' give an apology after its moment's explanations, and before its limits" {
  var game = after(
    0,
    "fly; 1 skill; limit engine 10; 1 weather; limit engine 12; 3 skill; 3 luck; "
      + "Sorry, engine trouble.; fly; sorry crosswinds; sorry 1.3",
  )

  expect game.respond("log").lines[5..10] == [
    "        after flight 1 you said skill, and she believed it 72%",
    "        after flight 1 you said weather, and she threw it all out",
    "        after flight 1 you said sorry",
    "        after flight 1 you said engine limit 10, and she believed it 73%",
    "        after flight 1 you said engine limit 12, and she threw both out",
  ]
  expect game.say(["log"]).contains("threw it all out after flight 2 you said sorry 2.1 Navigation")
  expect game.say(["why trust"]).ends_with(
    "now 61. It can't go above 100 or below 0. "
      + "+2 Of 1.1, after flight 1, you said skill, which her evidence backed. "
      + "-15 Of 1.1, after flight 1, you said weather, having said skill. "
      + "+10 Of 1.1, after flight 1, you said sorry. "
      + "+2 Of 1.1, after flight 1, you said engine limit 10, which her evidence backed. "
      + "-15 Of 1.1, after flight 1, you said engine limit 12, having said 10. "
      + "+2 Of 1.3, after flight 1, you said skill, which her evidence backed. "
      + "-15 Of 1.3, after flight 1, you said luck, having said skill. "
      + "+10 Of 1.3, after flight 2, you said sorry."
  )
  question = each("engine", "ice", "skill", "luck", "storms", "drilling")
  expect not game.say(["why {question}"]).contains("sorry")
}

// In season 0 this leaves her trust at 93, after flight 6.
const slip_lived_down = "fly; {slip}; fly; 3 skill; fly; fly; {praise}; fly; {praise}; fly; "
  + "fly; 1 skill; 2 effort; 3 skill; fly; {praise}"

test "an apology on the last evening earns what room is left, and 'why trust' says how much" {
  var game = after(0, slip_lived_down + "; fly".repeat(9))
  expect game.say(["sorry 1.1"]).ends_with("[She trusts you a little more.]")
  trust = game.say(["why trust"])
  expect trust.contains("is now 100.")
  expect trust.contains("having said skill. +7 Of 1.1, after flight 12, you said sorry. +2 Of 2.3")
}

test "a postscript owns an apology for its own moment, and a letter that's written stays so" {
  var game = after(1, "fly; 2 skill; 2 luck; fly; 1 effort; 1 luck; sorry 1.2")
  expect game.say(["fly"]).contains(
    "P.S. The albatross put the fog at the harbour mouth down to skill, and afterward to luck. "
      + "It can't be both. Still, it has said sorry. Type 'fly'"
  )
  expect game.say(["fly", "fly", "fly"]).contains(
    "P.S. The albatross put the navigation across the Inner Firth down to effort, and afterward to luck. "
      + "It can't be both. Do you suppose that it just says things? Type 'fly'"
  )

  written = game.say(["letters"])
  expect game.say(["sorry 2.1"]).contains("we all get in a muddle")
  expect game.say(["letters"]) == written
  expect not game.say(["fly", "fly", "fly"]).contains("P.S.")
}

test "an apology when she trusts the bird wholly is accepted, and earns nothing" {
  var game = after(0, slip_lived_down)
  for name in ["fog", "engine", "swell", "crosswind"] { _ = game.say(["limit {name} 25"]) }
  expect game.season.mind.trust == 100
  expect game.say(["sorry 1.1"]).ends_with(`Well, we all get in a muddle."`)
  expect game.say(["why trust"]).contains("skill. 0 Of 1.1, after flight 6, you said sorry.")
}

test "errors in opposite directions don't pass for knowing herself" {
  evenings = [
    "fly; 1 skill; fly; {praise}; fly",
    "fly; 3 skill; fly; {praise}; fly",
    "fly; 1 skill; 3 skill; fly; {praise}; fly",
    "fly; 1 skill; 2 skill; fly; 1 skill; 3 skill; fly",
    "fly; {praise}; fly; 2 skill; fly",
    "fly; {praise}; fly",
  ]

  var game = after(172, evenings.join("; "))
  last = game.say(["fly"])
  expect last.contains("swell 48.4 29.0 fog 0.6 25.0") and last.contains("ice 55.0 35.0")
  expect last.contains("She believes every kind thing that you ever said")
  shown = game.say(["letters"])
  expect shown.count("My dear little Dot,") == 2
  expect shown.contains("after flight 10 == My dear little Dot,")
  expect shown.contains("after flight 12 == My dear little Dot,")
}

test "she's timid when she's far out both ways, and under on the whole" {
  var game = after(9, "fly; {praise}; fly; 2 skill; 3 skill")
  letter = game.say(["fly"])
  expect letter.contains("after flight 2 == Dear Dot,")
  expect letter.contains("ask for the licence back") and letter.contains("Sorry to go on so.")
}

test "her boast goes by her story of success" {
  (seed, script, boast, creed): (Int, Str, Str, Str) = each(
    (
      685,
      "fly; fly; fly; fly; 3.1 skill; fly; fly; fly; 5.1 skill; 1.1 skill; fly; fly; fly; fly; "
        + "8.2 skill; 8.3 skill; 1.3 skill",
      "I was born lucky.",
      "it's a fluke.",
    ),
    (
      45,
      "fly; 2 effort; 3 effort; fly; 1 effort; 2 skill; fly; fly; 1 skill; 2 skill; 3 effort; fly; "
        + "1 skill; 2 effort; 3 effort; fly; fly; 1 effort; 2 effort; 3 effort; fly; 1 skill; 2 effort",
      "I have nothing left to learn.",
      "it's because I worked.",
    ),
  )

  var game = after(seed, script)
  expect game.say(["fly"]).contains("Between ourselves, I believe that {boast} The older pilots")
  expect game.say(["beliefs"]).contains("When it goes right, {creed}")
}

test "she doesn't say that she has given up the manual when she has just been drilling" {
  evening = "fly; 1 luck; 2 luck; 3 effort; "
  var game = after(0, "{evening}{evening}fly; ".repeat(3) + evening)
  expect game.say(["fly"]).contains("She has been up since five, drilling for swell landings.")
  expect game.say(["1 luck", "2 luck", "3 effort", "fly"]).contains(
    "do it. I still get up to drill, but only as one touches wood. If your number is up it's up. Fingers crossed"
  )
}

const unreadable = "Nell doesn't follow. Type 'help' for what you can say."

test "a dropped digit explains no moment, and apologises for none" {
  expect transcript(1, ".2 luck") == unreadable

  var game = after(1, "fly; fly")
  untold = game
  expect game.say([each(".2 luck", "luck .2", ".1.2 luck", "'.2' luck")]) == unreadable
  expect game == untold
  expect game.say(["1. skill"]).starts_with(`You: "Navigation across the Inner Firth?`)
  expect game.say(["1.2 luck."]).starts_with(`You: "Fog at the harbour mouth? That was luck.`)

  _ = game.say(["2 skill", "2 luck"])
  slighted = game
  expect game.say(["sorry .2"]) == "After 'sorry', name one moment, as in 'sorry 1.2'."
  expect game == slighted
  expect game.say(["sorry 2."]).ends_with(`in a muddle." [She trusts you a little more.]`)
}

test "a slip and an apology can't earn trust" {
  slips = "fly; 1 skill; 1 luck; 2 skill; 2 luck; 3 skill; 3 luck"
  var game = after(1, "{slips}; {slips}")
  expect game.say(["sorry 3"]).ends_with(`Well, we all get in a muddle."`)
  expect game.season.mind.trust == 0
  expect game.say(["sorry 3"]).ends_with(`Saying it twice doesn't make it truer."`)

  _ = game.say(["sorry 2", "fly", "fly", "1 effort", "1 weather"])
  expect game.say(["sorry 1"]).ends_with("[She trusts you a little more.]")
  trust = game.say(["why trust"])
  expect trust.contains("and is now 6.")
  expect trust.ends_with(
    "+10 Of 2.2, after flight 2, you said sorry. "
      + "-1 Of 2.3, after flight 2, you said skill, against her evidence. "
      + "0 Of 2.3, after flight 2, you said luck, having said skill. "
      + "0 Of 2.3, after flight 2, you said sorry. "
      + "-4 Of 3.1, after flight 3, you said effort, against her evidence. "
      + "-6 Of 3.1, after flight 3, you said weather, having said effort. "
      + "+6 Of 3.1, after flight 3, you said sorry."
  )
}

test "a letter doesn't credit the bird with a remark that she believed 0%" {
  var game = after(
    774,
    "fly; 1 skill; 3 skill; fly; fly; fly; fly; 2 effort; 2 skill; 1.1 luck; 1.3 luck; fly; fly; fly",
  )

  expect game.say(["log"]).contains("after flight 4 you said skill, and she believed it 0%")
  expect game.say(["fly"]).contains("It was my own two hands. The albatross said nothing about it.")
}
