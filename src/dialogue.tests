import ./evidence { Evidence, Percent }
import ./helpers { remembered }
import ./sittings { Sitting, praise, slip }

// Season 7 opens with three legs that she scrapes through in foul weather.
test "she accepts what her evidence backs, and carries it over" {
  expect Sitting(7, "fly").ask(each("2 skill", "the fog was skill", "1.2 skill")).prose()
    == [
      `You: "Fog at the harbour mouth? That was skill. You're good at this."`,
      `Nell: "The weather was doing its best to stop me. So it was me.`,
      `And if I can manage fog, why not navigation?"`,
      `[Confidence: fog +19.8, navigation +9.9. She trusts you a little more.]`,
    ].join(" ")
}

test "she objects to what her evidence is against" {
  reply = Sitting(7, "fly").ask("2 weather").prose()
  expect reply.contains("You can hardly thank the weather.")
  expect reply.contains("She trusts you less.")
}

test "she quotes the earlier remark when it's contradicted" {
  told = Sitting(7, "fly; 2 skill")
  expect told.ask("2 luck").prose().contains("Only just now you told me, 'That was skill.")
  late = Sitting(7, "fly; 2 skill; fly; fly; fly").ask("1.2 luck").prose()
  expect late.contains("After flight 1 you told me, 'That was skill.")
  expect late.contains("fog -19.8, navigation -9.9. She trusts you less.")
  doubting = Sitting(7, "fly; 2 skill; 2 luck")
  expect doubting.ask("2 skill").prose().contains("I've stopped listening")
  expect told.ask("2 effort").prose().contains("As well as skill? It could be both.")
}

test "she doesn't say that it could be both, when she won't have one of them" {
  (first, second) = each(("2 luck", "2 weather"), ("2 weather", "2 luck"))
  expect Sitting(7, "fly").ask("2 weather").prose().contains("You can hardly thank the weather.")
  expect not Sitting(7, "fly; {first}").ask(second).prose().contains("It could be both.")
}

test "she doesn't let 'nothing else' stand beside something else" {
  talk = Sitting(7, "fly; fly").ask("3 luck; 3 weather").prose()
  expect not (talk.contains("nothing else") and talk.contains("It could be both."))
}

test "she gives her evidence, and agrees only if she's convinced" {
  evidence = Evidence {
    outcome: each(:scraped, :botched),
    weather: each(:kind, :ordinary, :foul),
    luck: each(:good, :even),
    had_practised: each(false, true),
  }

  (cause, trust): (Cause, Percent) = (each(Cause.all), each(0, 50, 100))
  var memory = remembered(evidence, each(:skill, :luck))
  :weighed(remark) = memory.hear_explanation(cause, 1, trust) else panic("it's the first remark")
  words = explanation_reply(memory, :weighed(remark))
  expect words.starts_with(evidence_words(remark.judgment.ground, evidence.outcome == :scraped))
  expect words.contains(conclusion(memory, cause)) == (remark.credence >= 60)
  objects = words.contains(objection(memory.went_well(), cause)) or words.contains("sounds thin")
  expect objects == (evidence.judge(cause).fit == :against)
}

test "she grants both of two remarks just when her evidence allows both" (
  evidence: Evidence,
  first_thought: Cause,
  trust: Percent,
) {
  (first, second): (Cause, Cause) =
    each((:skill, :effort), (:effort, :skill), (:weather, :luck), (:luck, :weather))
  var memory = remembered(evidence, first_thought)
  _ = memory.hear_explanation(first, 1, trust)
  response = memory.hear_explanation(second, 1, trust)
  allows_both = evidence.judge(first).fit != :against and evidence.judge(second).fit != :against
  expect explanation_reply(memory, response)
      .starts_with("As well as {first.name}? It could be both.")
    == allows_both
}

test "she remembers the evening of a remark, which needn't be that of its flight" {
  var memory = remembered(Evidence { outcome: :clean }, :luck)
  _ = memory.hear_explanation(:skill, 3, 80)
  repeated = memory.hear_explanation(:skill, 5, 80)
  expect explanation_reply(memory, repeated).starts_with("You said so after flight 3.")
  contradicted = memory.hear_explanation(:luck, 6, 80)
  expect explanation_reply(memory, contradicted).starts_with("Wait. After flight 3 you told me")
}

test "when she lets two remarks stand together, neither of them says that it's the only cause" {
  var memory = remembered(Evidence { outcome: each(:clean, :botched) }, :luck)
  causes: [Cause; 2] = [each(Cause.all), each(Cause.all)]
  for cause in causes { _ = memory.hear_explanation(cause, 1, 80) }
  if memory.remarks.size < 2 { return }
  said = birds_words(memory.went_well(), causes[0]).lower_ascii()
  exclusive = each("nothing", "only", "alone", "just", "pure", "sheer", "all", "entirely", "simply")
  expect not said.split_in(breaks).has(exclusive)
}

const breaks = ascii_set(" .,")

test "she answers a limit with her best, and says whether it fits" {
  var sitting = Sitting(1, "fly; {praise}")
  expect sitting.say("limit fog 9").prose()
    == `You: "Fog? You're good for 9, and no more." `
      + `Nell: "The best I've done unaided is 9. That sounds about right." `
      + "[Confidence: fog -5.0. She trusts you a little more.]"
  expect sitting.say("limit engine trouble 7").prose()
    == `You: "Engine trouble? You're good for 7, and no more." `
      + `Nell: "The best I've done unaided is 8. I'm better than you think." `
      + "[Confidence: engine -1.7. She trusts you less.]"
  expect sitting.say("limit crosswinds 20")
    .prose()
    .ends_with(`is 10. That sounds about right." [She trusts you a little more.]`)
  _ = sitting.say("fly")
  expect sitting.say("limit navigation 20").prose().ends_with(`is 9. You may be right."`)
  expect sitting.say("limit swell landings 10")
    .prose()
    .ends_with(
      `"I've done nothing there unaided. That sounds about right." `
        + "[Confidence: crosswind -2.5. She trusts you a little more.]"
    )
  expect sitting.say("limit ice 100")
    .prose()
    .ends_with(`"I've done nothing there unaided. You may be right."`)
}

test "she points out a repeated limit, and throws out two that differ" {
  var sitting = Sitting(1, "fly; 2 skill; limit fog 15")
  expect sitting.say("limit fog 15")
    .prose()
    .ends_with(`Nell: "You said so after flight 1. Saying it twice doesn't make it truer."`)
  _ = sitting.say("fly")
  expect sitting.say("limit fog 18")
    .prose()
    .ends_with(
      `Nell: "Wait. You said 15, and I haven't flown it since. I'll make up my own mind." `
        + "[Confidence: fog +0.8. She trusts you less.]"
    )
  expect sitting.say("limit fog 15")
    .prose()
    .ends_with(`Nell: "You've said 15, and you've said 18. Wait until I've flown it again."`)
}

test "she accepts an apology, however its moment is named" {
  var sitting = Sitting(0, "fly; {slip}")
  expect sitting.say(each("sorry 1", "sorry 1.1", "sorry engine", "Sorry, engine trouble.")).lines
    == [
      "",
      `You:  "Engine over the gasworks? I told you two different things. I'm sorry."`,
      `Nell: "So you did. Well, we all get in a muddle."`,
      "      [She trusts you a little more.]",
      "",
    ]
  expect sitting.game.season.mind.trust == 77
}
