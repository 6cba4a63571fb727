import ./evidence { Evidence, Percent }
import ./helpers { remembered }

test "she gives her evidence, and agrees only if she's convinced" {
  evidence = Evidence {
    outcome: each(:scraped, :botched),
    weather: each(:kind, :ordinary, :foul),
    luck: each(:good, :even),
    had_practised: each(false, true),
  }

  (cause, trust): (Cause, Percent) = (each(Cause.all), each(0, 50, 100))
  var memory = remembered(evidence, each(:skill, :luck))
  :weighed(remark) = memory.hear(cause, 1, trust) else panic("it's the first remark")
  words = reply(memory, :weighed(remark))
  expect words.starts_with(evidence_words(remark.judgment.ground, evidence.outcome == :scraped))
  expect words.contains(conclusion(memory, cause)) == (remark.credence >= 60)
  objects = words.contains(objection(memory.went_well(), cause)) or words.contains("sounds thin")
  expect objects == (evidence.judge(cause).fit == :against)
}

test "she grants both of two remarks just when her evidence allows both" (
  evidence: Evidence,
  first_thought: Cause,
  trust: Percent,
) {
  (first, second): (Cause, Cause) =
    each((:skill, :effort), (:effort, :skill), (:weather, :luck), (:luck, :weather))
  var memory = remembered(evidence, first_thought)
  _ = memory.hear(first, 1, trust)
  response = memory.hear(second, 1, trust)
  allows_both = evidence.judge(first).fit != :against and evidence.judge(second).fit != :against
  expect reply(memory, response).starts_with("As well as {first.name}? It could be both.")
    == allows_both
}

test "she remembers the evening of a remark, which needn't be that of its flight" {
  var memory = remembered(Evidence { outcome: :clean }, :luck)
  _ = memory.hear(:skill, 3, 80)
  repeated = memory.hear(:skill, 5, 80)
  expect reply(memory, repeated).starts_with("You said so after flight 3.")
  contradicted = memory.hear(:luck, 6, 80)
  expect reply(memory, contradicted).starts_with("Wait. After flight 3 you told me")
}

test "when she lets two remarks stand together, neither of them says that it's the only cause" {
  var memory = remembered(Evidence { outcome: each(:clean, :botched) }, :luck)
  causes: [Cause; 2] = [each(Cause.all), each(Cause.all)]
  for cause in causes { _ = memory.hear(cause, 1, 80) }
  if memory.remarks.size < 2 { return }
  said = birds_words(memory.went_well(), causes[0]).lower_ascii()
  exclusive = each("nothing", "only", "alone", "just", "pure", "sheer", "all", "entirely", "simply")
  expect not said.split_in(breaks).has(exclusive)
}

const breaks = ascii_set(" .,")
