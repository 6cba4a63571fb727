import ./helpers { remembered }

test "praise that the evidence backs replaces her own account" {
  var memory = remembered(Evidence { outcome: :clean, weather: :foul }, :luck)
  expect (memory.lesson(), memory.account()) == (5, :luck)
  _ = memory.hear_explanation(:skill, 1, 100)
  expect (memory.lesson(), memory.account()) == (128, :skill)
}

test "praise for a fluke that she saw moves her only a little" {
  var memory = remembered(Evidence { outcome: :clean, luck: :good }, :luck)
  _ = memory.hear_explanation(:skill, 1, 100)
  expect (memory.lesson(), memory.account()) == (41, :luck)
}

test "she can't be talked back into a first thought that her evidence is against" {
  var memory = remembered(Evidence { outcome: :clean, luck: :bad }, :luck)
  _ = memory.hear_explanation(:weather, 1, 80)
  expect memory.account() == :weather
  _ = memory.hear_explanation(:luck, 1, 80)
  expect memory.account() == :weather
}

test "blaming the weather lifts most of the blame from her" {
  var memory = remembered(Evidence { outcome: :botched, weather: :foul }, :skill)
  expect memory.lesson() == -70
  _ = memory.hear_explanation(:weather, 1, 100)
  expect (memory.lesson(), memory.account()) == (-19, :weather)
}

test "a repeated remark is pointed out, and adds nothing" {
  var memory = remembered(Evidence { outcome: :clean }, :luck)
  _ = memory.hear_explanation(:skill, 1, 70)
  before = memory
  expect memory.hear_explanation(:skill, 4, 100) is :heard_before(Remark { evening: 1, .. })
  expect memory == before
}

test "a remark moves the lesson toward its cause just as far as she believes it" (
  evidence: Evidence,
  first_thought: Cause,
  causes: [Cause; 2],
) {
  trust: Percent = each(0, 40, 100)
  var memory = remembered(evidence, first_thought)
  for cause in causes {
    before = memory.lesson()
    :weighed(remark) = memory.hear_explanation(cause, 1, trust) else return
    distance = everyday_lesson(evidence.outcome, cause) - before
    expect memory.lesson() - before == distance * remark.credence / 100
  }
}

test "skill teaches her most, then effort, and the weather and luck next to nothing" {
  outcome = each(Outcome.all)
  [skill, effort, weather, luck] =
    Cause.all.map(cause => everyday_lesson(outcome, cause).abs()) else panic("four causes")
  expect skill > effort and effort > 2 * weather and weather >= luck
}
