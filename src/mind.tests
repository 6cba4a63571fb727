import ./flying { Outcome }
import ./helpers { Step, explain_latest, live, mind_after }
import ./sky { Weather }

test "left alone, she thanks luck for a success and blames herself for a failure" {
  var mind = Mind.new()
  live(edit mind, :fog, :clean)
  live(edit mind, :ice, :botched)
  expect mind.memories.map(memory => memory.first_thought) == [:luck, :skill]
  expect (mind.story(true), mind.story(false)) == (:luck, :skill)
}

test "praise in fog spreads by half to navigation, and no further" {
  var mind = Mind.new()
  live(edit mind, :fog, :clean, :foul)
  explain_latest(edit mind, :skill)
  expect Situation.all.map(situation => mind.confidence(situation)) == [0, 0, 218, 109, 0, 0]
}

test "an explanation that she keeps hearing becomes her own first thought" {
  cause = each(Cause.skill, Cause.effort, Cause.weather)
  var mind = Mind.new()
  for _ in 0..4 {
    live(edit mind, :fog, :scraped)
    explain_latest(edit mind, cause)
  }

  live(edit mind, :engine, :scraped)
  expect mind.memories[4].first_thought == cause
  expect mind.story(true) == cause
}

test "after two successes at the same sort of thing, luck is hard to believe" {
  var mind = Mind.new()
  live(edit mind, :fog, :clean)
  live(edit mind, :navigation, :clean)
  live(edit mind, :fog, :clean)
  expect mind.memories.map(memory => memory.evidence.judge(:luck).fit) == [:open, :open, :against]
}

test "her trust follows how well the bird's remarks fit her evidence" {
  (cause, trust): (Cause, Int) = each((:skill, 82), (:luck, 80), (:weather, 76))
  var mind = Mind.new()
  live(edit mind, :fog, :clean, :foul)
  explain_latest(edit mind, cause)
  expect mind.trust == trust
}

test "she notices a contradiction long afterward, and takes back what she had believed" {
  var mind = Mind.new()
  live(edit mind, :fog, :clean, :foul)
  explain_latest(edit mind, :skill)
  for _ in 0..10 { live(edit mind, :ice, :clean) }

  :contradicted(clash) = mind.hear_explanation(0, :luck, 11) else panic("she didn't notice")
  expect (clash.earlier.cause, clash.earlier.evening, clash.cause) == (:skill, 1, :luck)
  expect (mind.confidence(:fog), mind.confidence(:navigation), mind.trust) == (10, 5, 67)
  expect mind.memories[0].weight(:skill) == 0

  doubting = mind
  expect mind.hear_explanation(0, each(Cause.all), 12) == :still_in_doubt(clash)
  expect mind == doubting
}

test "skill stands with effort, and weather with luck" {
  (first, second) = (each(Cause.all), each(Cause.all))
  var mind = Mind.new()
  live(edit mind, :fog, :scraped)
  explain_latest(edit mind, first)
  is_mixed = (first is :skill | :effort) != (second is :skill | :effort)
  expect (mind.hear_explanation(0, second, 1) is :contradicted(_)) == is_mixed
}

test "two different moments may have opposite causes" {
  var mind = Mind.new()
  live(edit mind, :fog, :scraped)
  live(edit mind, :fog, :scraped)
  _ = mind.hear_explanation(0, :skill, 2)
  expect mind.hear_explanation(1, :luck, 2) is :weighed(_)
}

test "a surprise strikes her harder" {
  var mind = Mind.new()
  live(edit mind, :ice, :botched)  // She expected nothing else.
  for _ in 0..2 {
    live(edit mind, :fog, :clean, :foul)
    explain_latest(edit mind, :skill)
  }

  live(edit mind, :fog, :botched)
  expect mind.memories.map(memory => memory.impact) == [100, 200, 100, 200]
}

test "a remark that can't raise her trust any further is recorded as adding nothing" {
  var mind = Mind.new()
  for _ in 0..11 {
    live(edit mind, :fog, :clean, :foul)
    explain_latest(edit mind, :skill)
  }

  expect mind.trust == 100
  expect mind.memories.last_items(2).map(memory => memory.remarks[0].trust_change) == [2, 0]
}

test "her real skill leaves no mark on her mind, except by how things turn out" (
  steps: List<Step>,
  event: Event,
  other_skill: Level,
) {
  var mind = mind_after(steps), twin = mind_after(steps)
  id = MomentId { flight: 99, number: 1 }
  mind.remember(id, event, false)
  twin.remember(id, Event { ..event, skill: other_skill }, false)
  expect mind == twin
}

test "nor does it over a whole flight" (
  steps: List<Step>,
  events: [Event; 3],
  practised: Situation?,
  other_skill: Level,
) {
  mind = mind_after(steps)
  disguised = events.map(event => Event { ..event, skill: other_skill })
  expect mind.after_flight(99, events, practised) == mind.after_flight(99, disguised, practised)
}

test "a run is her last two tries at that sort of thing, whatever came before or between" {
  outcomes: [Outcome; 4] = [
    each(:clean, :botched),
    each(:scraped, :mishap),
    each(:clean, :botched),
    each(:scraped, :botched),
  ]
  var mind = Mind.new()
  for at, situation in [Situation.fog, Situation.fog, Situation.navigation, Situation.fog] {
    live(edit mind, :ice, :botched)
    live(edit mind, situation, outcomes[at])
  }

  expect mind.memories[7].evidence.is_pattern
    == outcomes[1..].all(outcome => outcome.went_well == outcomes[3].went_well)
}

test "when two habits are close, her evidence decides what she thinks" {
  var mind = Mind.new()
  for situation in [Situation.fog, Situation.swell] {
    live(edit mind, situation, :scraped)
    explain_latest(edit mind, :weather)
  }

  expect 0 < mind.habit(:luck, true) - mind.habit(:weather, true) < 20
  (weather, thought): (Weather, Cause) = each((:ordinary, :luck), (:kind, :weather))
  live(edit mind, :ice, :scraped, weather)
  expect mind.memories[2].first_thought == thought
}
