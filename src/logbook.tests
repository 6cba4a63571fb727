import ./helpers { record_of }
import ./sittings { Sitting, a_season, two_limits }

test "'log' has every moment and remark, in order" {
  for sitting in a_season()[1..] {
    expect sitting.ask("log").rows[1..]
      == sitting.game.season.mind.memories.flat_map(memory => record_of(memory))
  }
}

test "'log' and 'why trust' give a limit and its contradiction after the rest of its moment" {
  var sitting =
    Sitting(1, "fly; limit fog 15; 2 skill; limit fog 15; fly; limit fog 18; limit fog 15")
  expect sitting.say("log")
    .prose()
    .contains(
      "she put it down to luck after flight 1 you said skill, and she believed it 56% "
        + "after flight 1 you said fog limit 15, and she believed it 72% "
        + "after flight 2 you said fog limit 18, and she threw both out 1.3 Crosswind"
    )
  expect sitting.say("why trust")
    .prose()
    .ends_with(
      "now 67. It can't go above 100 or below 0. "
        + "0 Of 1.2, after flight 1, you said skill, which she couldn't check. "
        + "+2 Of 1.2, after flight 1, you said fog limit 15, which her evidence backed. "
        + "-15 Of 1.2, after flight 2, you said fog limit 18, having said 15."
    )
  expect not sitting.say("why fog").prose().contains("limit")
}

test "'log' says when she outgrew a limit, and 'beliefs' drops it" {
  var sitting = Sitting(1, "{two_limits}; fly")
  log = sitting.say("log").prose()
  expect log.contains("engine limit 11, and she believed it 72% 1.2 Fog")
  expect log.contains(
    "crosswind limit 12, and she believed it 73% she outgrew that limit at 3.3 2.1"
  )
  shown = sitting.say("beliefs").prose()
  expect shown.contains("crosswind 26.4 I can do it. swell")
  expect shown.contains("engine 14.9 I might manage, close to home. (Limit 11.)")
}

test "'log' and 'why trust' give an apology after its moment's explanations, and before its limits" {
  var sitting = Sitting(
    0,
    "fly; 1 skill; limit engine 10; 1 weather; limit engine 12; 3 skill; 3 luck; "
      + "Sorry, engine trouble.; fly; sorry crosswinds; sorry 1.3",
  )

  expect sitting.say("log").lines[5..10] == [
    "        after flight 1 you said skill, and she believed it 72%",
    "        after flight 1 you said weather, and she threw it all out",
    "        after flight 1 you said sorry",
    "        after flight 1 you said engine limit 10, and she believed it 73%",
    "        after flight 1 you said engine limit 12, and she threw both out",
  ]
  expect sitting.say("log")
    .prose()
    .contains("threw it all out after flight 2 you said sorry 2.1 Navigation")
  expect sitting.say("why trust")
    .prose()
    .ends_with(
      "now 61. It can't go above 100 or below 0. "
        + "+2 Of 1.1, after flight 1, you said skill, which her evidence backed. "
        + "-15 Of 1.1, after flight 1, you said weather, having said skill. "
        + "+10 Of 1.1, after flight 1, you said sorry. "
        + "+2 Of 1.1, after flight 1, you said engine limit 10, which her evidence backed. "
        + "-15 Of 1.1, after flight 1, you said engine limit 12, having said 10. "
        + "+2 Of 1.3, after flight 1, you said skill, which her evidence backed. "
        + "-15 Of 1.3, after flight 1, you said luck, having said skill. "
        + "+10 Of 1.3, after flight 2, you said sorry."
    )
  question = each("engine", "ice", "skill", "luck", "storms", "drilling")
  expect not sitting.say("why {question}").prose().contains("sorry")
}
