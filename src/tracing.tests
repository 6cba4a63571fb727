import ./helpers { Step, explain_latest, live, mind_after }

test "a thought, a remark and its contradiction each have their share" {
  var mind = Mind.new()
  live(edit mind, :ice, :clean)
  live(edit mind, :fog, :clean, :foul)
  explain_latest(edit mind, :skill)
  explain_latest(edit mind, :luck)
  [root] = roots(mind, :navigation) else panic("only the fog bears on navigation")
  expect root.influences.map(influence => influence.amount) == [5, 104, -104]
}

test "whatever she has been through, the roots add up to the belief" (
  steps: List<Step>,
  situation: Situation,
) {
  mind = mind_after(steps)
  total = roots(mind, situation).sum(root => root.influences.sum(influence => influence.amount))
  expect total == mind.confidence(situation)
}
