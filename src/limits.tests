import ./helpers { explain_latest, live, live_at, tell_limit }
import ./mind { Mind }
import ./sky { Conditions }

// Her lessons come to 21.8 in fog and 10.9 in navigation, her best in fog is 20, and her trust 82.
fn praised_in_fog() -> Mind {
  var mind = Mind.new()
  live(edit mind, :fog, :clean, :foul)
  explain_latest(edit mind, :skill)
  mind
}

fn confidences(mind: Mind) -> List<Int> {
  Situation.all.map(situation => mind.confidence(situation))
}

test "a limit takes its share of the excess, and half that share in the similar situation" {
  // She believes the first 21%, and the others 73%.
  (level, fog, navigation): (Level, Int, Int) =
    each((0, 218 - 45, 109 - 11), (20, 218 - 13, 109), (22, 218, 109))
  var mind = praised_in_fog()
  _ = tell_limit(edit mind, :fog, level)
  expect confidences(mind) == [0, 0, fog, navigation, 0, 0]
}

test "half of an odd belief isn't rounded" { expect taken(1000, 0, 73, 1) == 365 }

test "a limit holds back later lessons too, by the belief that she first gave it" {
  var mind = praised_in_fog()
  _ = tell_limit(edit mind, :fog, 22)
  live(edit mind, :fog, :clean, :foul)
  explain_latest(edit mind, :skill)
  expect mind.confidence(:fog) == mind.lessons(:fog) - (mind.lessons(:fog) - 220) * 73 / 100
  expect mind.confidence(:fog) < mind.lessons(:fog)
}

test "a limit doesn't lift her when her lessons come to less" {
  var mind = Mind.new()
  live(edit mind, :fog, :mishap)
  before = confidences(mind)
  _ = tell_limit(edit mind, :fog, each(0, 10, 100))
  expect confidences(mind) == before and mind.confidence(:fog) < 0
}

test "of two limits the one that takes more counts, and its own wins a tie" {
  var mind = Mind.new()
  live_at(edit mind, :navigation, 8)
  live_at(edit mind, :fog, 8)
  _ = tell_limit(edit mind, :navigation, 20)  // She believes both 55%.
  _ = tell_limit(edit mind, :fog, 30)
  (lessons, source, amount): (Int, Situation, Int) =
    each((300, :navigation, 27), (398, :navigation, 54), (400, :fog, 55), (500, :fog, 110))

  counted = deduction(mind.memories, :fog, lessons) else panic("neither counts")
  expect (counted.source.situation, counted.amount) == (source, amount)
  expect deduction(mind.memories, :fog, 203) is none
}

test "a new limit replaces the old for good, even when it's thrown out" {
  var mind = praised_in_fog()
  _ = tell_limit(edit mind, :fog, 20)
  live(edit mind, :fog, :clean)
  expect standing(mind.memories, :fog)?.limit.level == 20
  _ = tell_limit(edit mind, :fog, 90)
  expect standing(mind.memories, :fog)?.limit.level == 90
  _ = tell_limit(edit mind, :fog, 20)
  expect standing(mind.memories, :fog) is none
  expect mind.confidence(:fog) == mind.lessons(:fog)
}

test "she outgrows a limit only by a later unaided success on a harder leg of that situation" {
  var mind = praised_in_fog()
  _ = tell_limit(edit mind, :fog, 15)  // She has done 20 already.
  trust = mind.trust
  live_at(edit mind, :navigation, 40)
  live_at(edit mind, :fog, 15)
  live_at(edit mind, :fog, 40, :botched)
  live_at(edit mind, :fog, 40, :clean, Conditions { weather: :kind, luck: :even })
  live_at(edit mind, :fog, 40, :clean, Conditions { weather: :ordinary, luck: :good })
  held = standing(mind.memories, :fog) else panic("it should still stand")

  for _ in 0..2 { live_at(edit mind, :fog, 16, :scraped) }
  expect standing(mind.memories, :fog) is none and mind.trust == trust
  for at in 0..mind.memories.size {
    expect outgrown(mind.memories, at) == if at == 6 { held } else { none }
  }
}

test "she doesn't outgrow a limit that was replaced or thrown out" {
  var mind = praised_in_fog()
  _ = tell_limit(edit mind, :fog, 20)
  if each(false, true) { live_at(edit mind, :fog, 10) }
  _ = tell_limit(edit mind, :fog, 40)
  live_at(edit mind, :fog, 30)
  expect outgrown(mind.memories, mind.memories.size - 1) is none
}

test "the surprise of outgrowing a limit is reckoned with that limit" {
  var mind = praised_in_fog()
  _ = tell_limit(edit mind, :fog, 20)
  live_at(edit mind, :fog, 25)
  expect mind.memories[1].impact == 100 + 250 - (218 - 13)
  expect mind.confidence(:fog) == mind.lessons(:fog)
}
