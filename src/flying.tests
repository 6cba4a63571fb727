const still = Conditions { weather: :ordinary, luck: :even }

test "the outcome follows the margin of skill over difficulty" {
  outcomes = [38, 37, 30, 29, 18, 17].map(skill => outcome(skill, 30, still))
  expect outcomes == [:clean, :scraped, :scraped, :botched, :botched, :mishap]
}

test "weather and luck can each turn a close leg" {
  expect outcome(35, 30, Conditions { ..still, weather: :foul }) == :botched
  expect outcome(35, 30, Conditions { ..still, luck: :bad }) == :botched
  expect outcome(25, 30, Conditions { ..still, weather: :kind }) == :scraped
  expect outcome(25, 30, Conditions { ..still, luck: :good }) == :scraped
}

test "a mishap ends the flight" {
  skills = Skills { levels: [25; 6] }
  expect fly(skills, :harbour_round, [still; 3]).size == 3
  expect fly(skills, :last_light, [still; 3]).map(event => event.outcome) == [:mishap]
}

test "practice helps a situation, and its cousin by half" {
  skills = Skills { levels: [20; 6] }
  expect skills.after_practice(none) == skills
  expect skills.after_practice(:fog).levels == [20, 20, 28, 24, 20, 20]
}

test "only a leg that stretches her teaches her" {
  (skill, learned): (Level, Level) = each((28, 30), (29, 29))
  var skills = Skills { levels: [skill; 6] }
  skills.learn_from(fly(skills, :harbour_round, [still; 3])[0])
  expect skills.at(:engine) == learned
}
