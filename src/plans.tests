import ./helpers { explain_latest, live }

const board = Board { duty: :harbour_round, offers: [:cannery, :three_widows, :last_light] }

// She meets every situation this many times, always does well, and is always told why.
fn coached(rounds: Int, cause: Cause) -> Mind {
  var mind = Mind.new()
  for _ in 0..rounds {
    for situation in Situation.all {
      live(edit mind, situation, :clean, :foul)
      explain_latest(edit mind, cause)
    }
  }

  mind
}

test "the same flights lead to different routes when they're explained differently" {
  expect choose_route(coached(5, :luck), board, :fair) == :harbour_round
  expect choose_route(coached(5, :skill), board, :fair) == :last_light
}

test "one feared leg rules out a route" {
  var mind = coached(5, :skill)
  for _ in 0..4 {
    live(edit mind, :ice, :mishap, :kind)
    explain_latest(edit mind, :skill)
  }

  expect choose_route(mind, board, :fair) == :cannery
  expect worst_fear(mind, :three_widows, :fair).situation == :ice
}

test "she allows for a storm only after she has learned to blame the weather" {
  var mind = Mind.new()
  leg = Leg { situation: :fog, difficulty: 20, place: "" }
  expect nerve_needed(mind, leg, :stormy) == 200
  for _ in 0..2 {
    live(edit mind, :ice, :botched, :foul)
    explain_latest(edit mind, :weather)
  }

  expect Forecast.all.map(forecast => nerve_needed(mind, leg, forecast)) == [200, 200, 300]
}

test "she practises what she has been told that work can change" {
  var mind = Mind.new()
  live(edit mind, :fog, :botched)
  expect choose_practice(mind, :harbour_round) is none
  explain_latest(edit mind, :effort)
  expect choose_practice(mind, :harbour_round) == :fog
  expect choose_practice(mind, :cape_sorrow) == :fog
  expect choose_practice(mind, :glacier_bay) is none
}
