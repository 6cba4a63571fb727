import ./coaches { Coach }

fn seasons(coach: Coach) -> List<Season> { List.filled_by(40, seed => coach.play(seed)) }

fn mishaps(played: [Season]) -> Int {
  played.sum(season => season.flights.count(flight => not flight.is_delivered()))
}

fn last_lights(played: [Season]) -> Int {
  played.count(season => season.flights.any(f => f.route == :last_light and f.is_delivered()))
}

// The mean of her confidence less her real skill, in whole Levels.
fn overconfidence(season: Season) -> Int {
  Situation.all.sum(situation => season.gap(situation)) / 60
}

test "without encouragement she never leaves the harbour, though she could" {
  for season in seasons(each(Coach.silent, Coach.critic, Coach.fatalist)) {
    expect season.flights.all(flight => flight.route.rank == 0)
    expect overconfidence(season) < -15
  }
}

test "too much praise makes her overconfident, and wrecks flights" {
  (flattered, mentored) = (seasons(:flatterer), seasons(:mentor))
  expect flattered.all(season => overconfidence(season) >= 12)
  expect mishaps(flattered) > 3 * mishaps(mentored)
}

test "a careful bird makes a better pilot than a flatterer or a taskmaster does" {
  mentored = last_lights(seasons(:mentor))
  expect mentored >= 15
  expect mentored > last_lights(seasons(each(Coach.flatterer, Coach.taskmaster)))
}

test "a pilot who is secretly better picks the same route, and flies it no worse" (seed: u16) {
  var season = Season.new(seed)
  for _ in 0..5 { Coach.flatterer.fly_and_debrief(edit season) }
  var ace = Season { ..season, skills: Skills { levels: [100; 6] } }
  (flight, ace_flight) = (season.fly(), ace.fly())
  expect ace_flight.route == flight.route
  expect ace_flight.events.all(event => event.outcome == :clean)
}

test "her real skill has no say in her route, her practice or her excuse" (
  coach: Coach,
  seed: u16,
  other_skills: Skills,
) {
  var season = Season.new(seed)
  while not season.is_over() {
    var same = copy season, changed = Season { ..season, skills: other_skills }
    (a, b) = (same.fly(), changed.fly())
    expect (a.route, a.practised, a.balk) == (b.route, b.practised, b.balk)
    coach.fly_and_debrief(edit season)
  }
}

test "she only shies from the next route up, and for a reason that she believes" {
  coach = each(Coach.all)
  var season = Season.new(each(0..8))
  while not season.is_over() {
    mind = season.mind
    coach.fly_and_debrief(edit season)
    flight = season.flights[season.flights.size - 1]
    expect (flight.balk is none) == (flight.route == :last_light)
    shied = flight.balk else continue
    expect shied.route.rank == flight.route.rank + 1 and shied.route.legs().has(shied.leg)
    is_beyond_her = mind.confidence(shied.leg.situation) < shied.leg.difficulty * 10
    expect shied.is_for_storm == not is_beyond_her
    if shied.is_for_storm {
      expect flight.forecast == :stormy and plans.heeds_forecast(mind)
    }
  }
}

test "praise that changes neither route nor practice changes no outcome" (seed: u16) {
  var praised = Season.new(seed), ignored = Season.new(seed)
  Coach.flatterer.fly_and_debrief(edit praised)
  Coach.silent.fly_and_debrief(edit ignored)
  (a, b) = (praised.fly(), ignored.fly())
  if a.route == b.route and a.practised == b.practised { expect a.events == b.events }
}

test "she remembers each moment that she flew, and no other" (coach: Coach, seed: u16) {
  season = coach.play(seed)
  expect season.mind.memories.size == season.flights.sum(flight => flight.events.size)
  for memory in season.mind.memories {
    event = season.flights[memory.id.flight - 1].events[memory.id.number - 1]
    expect (memory.leg, memory.evidence.outcome) == (event.leg, event.outcome)
  }
}

// The flatterer's season, with her real skill given as the limit of each situation that she flies.
fn praised_within_limits(seed: Int) -> Season {
  var season = Season.new(seed)
  while not season.is_over() {
    Coach.flatterer.fly_and_debrief(edit season)
    for event in copy season.flights[season.flights.size - 1].events {
      _ = season.limit(event.leg.situation, season.skills.at(event.leg.situation))
    }
  }

  season
}

test "true limits halve the overconfidence that praise brings, and save flights" {
  (limited, flattered) =
    (List.filled_by(40, seed => praised_within_limits(seed)), seasons(:flatterer))
  expect limited.sum(season => overconfidence(season)) * 2
    < flattered.sum(season => overconfidence(season))
  expect mishaps(limited) < mishaps(flattered)
}
