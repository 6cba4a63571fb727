import ./coaches { Coach }

fn seasons(coach: Coach) -> List<Season> { List.filled_by(40, seed => coach.play(seed)) }

fn mishaps(played: [Season]) -> Int {
  played.sum(season => season.flights.count(flight => not flight.is_delivered()))
}

fn last_lights(played: [Season]) -> Int {
  played.count(season => season.flights.any(f => f.route == :last_light and f.is_delivered()))
}

test "without encouragement she never leaves the harbour, though she could" {
  for season in seasons(each(Coach.silent, Coach.critic, Coach.fatalist)) {
    expect season.flights.all(flight => flight.route.rank == 0)
    expect season.overconfidence() < -15
  }
}

test "too much praise makes her overconfident, and wrecks flights" {
  (flattered, mentored) = (seasons(:flatterer), seasons(:mentor))
  expect flattered.all(season => season.overconfidence() >= 12)
  expect mishaps(flattered) > 3 * mishaps(mentored)
}

test "a careful bird makes a better pilot than a flatterer or a taskmaster does" {
  mentored = last_lights(seasons(:mentor))
  expect mentored >= 15
  expect mentored > last_lights(seasons(each(Coach.flatterer, Coach.taskmaster)))
}

test "a pilot who is secretly better picks the same route, and flies it no worse" (seed: u16) {
  var season = Season.new(seed)
  for _ in 0..5 { Coach.flatterer.fly_and_debrief(edit season) }
  var ace = Season { ..season, skills: Skills { levels: [100; 6] } }
  (flight, ace_flight) = (season.fly(), ace.fly())
  expect ace_flight.route == flight.route
  expect ace_flight.events.all(event => event.outcome == :clean)
}

test "praise that changes neither route nor practice changes no outcome" (seed: u16) {
  var praised = Season.new(seed), ignored = Season.new(seed)
  Coach.flatterer.fly_and_debrief(edit praised)
  Coach.silent.fly_and_debrief(edit ignored)
  (a, b) = (praised.fly(), ignored.fly())
  if a.route == b.route and a.practised == b.practised { expect a.events == b.events }
}

test "she remembers each moment that she flew, and no other" (coach: Coach, seed: u16) {
  season = coach.play(seed)
  expect season.mind.memories.size == season.flights.sum(flight => flight.events.size)
  for memory in season.mind.memories {
    event = season.flights[memory.id.flight - 1].events[memory.id.number - 1]
    expect (memory.leg, memory.evidence.outcome) == (event.leg, event.outcome)
  }
}
