import ./coaches { Coach }
import ./sittings { evenings, read_tenths }

test "the ending sets each belief beside her real skill in the same situation" {
  sitting = evenings(each(Coach.all), each(0..8))[12]
  (season, rows) = (sitting.twin, sitting.ask("fly").rows)
  header = rows.find("she believes the truth") else panic("no table")
  for at, situation in Situation.all {
    [name, believed, truth] = rows[header + 1 + at].words().list() else panic("not three columns")
    expect name == situation.name
    expect read_tenths(believed) == season.mind.confidence(situation)
    expect read_tenths(truth) == season.skills.levels[at] * 10
  }
}

test "the ending tells what became of the mail, and of her" {
  sitting = evenings(each(Coach.all), each(0..8))[12]
  (flights, prose) = (sitting.twin.flights, sitting.ask("fly").prose())
  delivered =
    flights.filter(flight => flight.events.size == 3 and flight.events[2].outcome != :mishap)
  expect prose.contains("The mail got through on {delivered.size} of 12 flights.")
  if delivered.first_where(flight => flight.route == :last_light) is some(first) {
    expect prose.contains("got his letters, on flight {first.number}.")
  } else if flights.any(flight => flight.route == :last_light) {
    expect prose.contains("the keeper's letters are at the bottom of the sea")
  } else {
    expect prose.contains("She never tried for the Last Light")
  }

  expect prose.contains(epilogue(portrait.of(sitting.twin)))
}
