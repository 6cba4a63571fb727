import ./coaches { Coach }
import ./sittings { Sitting, evenings, read_tenths }

test "the ending sets each belief beside her real skill in the same situation" {
  sitting = evenings(each(Coach.all), each(0..8))[12]
  (season, rows) = (sitting.twin, sitting.ask("fly").rows)
  header = rows.find("she believes the truth") else panic("no table")
  for at, situation in Situation.all {
    [name, believed, truth] = rows[header + 1 + at].words().list() else panic("not three columns")
    expect name == situation.name
    expect read_tenths(believed) == season.mind.confidence(situation)
    expect read_tenths(truth) == season.skills.levels[at] * 10
  }
}

test "the ending tells what became of the mail, and of her" {
  sitting = evenings(each(Coach.all), each(0..8))[12]
  (flights, prose) = (sitting.twin.flights, sitting.ask("fly").prose())
  delivered =
    flights.filter(flight => flight.events.size == 3 and flight.events[2].outcome != :mishap)
  expect prose.contains("The mail got through on {delivered.size} of 12 flights.")
  if delivered.first_where(flight => flight.route == :last_light) is some(first) {
    expect prose.contains("got his letters, on flight {first.number}.")
  } else if flights.any(flight => flight.route == :last_light) {
    expect prose.contains("the keeper's letters are at the bottom of the sea")
  } else {
    expect prose.contains("She never tried for the Last Light")
  }

  expect prose.contains(epilogue(portrait.of(sitting.twin)))
}

test "praise for fog alone doesn't pass for knowing herself" {
  var sitting = Sitting.new(42)
  while not sitting.twin.is_over() {
    first = sitting.twin.mind.memories.size
    _ = sitting.fly()
    for at in first..sitting.twin.mind.memories.size {
      memory = sitting.twin.mind.memories[at]
      if memory.went_well() and memory.leg.situation is :fog | :navigation {
        _ = sitting.explain(at, :skill)
      }
    }
  }

  prose = sitting.ask("fly").prose()
  expect prose.contains("fog 98.0 32.0")
  expect not prose.contains("She knows about what she can do")
  expect prose.contains("My dear little Dot,")
}
