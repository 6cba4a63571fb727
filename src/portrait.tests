import ./coaches { Coach }

table usual_result(coach: Coach) -> Portrait {
  :silent or :critic       => :timid
  :flatterer or :apologist => :cocky
  :fatalist                => :superstitious
  :taskmaster              => :driven
  :weather_bore            => :weather_bound
  :mentor                  => :steady
}

test "each kind of bird usually makes its own kind of pilot" {
  coach = each(Coach.all)
  portraits = List.filled_by(40, seed => of(coach.play(seed)))
  expect portraits.count(portrait => portrait == usual_result(coach)) > 20
}

test "remarks that she has thrown out don't make her superstitious" {
  var season = Coach.fatalist.play(2)
  expect of(season) == :superstitious
  for at in 0..season.mind.memories.size { _ = season.explain(at, :skill) }
  expect of(season) == :timid
}
