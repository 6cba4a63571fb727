import ./coaches { Coach }

table usual_result(coach: Coach) -> Portrait {
  :silent or :critic       => :timid
  :flatterer or :apologist => :cocky
  :fatalist                => :superstitious
  :taskmaster              => :driven
  :weather_bore            => :weather_bound
  :mentor                  => :steady
}

test "each kind of bird usually makes its own kind of pilot" {
  coach = each(Coach.all)
  portraits = List.filled_by(40, seed => of(coach.play(seed)))
  expect portraits.count(portrait => portrait == usual_result(coach)) > 20
}
