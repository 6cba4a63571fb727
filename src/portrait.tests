import ./coaches { Coach }
import ./sittings { Sitting, praise }

table usual_result(coach: Coach) -> Portrait {
  :silent or :critic       => :timid
  :flatterer or :apologist => :cocky
  :fatalist                => :superstitious
  :taskmaster              => :driven
  :weather_bore            => :weather_bound
  :mentor                  => :steady
}

test "each kind of bird usually makes its own kind of pilot" {
  coach = each(Coach.all)
  portraits = List.filled_by(40, seed => of(coach.play(seed)))
  expect portraits.count(portrait => portrait == usual_result(coach)) > 20
}

test "remarks that she has thrown out don't make her superstitious" {
  var season = Coach.fatalist.play(2)
  expect of(season) == :superstitious
  for at in 0..season.mind.memories.size { _ = season.explain(at, :skill) }
  expect of(season) == :timid
}

test "praise for fog alone doesn't pass for knowing herself" {
  var sitting = Sitting(42)
  while not sitting.game.season.is_over() {
    first = sitting.game.season.mind.memories.size
    _ = sitting.fly()
    for at in first..sitting.game.season.mind.memories.size {
      memory = sitting.game.season.mind.memories[at]
      if memory.went_well() and memory.leg.situation is :fog | :navigation {
        _ = sitting.explain(at, :skill)
      }
    }
  }

  prose = sitting.ask("fly").prose()
  expect prose.contains("fog 98.0 32.0")
  expect not prose.contains("She knows about what she can do")
  expect prose.contains("My dear little Dot,")
}

test "errors in opposite directions don't pass for knowing herself" {
  evenings = [
    "fly; 1 skill; fly; {praise}; fly",
    "fly; 3 skill; fly; {praise}; fly",
    "fly; 1 skill; 3 skill; fly; {praise}; fly",
    "fly; 1 skill; 2 skill; fly; 1 skill; 3 skill; fly",
    "fly; {praise}; fly; 2 skill; fly",
    "fly; {praise}; fly",
  ]

  var sitting = Sitting(172, evenings.join("; "))
  last = sitting.say("fly").prose()
  expect last.contains("swell 48.4 29.0 fog 0.6 25.0") and last.contains("ice 55.0 35.0")
  expect last.contains("She believes every kind thing that you ever said")
  shown = sitting.say("letters").prose()
  expect shown.count("My dear little Dot,") == 2
  expect shown.contains("after flight 10 == My dear little Dot,")
  expect shown.contains("after flight 12 == My dear little Dot,")
}

test "she's timid when she's far out both ways, and under on the whole" {
  var sitting = Sitting(9, "fly; {praise}; fly; 2 skill; 3 skill")
  letter = sitting.say("fly").prose()
  expect letter.contains("after flight 2 == Dear Dot,")
  expect letter.contains("ask for the licence back") and letter.contains("Sorry to go on so.")
}

test "a season of praise and limits ends with a pilot who knows herself" {
  evenings = [
    "fly; 1 skill; 2 skill; 3 effort",
    "fly; 1 skill",
    "fly; fly; 1 skill; limit engine 22; 2 skill; limit fog 23; 3 effort",
    "fly; 1 skill; limit navigation 23; 2 skill; limit ice 22; 3 effort",
    "fly; fly; 1 effort; limit fog 27; 2 skill; limit ice 34; 3 effort",
    "fly; 1 effort; limit navigation 27",
    "fly; fly; 1 effort; limit fog 35; 2 effort; limit ice 34; 3 skill; limit crosswind 37",
    "fly; 1 effort; limit navigation 37; 2 effort; limit engine 26",
    "fly; fly; 1 effort; limit engine 36; 2 effort; limit fog 47; 3 skill; limit swell 45",
    "fly; limit navigation 44; 2 effort; limit ice 47; 3 skill; limit crosswind 45",
    "fly; fly; 1 effort; limit navigation 57; 2 skill; limit ice 53; 3 effort; limit swell 47",
    "fly; 1 skill; limit navigation 57; 2 skill; limit ice 53; 3 effort; limit swell 55",
  ]

  var sitting = Sitting(1, evenings.join("; "))
  last = sitting.say("fly").prose()
  expect last.contains("I'm good for 55 with swell landings, and no more. I try to remember it.")
  expect last.contains("She knows about what she can do, and what she can't.")
  expect last.contains(
    "crosswind 58.9 61.0 swell 62.8 58.0 fog 59.6 54.0 navigation 63.8 57.0 ice 70.9 53.0 engine 44.0 45.0"
  )
  expect sitting.say("why ice")
    .prose()
    .contains(
      "The limit that you set on 12.2: -33.1 after flight 12 you said ice limit 53, and she believed it 65% = 70.9 in all."
    )
}
