// What each day brings. It's all drawn from the season's seed before she chooses a route, so two
// seasons with one seed have the same weather, whatever the bird says.
import random
import ./world { Route }

pub type Forecast = fair | unsettled | stormy

// `help` is added to her real skill.
pub table Weather | help: Int {
  kind            | 9
  ordinary        | 0
  foul            | -12
}

pub table Luck | help: Int {
  good         | 7
  even         | 0
  bad          | -7
}

// What one leg of a flight meets. The bird sees every fluke, but she misses some.
pub data Conditions { weather: Weather, luck: Luck, is_fluke_hidden: Bool = false }

// The routes with mail waiting. She has to take `duty` if she dares none of the others.
pub data Board { duty: Route, offers: List<Route> }

pub data Day { forecast: Forecast, board: Board, conditions: [Conditions; 3] }

table weather_for(forecast: Forecast, percentile: Int) -> Weather {
  :fair      | 0..=44  => :kind
  :fair      | 45..=94 => :ordinary
  :unsettled | 0..=19  => :kind
  :unsettled | 20..=74 => :ordinary
  :stormy    | 0..=34  => :ordinary
  _          | _       => :foul
}

table luck_for(percentile: Int) -> Luck {
  0..=14  => :good
  15..=29 => :bad
  else    => :even
}

fn draw_conditions(edit rng: random.Rng, forecast: Forecast) -> Conditions {
  weather = weather_for(forecast, rng.below(100))
  luck = luck_for(rng.below(100))
  Conditions { weather, luck, is_fluke_hidden: rng.below(3) == 0 }
}

// The two routes of a rank take turns, so that she meets every situation in any two days.
fn board_for(number: Int) -> Board {
  if number % 2 == 1 {
    Board { duty: :harbour_round, offers: [:cannery, :three_widows, :cape_sorrow, :last_light] }
  } else {
    Board { duty: :sheep_island, offers: [:chapel_sound, :whalers_deep, :glacier_bay, :last_light] }
  }
}

// Returns the day of the flight with this number.
pub fn day(seed: Int, number: Int) -> Day {
  var rng = random.stream(seed, number)
  forecast = Forecast.all[rng.below(Forecast.all.size)]
  conditions = [
    draw_conditions(edit rng, forecast),
    draw_conditions(edit rng, forecast),
    draw_conditions(edit rng, forecast),
  ]

  Day { forecast, board: board_for(number), conditions }
}

test "every board has one route of each rank" {
  board = day(1, each(1..=12)).board
  expect board.duty.rank == 0
  expect board.offers.map(route => route.rank) == [1, 2, 3, 4]
}

test "a stormy forecast is worth heeding" {
  days = List.filled_by(300, seed => day(seed, 1))
  foul_legs = Forecast.all.map(forecast => {
    days.filter(d => d.forecast == forecast).sum(d => d.conditions.count(c => c.weather == :foul))
  })

  expect foul_legs[0] * 2 < foul_legs[1] and foul_legs[1] * 2 < foul_legs[2]
}

test "flukes are as often good as bad, and she misses a third of them" {
  legs = List.filled_by(1000, seed => day(seed, 1)).flat_map(d => d.conditions.map(c => c))
  for luck in [Luck.good, Luck.bad] {
    flukes = legs.filter(c => c.luck == luck)
    expect 400 <= flukes.size <= 500
    expect 28 <= flukes.count(c => c.is_fluke_hidden) * 100 / flukes.size <= 38
  }
}

test "no day of a season always repeats another" {
  (a, b) = (each(1..=12), each(1..=12))
  repeats = List.filled_by(20, seed => day(seed, a).conditions == day(seed, b).conditions)
  expect repeats.all(is_same => is_same) == (a == b)
}
