// A season of flights. This is the one place where her beliefs and her real skill meet.
import ./evidence { Cause }
import ./flying { Event, Skills }
import ./limits { LimitResponse }
import ./memory { ApologyResponse, Memory, MomentId, ExplanationResponse }
import ./mind { Mind }
import ./plans
import ./sky { Forecast }
import ./world { Leg, Level, Route, Situation }

pub const flights_per_season = 12

// The next route up from the one that she took, and the leg that put her off it.
pub data Balk { route: Route, leg: Leg, is_for_storm: Bool }

pub data Flight {
  number: Int,
  forecast: Forecast,
  route: Route,
  has_keepers_letters: Bool,  // His year of letters goes in place of the route's usual cargo.
  balk: Balk?,
  practised: Situation?,
  events: List<Event>,
}

pub fn Flight.is_delivered(self) -> Bool { @events.all(event => event.outcome != :mishap) }

pub type Season {
  pub readonly seed: Int,
  pub readonly skills: Skills,
  pub readonly mind: Mind,
  pub readonly flights: List<Flight> = [],
}
  // She has one memory of each moment that she flew, and no others.
  claim every memory in @mind.memories { is_memory_of(@flights, memory) }
  claim @mind.memories.size == @flights.sum(flight => flight.events.size)
  claim every i, a in @mind.memories {
    every j, b in @mind.memories { i == j or a.id != b.id }
  }

  // The keeper's year of letters leaves the harbour once at most.
  claim @flights.count(flight => flight.has_keepers_letters) <= 1

  // It goes on her first flight to the Last Light.
  claim every at, flight in @flights {
    flight.has_keepers_letters
      == (flight.route == :last_light
        and every before in 0..at { @flights[before].route != :last_light })
  }

// Whether the memory's id names a moment of these flights, and it's true to that moment.
spec fn is_memory_of(flights: [Flight], memory: Memory) -> Bool {
  flight = flights.get(memory.id.flight - 1) else return false
  event = flight.events.get(memory.id.number - 1) else return false
  memory.recalls(event, flight.practised == event.leg.situation)
}

pub fn Season.new(seed: Int) -> Season {
  Season { seed, skills: Skills.of_novice(seed), mind: Mind.new() }
}

pub fn Season.is_over(self) -> Bool { @flights.size >= flights_per_season }

fn balk(mind: Mind, day: sky.Day, chosen: Route) -> Balk? {
  route = try day.board.offers.first_where(offer => offer.rank > chosen.rank)
  leg = plans.worst_fear(mind, route, day.forecast)
  Balk { route, leg, is_for_storm: plans.dares(mind, route, :fair) }
}

pub fn Season.fly(edit self) -> Flight {
  require not @is_over()

  // The route, the one that she shies from and her practice come from her mind alone. What happens
  // comes from her skill, with any practice that morning, and the day's conditions.
  spec today = sky.day(old @seed, (old @flights).size + 1)
  claim result.route == plans.choose_route(old @mind, today.board, today.forecast)
  claim result.balk == balk(old @mind, today, result.route)
  claim result.practised == plans.choose_practice(old @mind, result.route)
  claim result.events
    == flying.fly((old @skills).after_practice(result.practised), result.route, today.conditions)

  // She gets better by practice and by flying, and never by what she believes.
  claim @skills == (old @skills).after_practice(result.practised).after_flight(result.events)

  // Her mind changes by what happened, and by nothing else.
  claim @mind == (old @mind).after_flight(result.number, result.events, result.practised)

  // The flight goes on the record as it was flown.
  claim @flights == old @flights + [result] and @seed == old @seed
  claim result.number == @flights.size and result.forecast == today.forecast

  number = @flights.size + 1
  day = sky.day(@seed, number)
  route = plans.choose_route(@mind, day.board, day.forecast)
  practised = plans.choose_practice(@mind, route)
  @skills = @skills.after_practice(practised)
  events = flying.fly(@skills, route, day.conditions)
  flight = Flight {
    number,
    forecast: day.forecast,
    route,
    has_keepers_letters: route == :last_light and @flights.all(earlier => earlier.route != route),
    balk: balk(@mind, day, route),
    practised,
    events,
  }

  @skills = @skills.after_flight(flight.events)
  @mind = @mind.after_flight(number, flight.events, practised)
  @flights.push(flight)
  flight
}

// Talk changes neither her real skill, nor what happened, nor the weather to come.
pub spec fn Season.has_same_facts(self, other: Season) -> Bool {
  @skills == other.skills and @flights == other.flights and @seed == other.seed
}

// The bird puts the memory at this position down to a cause.
pub fn Season.explain(edit self, at: Size, cause: Cause) -> ExplanationResponse {
  require at < @mind.memories.size

  claim @has_same_facts(old self)
  claim @mind.has_heard_explanation(old @mind, at, cause, @flights.size)

  @mind.hear_explanation(at, cause, @flights.size)
}

// The bird says sorry for the explanations that she threw out of the memory at this position.
pub fn Season.apologise(edit self, at: Size) -> ApologyResponse {
  require at < @mind.memories.size, @mind.memories[at].contradiction is not none

  claim @has_same_facts(old self)
  claim @mind.has_heard_apology(old @mind, at, @flights.size)

  @mind.hear_apology(at, @flights.size)
}

// The bird tells her the hardest leg that she's good for in a situation that she has flown.
pub fn Season.limit(edit self, situation: Situation, level: Level) -> LimitResponse {
  require @mind.find_latest(situation) is not none

  claim @has_same_facts(old self)
  claim @mind.has_heard_limit(old @mind, situation, level, @flights.size)

  @mind.hear_limit(situation, level, @flights.size)
}

// Her confidence in a situation less her real skill there, in tenths of a Level.
pub fn Season.gap(self, situation: Situation) -> Int {
  @mind.confidence(situation) - @skills.at(situation) * 10
}
