// The one way that tests type at the game. A script is its lines, separated by semicolons.
import random
import ./coaches { Coach, start_of_latest_flight }
import ./evidence { Cause }
import ./game { Game }
import ./plans
import ./season { Season }
import ./world { Level, Route, Situation }

// Pieces of scripts.
pub const praise = "1 skill; 2 skill; 3 skill"
pub const slip = "1 skill; 1 luck"

// In season 1, her next flight outgrows the second of these limits.
pub const two_limits = "fly; {praise}; limit engine 11; limit crosswind 12; fly; {praise}; fly"

pub data Screen {
  lines: List<Text>,
  rows: List<Text>,  // The same, without the blank ones and with single spaces between words.
}

// All of it, with its wrapping undone.
pub fn Screen.prose(self) -> Text { @rows.join(" ") }

pub type Sitting { pub readonly game: Game }

// A new game, with the script already typed.
pub fn Sitting.new(seed: Int, script: Str = "") -> Sitting {
  var sitting = Sitting { game: Game.new(seed) }
  expect sitting.game.season == Season.new(seed)
  _ = sitting.say(script)
  sitting
}

// Types the script, and returns all that's printed in answer.
pub fn Sitting.say(edit self, script: Str) -> Screen {
  var lines = List<Text>()
  for line in script.split(';') { lines.extend(@game.respond(line).lines) }
  Screen {
    lines,
    rows: lines.filter(line => not line.is_blank()).map(line => line.words().list().join(" ")),
  }
}

// The same, but the game then forgets it.
pub fn Sitting.ask(self, script: Str) -> Screen {
  var trial = copy self
  trial.say(script)
}

// Types the script, and checks that it does just what `directly` does to a twin of the season.
fn Sitting.say_beside(edit self, script: Str, directly: fn(edit Season)) -> Screen {
  var twin = copy @game.season
  directly(edit twin)
  screen = @say(script)
  expect @game.season == twin
  screen
}

// Returns the report of the next flight. After every second one, her letter has to be still unsent.
pub fn Sitting.fly(edit self) -> Screen {
  flown = @game.season.flights.size
  if flown > 0 and flown % 2 == 0 {
    _ = @say_beside("fly", (edit _twin) => {})
  }

  @say_beside("fly", (edit twin) => { _ = twin.fly() })
}

pub fn Sitting.explain(edit self, at: Size, cause: Cause) -> Screen {
  id = @game.season.mind.memories[at].id
  @say_beside("{id} {cause.name}", (edit twin) => { _ = twin.explain(at, cause) })
}

pub fn Sitting.limit(edit self, situation: Situation, level: Level) -> Screen {
  @say_beside("limit {situation.noun} {level}", (edit twin) => { _ = twin.limit(situation, level) })
}

pub fn Sitting.apologise(edit self, at: Size) -> Screen {
  id = @game.season.mind.memories[at].id
  @say_beside("sorry {id}", (edit twin) => { _ = twin.apologise(at) })
}

// The coach explains the latest flight. If the seed is odd, it also has second thoughts about some
// moment, which may repeat, add to or contradict what it said.
pub fn Sitting.debrief(edit self, coach: Coach) {
  (evening, count) = (@game.season.flights.size, @game.season.mind.memories.size)
  for at in start_of_latest_flight(@game.season)..count {
    cause = coach.explanation(@game.season, @game.season.mind.memories[at]) else continue
    _ = @explain(at, cause)
  }

  if @game.season.seed % 2 == 1 {
    var rng = random.stream(@game.season.seed, 100 + evening)
    _ = @explain(rng.below(count), Cause.all[rng.below(4)])
  }
}

// The entries of `why trust`. Their figures have to add up to her trust, and to what the page says.
pub fn Sitting.trust_entries(self) -> List<Text> {
  prose = @ask("why trust").prose()
  entries = prose.split_text(". ")
    .filter(sentence => sentence.contains(" Of "))
    .map(entry => "{entry.trim_suffix(".")}.")
  total = 80 + entries.sum(entry => entry.cut(' ').0.to_int() else panic("no figure"))
  expect total == @game.season.mind.trust
  expect prose.contains("Her trust began at 80, and is now {total}.")
  entries
}

// The first two pilots start well, and the others badly.
pub const sample_seeds: List<Int> = [2, 3, 4, 7]

// The sitting as it stands before the first flight, and at the end of each evening's talk.
pub fn evenings(coach: Coach, seed: Int) -> List<Sitting> {
  var sitting = Sitting(seed)
  var all: List<Sitting> = [sitting]
  while not sitting.game.season.is_over() {
    _ = sitting.fly()
    sitting.debrief(coach)
    all.push(sitting)
  }

  all
}

// Reads a printed figure, such as -12.3, as a count of tenths.
pub fn read_tenths(word: Str) -> Int? {
  (_, some(fraction)) = word.cut('.') else return none
  if fraction.size != 1 { return none }
  ((try word.to_float()) * 10.0).round().to_int()
}

// The evenings of one season. A test that calls this is run for each coach and sample seed.
pub fn a_season() -> List<Sitting> { evenings(each(Coach.all), each(sample_seeds)) }

test "those seasons reach every state that changes what's printed" {
  minds = Coach.all
    .flat_map(coach => sample_seeds.map(seed => evenings(coach, seed)))
    .flat_map(season => season.map(sitting => sitting.game.season.mind))
  expect minds.any(mind => Situation.all.any(situation => mind.confidence(situation) < 0))
  expect minds.any(mind => Route.all.any(route => {
    route.rank > 0 and plans.dares(mind, route, :fair) != plans.dares(mind, route, :stormy)
  }))

  expect minds.any(
    mind => plans.thinks_worth_practising(mind, :fog)
      and not plans.thinks_worth_practising(mind, :ice)
  )
  expect minds.any(mind => mind.memories.any(memory => memory.remarks.size == 2))
  expect minds.any(mind => mind.memories.any(memory => memory.contradiction is not none))
  expect minds.any(mind => mind.trust == 0) and minds.any(mind => mind.trust == 100)
}
