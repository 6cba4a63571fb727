// Plays the game by typing, beside a twin season that's told the same things directly. A test can
// then set what's printed beside what's so.
import random
import ./coaches { Coach }
import ./evidence { Cause }
import ./game { Game }
import ./season { Season }
import ./world { Level, Situation }

pub data Screen {
  lines: List<Text>,
  rows: List<Text>,  // The same, without the blank ones and with single spaces between words.
}

// All of it, with its wrapping undone.
pub fn Screen.prose(self) -> Text { @rows.join(" ") }

pub type Sitting { game: Game, pub readonly twin: Season }

pub fn Sitting.new(seed: Int) -> Sitting {
  Sitting { game: Game.new(seed), twin: Season.new(seed) }
}

// The answer to a line, which is then forgotten.
pub fn Sitting.ask(self, line: Str) -> Screen {
  var game = copy @game
  screen(game.respond(line).lines)
}

fn screen(lines: [Text]) -> Screen {
  Screen {
    lines,
    rows: lines.filter(line => not line.is_blank()).map(line => line.words().list().join(" ")),
  }
}

// Returns the report of the next flight.
pub fn Sitting.fly(edit self) -> Screen {
  flown = @twin.flights.size
  if flown > 0 and flown % 2 == 0 { _ = @game.respond("fly") }  // This is her letter.
  _ = @twin.fly()
  screen(@game.respond("fly").lines)
}

pub fn Sitting.explain(edit self, at: Size, cause: Cause) -> Screen {
  _ = @twin.explain(at, cause)
  screen(@game.respond("{@twin.mind.memories[at].id} {cause.name}").lines)
}

pub fn Sitting.limit(edit self, situation: Situation, level: Level) -> Screen {
  _ = @twin.limit(situation, level)
  screen(@game.respond("limit {situation.noun} {level}").lines)
}

pub fn Sitting.apologise(edit self, at: Size) -> Screen {
  _ = @twin.apologise(at)
  screen(@game.respond("sorry {@twin.mind.memories[at].id}").lines)
}

// The coach explains the latest flight. If the seed is odd, it also has second thoughts about some
// moment, which may repeat, add to or contradict what it said.
pub fn Sitting.debrief(edit self, coach: Coach) {
  (evening, count) = (@twin.flights.size, @twin.mind.memories.size)
  for at in count - @twin.flights[evening - 1].events.size..count {
    cause = coach.explanation(@twin, @twin.mind.memories[at]) else continue
    _ = @explain(at, cause)
  }

  if @twin.seed % 2 == 1 {
    var rng = random.stream(@twin.seed, 100 + evening)
    _ = @explain(rng.below(count), Cause.all[rng.below(4)])
  }
}

// The first two pilots start well, and the others badly.
pub const sample_seeds: List<Int> = [2, 3, 4, 7]

// The sitting as it stands before the first flight, and at the end of each evening's talk.
pub fn evenings(coach: Coach, seed: Int) -> List<Sitting> {
  var sitting = Sitting.new(seed)
  var all: List<Sitting> = [sitting]
  while not sitting.twin.is_over() {
    _ = sitting.fly()
    sitting.debrief(coach)
    all.push(sitting)
  }

  all
}

// Reads a printed figure, such as -12.3, as a count of tenths.
pub fn read_tenths(word: Str) -> Int? {
  (_, some(fraction)) = word.cut('.') else return none
  if fraction.size != 1 { return none }
  ((try word.to_float()) * 10.0).round().to_int()
}
