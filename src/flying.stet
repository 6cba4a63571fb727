// How flights really go, and how she really improves. This module knows nothing of her beliefs.
import random
import ./sky { Conditions }
import ./world { Leg, Level, Route, Situation, likeness }

// From worst to best. A mishap ends the flight, and the mail doesn't get through.
pub table Outcome | went_well: Bool | label: Str {
  mishap          | false           | "a mishap"
  botched         | false           | "botched"
  scraped         | true            | "scraped through"
  clean           | true            | "cleanly flown"
}

// A moment of a flight, as it really was.
pub data Event { leg: Leg, conditions: Conditions, skill: Level, outcome: Outcome }

pub fn outcome(skill: Level, difficulty: Level, conditions: Conditions) -> Outcome {
  claim result.went_well == (skill + conditions.weather.help + conditions.luck.help >= difficulty)

  // The conditions alone never wreck a pilot who is equal to the leg, unless both turn on her.
  claim if result == :mishap and skill >= difficulty {
    conditions.weather == :foul and conditions.luck == :bad
  }

  margin = skill + conditions.weather.help + conditions.luck.help - difficulty
  if margin >= 8 { return :clean }
  if margin >= 0 { return :scraped }
  if margin >= -12 { :botched } else { :mishap }
}

pub proof fn more_skill_never_hurts(low: Level, high: Level, difficulty: Level, met: Conditions) {
  require low <= high

  claim Int(outcome(low, difficulty, met)) <= Int(outcome(high, difficulty, met))
}

pub data Skills { levels: [Level; 6] }

// Each season's pilot has different gifts, and all of them are greater than she thinks.
pub fn Skills.of_novice(seed: Int) -> Skills {
  var rng = random.stream(seed, 0), levels: [Level; 6] = [0; 6]
  for edit level in levels { level = 17 + rng.below(9) }
  Skills { levels }
}

pub fn Skills.at(self, situation: Situation) -> Level { @levels[Int(situation)] }

// She gains `step` twice in this situation and once in its cousin, up to the top of the scale.
fn Skills.improve(edit self, situation: Situation, step: Level) {
  for other in Situation.all {
    @levels[Int(other)] = min(@at(other) + step * likeness(situation, other), 100)
  }
}

pub fn Skills.after_practice(self, practised: Situation?) -> Skills {
  claim every situation: Situation {
    gain = if practised == situation { 8 } else if practised == situation.cousin { 4 } else { 0 }
    result.at(situation) == min(@at(situation) + gain, 100)
  }

  var skills = self
  if practised is some(situation) { skills.improve(situation, 4) }
  skills
}

// A leg that's far too easy teaches nothing, and a failure only shows her what to practise.
fn Skills.learn_from(edit self, event: Event) {
  if not event.outcome.went_well or event.skill - event.leg.difficulty > 20 { return }
  @improve(event.leg.situation, 1)
}

pub fn Skills.after_flight(self, events: [Event]) -> Skills {
  // She never gets worse, and only gets better at the sort of thing that went well.
  claim every situation: Situation { result.at(situation) >= @at(situation) }
  claim every situation: Situation {
    result.at(situation) == @at(situation) or any event in events {
      event.outcome.went_well and likeness(event.leg.situation, situation) > 0
    }
  }

  var skills = self
  for event in events { skills.learn_from(event) }
  skills
}

// Returns the flight's moments in order.
pub fn fly(skills: Skills, route: Route, conditions: [Conditions; 3]) -> List<Event> {
  claim 1 <= result.size <= 3
  claim result.size == 3 or result[result.size - 1].outcome == :mishap
  claim every at, event in result { event.outcome != :mishap or at == result.size - 1 }
  claim every at, event in result {
    event.conditions == conditions[at] and event.skill == skills.at(event.leg.situation)
  }

  claim every at, event in result {
    event.leg == route.legs()[at]
      and event.outcome
        == outcome(skills.at(event.leg.situation), event.leg.difficulty, conditions[at])
  }

  var events = List<Event>()
  for at, leg in route.legs() {
    skill = skills.at(leg.situation)
    how = outcome(skill, leg.difficulty, conditions[at])
    events.push(Event { leg, conditions: conditions[at], skill, outcome: how })
    if how == :mishap { break }
  }

  events
}
