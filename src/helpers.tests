// Ways for tests to give her a past.
import ./evidence { Cause, Evidence }
import ./flying { Event, Outcome }
import ./limits { LimitResponse }
import ./memory { Memory, MomentId }
import ./mind { Mind }
import ./page { capitalized }
import ./sky { Conditions, Weather }
import ./world { Leg, Level, Situation }

// An everyday moment in fog, of which nothing has been said.
pub fn remembered(evidence: Evidence, first_thought: Cause) -> Memory {
  leg = Leg { situation: :fog, difficulty: 20, place: "in the Narrows" }
  Memory.new(MomentId { flight: 1, number: 1 }, leg, evidence, 100, first_thought)
}

// She lives through one more moment, as a flight of its own.
pub fn live(edit mind: Mind, situation: Situation, outcome: Outcome, weather: Weather = :ordinary) {
  live_at(edit mind, situation, 20, outcome, Conditions { weather, luck: :even })
}

// The same, on a leg of any difficulty and in any conditions.
pub fn live_at(
  edit mind: Mind,
  situation: Situation,
  difficulty: Level,
  outcome: Outcome = :clean,
  conditions: Conditions = Conditions { weather: :ordinary, luck: :even },
) {
  leg = Leg { situation, difficulty, place: "in the Narrows" }
  event = Event { leg, conditions, skill: 20, outcome }
  mind.remember(MomentId { flight: mind.memories.size + 1, number: 1 }, event, false)
}

pub fn tell_limit(edit mind: Mind, situation: Situation, level: Level) -> LimitResponse {
  mind.hear_limit(situation, level, mind.memories.size)
}

pub fn explain_latest(edit mind: Mind, cause: Cause) {
  _ = mind.hear_explanation(mind.memories.size - 1, cause, mind.memories.size)
}

pub type Step = live(Situation, Outcome, Weather) | explain(u8, Cause)

pub fn mind_after(steps: [Step]) -> Mind {
  var mind = Mind.new()
  for step in steps {
    match step {
      :live(situation, outcome, weather) => live(edit mind, situation, outcome, weather)
      :explain(pick, cause) => if mind.memories.size > 0 {
        _ = mind.hear_explanation(Int(pick) % mind.memories.size, cause, mind.memories.size)
      }
    }
  }

  mind
}

// What `why` or `log` has to say of a memory: the moment, her thought, and each explanation.
pub fn record_of(memory: Memory) -> List<Text> {
  Memory { id, leg, evidence, first_thought, .. } = memory
  var lines: List<Text> = [
    "{id.flight}.{id.number} {capitalized(leg.situation.name)} {leg.place}: {evidence.outcome.label}.",
    "she put it down to {first_thought.name}",
  ]

  for remark in memory.remarks {
    lines.push(
      "after flight {remark.evening} you said {remark.cause.name}, and she believed it {remark.credence}%"
    )
  }

  if memory.contradiction is some(clash) {
    lines.push("after flight {clash.evening} you said {clash.cause.name}, and she threw it all out")
  }

  lines
}
