// Takes a belief apart into the moments and remarks that it came from.
import ./evidence { Cause }
import ./memory { ExplanationContradiction, Memory, Remark }
import ./mind { Mind, carried }
import ./plans { share_near }
import ./world { Situation, likeness }

pub type Source = own_thought | remark(Remark) | contradiction(ExplanationContradiction)

// What one thought or remark added to her confidence, in tenths of a Level.
pub data Influence { source: Source, amount: Int }

spec fn is_on_record(memory: Memory, source: Source) -> Bool {
  match source {
    :own_thought => true
    :remark(remark) => memory.remarks.has(remark)
    :contradiction(clash) => memory.contradiction == clash
  }
}

// How one memory bears on her confidence in a situation, in the order that it happened.
pub fn influences(memory: Memory, situation: Situation) -> List<Influence> {
  claim result.sum(each => each.amount) == carried(memory.lesson(), memory.leg.situation, situation)
  claim every influence in result { is_on_record(memory, influence.source) }

  from = memory.leg.situation
  var so_far = carried(memory.lesson_after(0), from, situation)
  var found: List<Influence> = [Influence { source: :own_thought, amount: so_far }]
  for at, remark in memory.remarks {
    invariant so_far == carried(memory.lesson_after(at), from, situation)
    invariant found.sum(each => each.amount) == so_far

    now = carried(memory.lesson_after(at + 1), from, situation)
    found.push(Influence { source: :remark(remark), amount: now - so_far })
    so_far = now
  }

  if memory.contradiction is some(clash) {
    amount = carried(memory.lesson(), from, situation) - so_far
    found.push(Influence { source: :contradiction(clash), amount })
  }

  found
}

pub data Root { memory: Memory, influences: List<Influence> }

// Every memory that her confidence in a situation rests on, before a limit takes anything off.
pub fn roots(mind: Mind, situation: Situation) -> List<Root> {
  spec total = result.sum(root => root.influences.sum(each => each.amount))
  claim total - (mind.deduction(situation)?.amount else 0) == mind.confidence(situation)
  claim every root in result {
    mind.memories.has(root.memory)
      and every influence in root.influences { is_on_record(root.memory, influence.source) }
  }

  var found = List<Root>()
  for memory in mind.memories {
    if likeness(memory.leg.situation, situation) > 0 {
      found.push(Root { memory, influences: influences(memory, situation) })
    }
  }

  found
}

// Her way of putting successes, or failures, down to a cause before the bird has spoken.
pub data Habit { went_well: Bool, cause: Cause }

// Whether she believed a remark at all, and didn't throw it out on the evening that it was made.
spec fn was_kept(memory: Memory, remark: Remark) -> Bool {
  remark.credence != 0
    and not (memory.contradiction is some(clash) and clash.evening == remark.evening)
}

// Whether, after this evening, she flew a moment that bears on the situation and showed the habit.
spec fn shows_later(mind: Mind, situation: Situation, habit: Habit, evening: Int) -> Bool {
  any memory in mind.memories {
    (memory.leg.situation == situation or memory.leg.situation.cousin == situation)
      and memory.went_well() == habit.went_well
      and memory.first_thought == habit.cause
      and memory.id.flight > evening
  }
}

// The moments, in any situation, where a remark fed a habit behind her confidence in this one.
pub fn habit_roots(mind: Mind, situation: Situation, habit: Habit) -> List<Memory> {
  // A remark that she believed at all, and kept overnight, is never hidden if the habit then
  // showed.
  claim every memory in mind.memories {
    every remark in memory.remarks {
      if memory.went_well() == habit.went_well
          and remark.cause == habit.cause
          and was_kept(memory, remark)
          and shows_later(mind, situation, habit, remark.evening) {
        result.has(memory)
      }
    }
  }

  // Nothing is named for a remark that wasn't made, didn't count or came too late.
  claim every memory in result {
    mind.memories.has(memory)
      and memory.went_well() == habit.went_well
      and any remark in memory.remarks {
        remark.cause == habit.cause
          and was_kept(memory, remark)
          and shows_later(mind, situation, habit, remark.evening)
      }
  }

  same_kind = mind.memories.filter(memory => memory.went_well() == habit.went_well)
  showings = same_kind.filter(memory => {
    memory.first_thought == habit.cause and likeness(memory.leg.situation, situation) > 0
  })

  latest = showings.max_by(memory => memory.id.flight) else return []
  same_kind.filter(memory => memory.remarks.any(remark => {
    remark.cause == habit.cause
      and remark.evening < latest.id.flight
      and remark.credence > 0
      and memory.contradiction?.evening != remark.evening
  }))
}

// The successes, or the failures, that she puts down to a cause in any part.
pub fn cause_roots(mind: Mind, cause: Cause, went_well: Bool) -> List<Memory> {
  spec total = result.sum(memory => memory.weight(cause))
  claim total == mind.weight(cause, went_well)
  claim every memory in result {
    mind.memories.has(memory) and memory.went_well() == went_well
  }

  // Her respect for the storm cone rests on these failures, and on nothing else.
  claim if cause == :weather and not went_well { plans.heeds_forecast(mind) == (total >= 100) }

  mind.memories.filter(memory => memory.went_well() == went_well and memory.weight(cause) > 0)
}

// Every memory that bears on what she thinks is worth drilling.
pub fn drilling_roots(mind: Mind) -> List<Memory> {
  claim every memory in result { mind.memories.has(memory) }
  claim every situation: Situation {
    effort = result.sum(memory => share_near(memory, situation, :effort))
    luck = result.sum(memory => share_near(memory, situation, :luck))
    effort == plans.weight_near(mind, situation, :effort)
      and luck == plans.weight_near(mind, situation, :luck)
      and plans.thinks_worth_practising(mind, situation) == (effort >= 50 and effort * 2 > luck)
  }

  mind.memories.filter(memory => memory.weight(:effort) > 0 or memory.weight(:luck) > 0)
}
