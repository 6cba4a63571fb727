// Takes a belief apart into the moments and remarks that it came from.
import ./evidence { Cause }
import ./memory { Contradiction, Memory, Remark }
import ./mind { Mind, carried }
import ./plans { share_near }
import ./world { Situation, likeness }

pub type Source = own_thought | remark(Remark) | contradiction(Contradiction)

// What one thought or remark added to her confidence, in tenths of a Level.
pub data Influence { source: Source, amount: Int }

spec fn is_on_record(memory: Memory, source: Source) -> Bool {
  match source {
    :own_thought => true
    :remark(remark) => memory.remarks.has(remark)
    :contradiction(clash) => memory.contradiction == clash
  }
}

// How one memory bears on her confidence in a situation, in the order that it happened.
pub fn influences(memory: Memory, situation: Situation) -> List<Influence> {
  claim result.sum(each => each.amount) == carried(memory.lesson(), memory.leg.situation, situation)
  claim every influence in result { is_on_record(memory, influence.source) }

  from = memory.leg.situation
  var so_far = carried(memory.lesson_after(0), from, situation)
  var found: List<Influence> = [Influence { source: :own_thought, amount: so_far }]
  for at, remark in memory.remarks {
    invariant so_far == carried(memory.lesson_after(at), from, situation)
    invariant found.sum(each => each.amount) == so_far

    now = carried(memory.lesson_after(at + 1), from, situation)
    found.push(Influence { source: :remark(remark), amount: now - so_far })
    so_far = now
  }

  if memory.contradiction is some(clash) {
    amount = carried(memory.lesson(), from, situation) - so_far
    found.push(Influence { source: :contradiction(clash), amount })
  }

  found
}

pub data Root { memory: Memory, influences: List<Influence> }

// Every memory that her confidence in a situation rests on.
pub fn roots(mind: Mind, situation: Situation) -> List<Root> {
  claim result.sum(root => root.influences.sum(each => each.amount)) == mind.confidence(situation)
  claim every root in result {
    mind.memories.has(root.memory)
      and every influence in root.influences { is_on_record(root.memory, influence.source) }
  }

  var found = List<Root>()
  for memory in mind.memories {
    if likeness(memory.leg.situation, situation) > 0 {
      found.push(Root { memory, influences: influences(memory, situation) })
    }
  }

  found
}

// The successes, or the failures, that she puts down to a cause in any part.
pub fn cause_roots(mind: Mind, cause: Cause, went_well: Bool) -> List<Memory> {
  spec total = result.sum(memory => memory.weight(cause))
  claim total == mind.weight(cause, went_well)
  claim every memory in result {
    mind.memories.has(memory) and memory.went_well() == went_well
  }

  // Her respect for the storm cone rests on these failures, and on nothing else.
  claim if cause == :weather and not went_well { plans.heeds_forecast(mind) == (total >= 100) }

  mind.memories.filter(memory => memory.went_well() == went_well and memory.weight(cause) > 0)
}

// Every memory that bears on what she thinks is worth drilling.
pub fn drilling_roots(mind: Mind) -> List<Memory> {
  claim every memory in result { mind.memories.has(memory) }
  claim every situation: Situation {
    effort = result.sum(memory => share_near(memory, situation, :effort))
    luck = result.sum(memory => share_near(memory, situation, :luck))
    effort == plans.weight_near(mind, situation, :effort)
      and luck == plans.weight_near(mind, situation, :luck)
      and plans.thinks_worth_practising(mind, situation) == (effort >= 50 and effort * 2 > luck)
  }

  mind.memories.filter(memory => memory.weight(:effort) > 0 or memory.weight(:luck) > 0)
}
