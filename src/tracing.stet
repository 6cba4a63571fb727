// Takes a belief apart into the moments and remarks that it came from.
import ./memory { Contradiction, Memory, Remark }
import ./mind { Mind, carried }
import ./world { Situation, likeness }

pub type Source = own_thought | remark(Remark) | contradiction(Contradiction)

// What one thought or remark added to her confidence, in tenths of a Level.
pub data Influence { source: Source, amount: Int }

spec fn is_on_record(memory: Memory, source: Source) -> Bool {
  match source {
    :own_thought => true
    :remark(remark) => memory.remarks.has(remark)
    :contradiction(clash) => memory.contradiction == clash
  }
}

// How one memory bears on her confidence in a situation, in the order that it happened.
pub fn influences(memory: Memory, situation: Situation) -> List<Influence> {
  claim result.sum(each => each.amount) == carried(memory.lesson(), memory.leg.situation, situation)
  claim every influence in result { is_on_record(memory, influence.source) }

  from = memory.leg.situation
  var so_far = carried(memory.lesson_after(0), from, situation)
  var found: List<Influence> = [Influence { source: :own_thought, amount: so_far }]
  for at, remark in memory.remarks {
    invariant so_far == carried(memory.lesson_after(at), from, situation)
    invariant found.sum(each => each.amount) == so_far

    now = carried(memory.lesson_after(at + 1), from, situation)
    found.push(Influence { source: :remark(remark), amount: now - so_far })
    so_far = now
  }

  if memory.contradiction is some(clash) {
    amount = carried(memory.lesson(), from, situation) - so_far
    found.push(Influence { source: :contradiction(clash), amount })
  }

  found
}

pub data Root { memory: Memory, influences: List<Influence> }

// Every memory that her confidence in a situation rests on.
pub fn roots(mind: Mind, situation: Situation) -> List<Root> {
  claim result.sum(root => root.influences.sum(each => each.amount)) == mind.confidence(situation)
  claim every root in result {
    mind.memories.has(root.memory)
      and every influence in root.influences { is_on_record(root.memory, influence.source) }
  }

  var found = List<Root>()
  for memory in mind.memories {
    if likeness(memory.leg.situation, situation) > 0 {
      found.push(Root { memory, influences: influences(memory, situation) })
    }
  }

  found
}
