// Which limits stand, and what they take off her confidence. Like her confidence, that's never
// stored: it's worked out from her memories.
import ./evidence { Percent }
import ./memory { Limit, Memory, MomentId }
import ./world { Level, Likeness, Situation, likeness }

// A limit that stands, with the moment that it belongs to.
pub data StandingLimit { moment: MomentId, situation: Situation, limit: Limit }

fn outgrows(memory: Memory, situation: Situation, level: Level) -> Bool {
  memory.leg.situation == situation
    and memory.evidence.is_unaided_success()
    and memory.leg.difficulty > level
}

// Only the latest limit in a situation can stand, so no older one ever returns.
pub fn standing(memories: [Memory], situation: Situation) -> StandingLimit? {
  at = try memories.find_last_where(
    each => each.leg.situation == situation and each.limit is not none
  )
  limit = try memories[at].limit
  if limit.contradiction is not none { return none }
  if memories[at + 1..].any(later => outgrows(later, situation, limit.level)) { return none }
  StandingLimit { moment: memories[at].id, situation, limit }
}

// The limit that she outgrew in the moment at this position. A limit belongs to her latest moment
// in its situation, so those on earlier moments are just the ones that she had heard by then.
pub fn outgrown(memories: [Memory], at: Size) -> StandingLimit? {
  require at < memories.size

  held = try standing(memories[..at], memories[at].leg.situation)
  if outgrows(memories[at], held.situation, held.limit.level) { held } else { none }
}

// What a limit takes off a sum of lessons. Both are in tenths of a Level.
fn taken(lessons: Int, level: Level, credence: Percent, reach: Likeness) -> Int {
  max(lessons - level * 10, 0) * credence * reach / 200
}

pub data Deduction { source: StandingLimit, amount: Int }

// The limit that counts in a situation where her lessons add up to this, if it takes anything off.
pub fn deduction(memories: [Memory], situation: Situation, lessons: Int) -> Deduction? {
  var largest: Deduction? = none
  for from in [situation, situation.cousin] {  // Its own comes first, and so wins a tie.
    source = standing(memories, from) else continue
    amount = taken(lessons, source.limit.level, source.limit.credence, likeness(from, situation))
    if amount > (largest?.amount else 0) { largest = Deduction { source, amount } }
  }

  largest
}
