// Which limits stand, and what they take off her confidence. Like her confidence, that's never
// stored: it's worked out from her memories.
import ./evidence { Percent }
import ./memory { Limit, Memory, MomentId }
import ./world { Level, Likeness, Situation, likeness }

// A limit that stands, with the moment that it belongs to.
pub data StandingLimit { moment: MomentId, situation: Situation, limit: Limit }

// Only the latest limit in a situation can stand, so no older one ever returns.
pub fn standing(memories: [Memory], situation: Situation) -> StandingLimit? {
  memory =
    try memories.last_where(each => each.leg.situation == situation and each.limit is not none)
  limit = try memory.limit
  if limit.contradiction is not none { return none }
  StandingLimit { moment: memory.id, situation, limit }
}

// What a limit takes off a sum of lessons. Both are in tenths of a Level.
fn taken(lessons: Int, level: Level, credence: Percent, reach: Likeness) -> Int {
  max(lessons - level * 10, 0) * credence * reach / 200
}

pub data Deduction { source: StandingLimit, amount: Int }

// The limit that counts in a situation where her lessons add up to this, if it takes anything off.
pub fn deduction(memories: [Memory], situation: Situation, lessons: Int) -> Deduction? {
  var largest: Deduction? = none
  for from in [situation, situation.cousin] {  // Its own comes first, and so wins a tie.
    source = standing(memories, from) else continue
    amount = taken(lessons, source.limit.level, source.limit.credence, likeness(from, situation))
    if amount > (largest?.amount else 0) { largest = Deduction { source, amount } }
  }

  largest
}
