// Which limits stand, and what they take off her confidence. Like her confidence, that's never
// stored: it's worked out from her memories.
import ./memory { Limit, Memory, MomentId }
import ./world { Level, Likeness, Situation }

// A limit that stands, with the moment that it belongs to.
pub data StandingLimit { moment: MomentId, situation: Situation, limit: Limit }

fn outgrows(memory: Memory, situation: Situation, level: Level) -> Bool {
  memory.leg.situation == situation
    and memory.evidence.is_unaided_success()
    and memory.leg.difficulty > level
}

// Whether the moment at this position has a limit that hasn't been thrown out, replaced or
// outgrown. It spells out an unaided success, so that the claims don't rest on `outgrows`.
pub spec fn stands_at(memories: [Memory], at: Int) -> Bool {
  memory = memories.get(at) else return false
  limit = memory.limit else return false
  limit.contradiction is none and every position in at + 1..memories.size {
    later = memories[position]
    is_unaided =
      later.went_well() and later.evidence.weather != :kind and later.evidence.luck != :good
    later.leg.situation != memory.leg.situation
      or (later.limit is none and not (is_unaided and later.leg.difficulty > limit.level))
  }
}

// Only the latest limit in a situation can stand, so no older one ever returns.
pub fn standing(memories: [Memory], situation: Situation) -> StandingLimit? {
  claim match result {
    some(held) => held.situation == situation and any at, memory in memories {
      stands_at(memories, at)
        and memory.leg.situation == situation
        and memory.id == held.moment
        and memory.limit == held.limit
    }
    none => every at, memory in memories {
      memory.leg.situation != situation or not stands_at(memories, at)
    }
  }

  at = try memories.find_last_where(
    each => each.leg.situation == situation and each.limit is not none
  )
  limit = try memories[at].limit
  if limit.contradiction is not none { return none }
  if memories[at + 1..].any(later => outgrows(later, situation, limit.level)) { return none }
  StandingLimit { moment: memories[at].id, situation, limit }
}

// The limit that she outgrew in the moment at this position. A limit belongs to her latest moment
// in its situation, so those on earlier moments are just the ones that she had heard by then.
pub fn outgrown(memories: [Memory], at: Size) -> StandingLimit? {
  require at < memories.size

  held = try standing(memories[..at], memories[at].leg.situation)
  if outgrows(memories[at], held.situation, held.limit.level) { held } else { none }
}

pub data Deduction { source: StandingLimit, amount: Int }

// What a limit takes off a sum of lessons, in tenths of a Level.
fn taken(held: StandingLimit?, lessons: Int, reach: Likeness) -> Int {
  limit = held?.limit else return 0
  max(lessons - limit.level * 10, 0) * limit.credence * reach / 200
}

// Of a situation's own limit and the similar one's, the one that counts, if it takes anything off.
pub fn deduction(own: StandingLimit?, similar: StandingLimit?, lessons: Int) -> Deduction? {
  spec own_share = if own is some(held) {
    (lessons - held.limit.level * 10) * held.limit.credence / 100
  } else {
    0
  }

  spec similar_share = if similar is some(held) {
    (lessons - held.limit.level * 10) * held.limit.credence / 200
  } else {
    0
  }

  claim match result {
    some(counted) => counted.amount > 0
      and counted.amount == max(own_share, similar_share)
      and counted.source == if own_share >= similar_share { own } else { similar }
    none => own_share <= 0 and similar_share <= 0
  }

  (by_own, by_similar) = (taken(own, lessons, 2), taken(similar, lessons, 1))
  (source, amount) = if by_own >= by_similar { (own, by_own) } else { (similar, by_similar) }
  if amount == 0 { none } else { Deduction { source: try source, amount } }
}
