// The rules of limits: how she weighs one, which of them stand, and what they take off her
// confidence. Only what she heard is stored. The rest is worked out from her memories.
import ./evidence { Fit, Percent, credence }
import ./memory { Memory, MomentId }
import ./trust { TrustChange, contradiction_cost, possible_change, trust_earned }
import ./world { Level, Likeness, Situation }

// The bird's word that she's good for this level in a moment's situation, and no more.
pub data Limit {
  evening: Int,
  level: Level,
  best: Level,  // The hardest leg that she had flown there unaided.
  fit: Fit,
  credence: Percent,
  trust_change: TrustChange,
  contradiction: LimitContradiction? = none,
}

// A different limit, given before she had flown the situation again.
pub data LimitContradiction { evening: Int, level: Level, trust_change: TrustChange }

// A fluke that she missed doesn't count as help.
fn is_unaided_success(memory: Memory) -> Bool {
  memory.went_well() and memory.evidence.weather != :kind and memory.evidence.luck != :good
}

spec fn is_unaided_in(memory: Memory, situation: Situation) -> Bool {
  memory.leg.situation == situation
    and memory.went_well()
    and memory.evidence.weather != :kind
    and memory.evidence.luck != :good
}

// The difficulty of her hardest unaided success in this very situation, or 0.
pub fn best_unaided(memories: [Memory], situation: Situation) -> Level {
  claim every memory in memories {
    if is_unaided_in(memory, situation) { memory.leg.difficulty <= result }
  }

  claim result == 0 or any memory in memories {
    is_unaided_in(memory, situation) and memory.leg.difficulty == result
  }

  unaided = memories.filter(memory => {
    memory.leg.situation == situation and is_unaided_success(memory)
  })

  unaided.max_by(memory => memory.leg.difficulty)?.leg.difficulty else 0
}

// How far above her best a limit can be, and still sound right to her.
const within_reach = 10

// `best` is the hardest leg that she has flown unaided in the limit's situation.
fn judge(level: Level, best: Level) -> Fit {
  if level < best { :against } else if level <= best + within_reach { :backed } else { :open }
}

// Each case holds the first limit that the moment was given.
pub type LimitResponse =
  | weighed(Limit)
  | heard_before(Limit)
  | contradicted(Limit, LimitContradiction)
  | still_in_doubt(Limit, LimitContradiction)

// Whether `record` is what a moment has on record after one more limit, given what it had before.
pub spec fn is_record_after(
  record: Limit?,
  before: Limit?,
  level: Level,
  best: Level,
  evening: Int,
  trust: Percent,
) -> Bool {
  limit = record else return false
  match before {
    none => {
      (fit, earned): (Fit, Int) = if level < best {
        (:against, -4)
      } else if level - best <= 10 {
        (:backed, 2)
      } else {
        (:open, 0)
      }

      limit.evening == evening
        and limit.level == level
        and limit.best == best
        and limit.fit == fit
        and limit.credence == credence(fit, :new_to_her, trust)
        and trust + limit.trust_change == (trust + earned).clamp(0, 100)
        and limit.contradiction is none
    }
    some(earlier) if earlier.contradiction is not none or earlier.level == level => limit == earlier
    some(earlier) => limit.contradiction is some(clash)
      and limit == Limit { ..earlier, contradiction: clash }
      and clash.evening == evening
      and clash.level == level
      and trust + clash.trust_change == max(trust - 15, 0)
  }
}

// She hears a limit on a moment, which has `record` of any earlier one.
pub fn hear(
  edit record: Limit?,
  level: Level,
  best: Level,
  evening: Int,
  trust: Percent,
) -> LimitResponse {
  claim is_record_after(record, old record, level, best, evening, trust)

  // She never comes even halfway to believing that she's worse than she has shown.
  claim if result is :weighed(limit) and level < best { limit.credence < 50 }

  if record is some(earlier) {
    if earlier.contradiction is some(clash) { return :still_in_doubt(earlier, clash) }
    if earlier.level == level { return :heard_before(earlier) }
    clash = LimitContradiction {
      evening,
      level,
      trust_change: possible_change(trust, -contradiction_cost),
    }

    record = Limit { ..earlier, contradiction: clash }
    return :contradicted(earlier, clash)
  }

  fit = judge(level, best)
  believed = credence(fit, :new_to_her, trust)
  trust_change = possible_change(trust, trust_earned(fit))
  limit = Limit { evening, level, best, fit, credence: believed, trust_change }
  record = limit
  :weighed(limit)
}

// A limit that stands, with the moment that it belongs to.
pub data StandingLimit { moment: MomentId, situation: Situation, limit: Limit }

fn outgrows(memory: Memory, situation: Situation, level: Level) -> Bool {
  memory.leg.situation == situation and is_unaided_success(memory) and memory.leg.difficulty > level
}

// Whether the moment at this position has a limit that hasn't been thrown out, replaced or
// outgrown. It spells out an unaided success, so that the claims don't rest on `outgrows`.
pub spec fn stands_at(memories: [Memory], at: Int) -> Bool {
  memory = memories.get(at) else return false
  limit = memory.limit else return false
  limit.contradiction is none and every position in at + 1..memories.size {
    later = memories[position]
    is_unaided =
      later.went_well() and later.evidence.weather != :kind and later.evidence.luck != :good
    later.leg.situation != memory.leg.situation
      or (later.limit is none and not (is_unaided and later.leg.difficulty > limit.level))
  }
}

// Only the latest limit in a situation can stand, so no older one ever returns.
pub fn standing(memories: [Memory], situation: Situation) -> StandingLimit? {
  claim match result {
    some(held) => held.situation == situation and any at, memory in memories {
      stands_at(memories, at)
        and memory.leg.situation == situation
        and memory.id == held.moment
        and memory.limit == held.limit
    }
    none => every at, memory in memories {
      memory.leg.situation != situation or not stands_at(memories, at)
    }
  }

  at = try memories.find_last_where(
    each => each.leg.situation == situation and each.limit is not none
  )
  limit = try memories[at].limit
  if limit.contradiction is not none { return none }
  if memories[at + 1..].any(later => outgrows(later, situation, limit.level)) { return none }
  StandingLimit { moment: memories[at].id, situation, limit }
}

// The limit that she outgrew in the moment at this position. A limit belongs to her latest moment
// in its situation, so those on earlier moments are just the ones that she had heard by then.
pub fn outgrown(memories: [Memory], at: Size) -> StandingLimit? {
  require at < memories.size

  held = try standing(memories[..at], memories[at].leg.situation)
  if outgrows(memories[at], held.situation, held.limit.level) { held } else { none }
}

pub data Deduction { source: StandingLimit, amount: Int }

// What a limit takes off a sum of lessons, in tenths of a Level.
fn taken(held: StandingLimit?, lessons: Int, reach: Likeness) -> Int {
  limit = held?.limit else return 0
  max(lessons - limit.level * 10, 0) * limit.credence * reach / 200
}

// Of a situation's own limit and the similar one's, the one that counts, if it takes anything off.
pub fn deduction(own: StandingLimit?, similar: StandingLimit?, lessons: Int) -> Deduction? {
  spec own_share = if own is some(held) {
    (lessons - held.limit.level * 10) * held.limit.credence / 100
  } else {
    0
  }

  spec similar_share = if similar is some(held) {
    (lessons - held.limit.level * 10) * held.limit.credence / 200
  } else {
    0
  }

  claim match result {
    some(counted) => counted.amount > 0
      and counted.amount == max(own_share, similar_share)
      and counted.source == if own_share >= similar_share { own } else { similar }
    none => own_share <= 0 and similar_share <= 0
  }

  (by_own, by_similar) = (taken(own, lessons, 2), taken(similar, lessons, 1))
  (source, amount) = if by_own >= by_similar { (own, by_own) } else { (similar, by_similar) }
  if amount == 0 { none } else { Deduction { source: try source, amount } }
}

// What comes off her lessons in a situation. Only its own limit and the similar one's can reach it.
pub fn deduction_in(memories: [Memory], situation: Situation, lessons: Int) -> Deduction? {
  deduction(standing(memories, situation), standing(memories, situation.cousin), lessons)
}
