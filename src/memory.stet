// One remembered moment, with what she made of it and what the bird said of it. This file has the
// record, and its parts have the rules that read and change it.
part apologies, explanations, lessons

import ./evidence { Cause, Evidence, Familiarity, Judgment, Percent, are_incompatible, credence }
import ./flying { Event, Outcome }
import ./limits { Limit, LimitResponse }
import ./trust { TrustChange, contradiction_cost, possible_change, trust_earned }
import ./world { Leg, Level }

// Names a moment. Both numbers start at 1, and it's written as 3.2.
pub data MomentId { flight: Int, number: Int }

pub MomentId is Shown {
  fn text(self) -> Text { "{@flight}.{@number}" }
}

// How hard a moment strikes her, as a percentage of an everyday one.
pub type Impact = Int where 100 <= it <= 200

pub type Memory {
  pub readonly id: MomentId,
  pub readonly leg: Leg,
  pub readonly evidence: Evidence,
  pub readonly impact: Impact,
  pub readonly first_thought: Cause,
  pub readonly remarks: List<Remark> = [],
  pub readonly contradiction: ExplanationContradiction? = none,
  pub readonly limit: Limit? = none,  // It stays on record after it has ceased to stand.
}
  claim every a in @remarks {
    every b in @remarks { not are_incompatible(a.cause, b.cause) }
  }
  claim if @contradiction is some(clash) {
    @remarks.has(clash.earlier) and are_incompatible(clash.earlier.cause, clash.cause)
  }
  claim every i, a in @remarks {
    every j, b in @remarks { i == j or a.cause != b.cause }
  }
  claim every remark in @remarks {
    if @evidence.judge(remark.cause).fit == :against {
      remark.credence <= if remark.cause == @first_thought { 40 } else { 25 }
    }
  }

  // A contradiction never leaves her trusting the bird more, even once it has said sorry.
  claim if @contradiction is some(clash) {
    clash.trust_change <= 0 and clash.trust_change + (clash.apology?.trust_change else 0) <= 0
  }

pub fn Memory.new(
  id: MomentId,
  leg: Leg,
  evidence: Evidence,
  impact: Impact,
  first_thought: Cause,
) -> Memory {
  Memory { id, leg, evidence, impact, first_thought }
}

pub fn Memory.went_well(self) -> Bool { @evidence.outcome.went_well }

// Whether she has this moment as it really was, apart from a fluke that she missed.
pub spec fn Memory.recalls(self, event: Event, had_practised: Bool) -> Bool {
  @leg == event.leg
    and @evidence.outcome == event.outcome
    and @evidence.weather == event.conditions.weather
    and @evidence.luck
      == (if event.conditions.is_fluke_hidden { :even } else { event.conditions.luck })
    and @evidence.had_practised == had_practised
}

// What all the talk of this moment has done to her trust.
pub spec fn Memory.trust_change(self) -> Int {
  @remarks.sum(remark => remark.trust_change)
    + (@contradiction?.trust_change else 0)
    + (@contradiction?.apology?.trust_change else 0)
    + (@limit?.trust_change else 0)
    + (@limit?.contradiction?.trust_change else 0)
}

spec fn Memory.is_same_moment(self, other: Memory) -> Bool {
  @id == other.id
    and @leg == other.leg
    and @evidence == other.evidence
    and @impact == other.impact
    and @first_thought == other.first_thought
}

// Whether this is `before` with one limit heard, and nothing else changed.
pub spec fn Memory.has_heard_limit(
  self,
  before: Memory,
  level: Level,
  best: Level,
  evening: Int,
  trust: Percent,
) -> Bool {
  @is_same_moment(before)
    and @remarks == before.remarks
    and @contradiction == before.contradiction
    and limits.is_record_after(@limit, before.limit, level, best, evening, trust)
}

// A memory only keeps the record of a limit. The rules are in `limits`.
pub fn Memory.hear_limit(
  edit self,
  level: Level,
  best: Level,
  evening: Int,
  trust: Percent,
) -> LimitResponse {
  claim @has_heard_limit(old self, level, best, evening, trust)

  limits.hear(edit @limit, level, best, evening, trust)
}
