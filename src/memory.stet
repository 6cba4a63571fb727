// One remembered moment: what she made of it, what the bird said of it, and what it teaches her.
import ./evidence { Cause, Evidence, Familiarity, Judgment, Percent, are_incompatible, credence }
import ./flying { Event, Outcome }
import ./limits { Limit, LimitResponse }
import ./trust { TrustChange, contradiction_cost, possible_change, trust_earned }
import ./world { Leg, Level }

// Names a moment. Both numbers start at 1, and it's written as 3.2.
pub data MomentId { flight: Int, number: Int }

pub MomentId is Shown {
  fn text(self) -> Text { "{@flight}.{@number}" }
}

// What a moment does to her confidence in the same situation. It's in tenths of a Level.
pub type Lesson = Int where -400 <= it <= 400

// How hard a moment strikes her, as a percentage of an everyday one.
pub type Impact = Int where 100 <= it <= 200

// The lesson of an everyday moment, if she's entirely sure of its cause.
table everyday_lesson(outcome: Outcome, cause: Cause) -> Lesson {
  :clean or :scraped  | :skill            => 150
  :clean or :scraped  | :effort           => 110
  :clean or :scraped  | :weather          => 20
  :clean or :scraped  | :luck             => 10
  :botched            | :skill            => -140
  :botched            | :effort           => -50
  :mishap             | :skill            => -200
  :mishap             | :effort           => -120
  :botched or :mishap | :weather or :luck => -10
}

pub data Remark {
  evening: Int,  // The number of the flight after which it was made.
  cause: Cause,
  judgment: Judgment,
  credence: Percent,
  trust_change: TrustChange,
}

// A remark that couldn't be true along with an earlier one.
pub data ExplanationContradiction {
  evening: Int,
  cause: Cause,
  earlier: Remark,
  trust_change: TrustChange,
  apology: Apology? = none,
}

// The first time that the bird said sorry for a contradiction.
pub data Apology { evening: Int, trust_change: TrustChange }

// How sure she is of an explanation that nobody has given her.
const own_credence = 50

pub type Memory {
  pub readonly id: MomentId,
  pub readonly leg: Leg,
  pub readonly evidence: Evidence,
  pub readonly impact: Impact,
  pub readonly first_thought: Cause,
  pub readonly remarks: List<Remark> = [],
  pub readonly contradiction: ExplanationContradiction? = none,
  pub readonly limit: Limit? = none,  // It stays on record after it has ceased to stand.
}
  claim every a in @remarks {
    every b in @remarks { not are_incompatible(a.cause, b.cause) }
  }
  claim if @contradiction is some(clash) {
    @remarks.has(clash.earlier) and are_incompatible(clash.earlier.cause, clash.cause)
  }
  claim every i, a in @remarks {
    every j, b in @remarks { i == j or a.cause != b.cause }
  }
  claim every remark in @remarks {
    if @evidence.judge(remark.cause).fit == :against {
      remark.credence <= if remark.cause == @first_thought { 40 } else { 25 }
    }
  }

  // A contradiction never leaves her trusting the bird more, even once it has said sorry.
  claim if @contradiction is some(clash) {
    clash.trust_change <= 0 and clash.trust_change + (clash.apology?.trust_change else 0) <= 0
  }

pub fn Memory.new(
  id: MomentId,
  leg: Leg,
  evidence: Evidence,
  impact: Impact,
  first_thought: Cause,
) -> Memory {
  Memory { id, leg, evidence, impact, first_thought }
}

pub fn Memory.went_well(self) -> Bool { @evidence.outcome.went_well }

// Whether she has this moment as it really was, apart from a fluke that she missed.
pub spec fn Memory.recalls(self, event: Event, had_practised: Bool) -> Bool {
  @leg == event.leg
    and @evidence.outcome == event.outcome
    and @evidence.weather == event.conditions.weather
    and @evidence.luck
      == (if event.conditions.is_fluke_hidden { :even } else { event.conditions.luck })
    and @evidence.had_practised == had_practised
}

fn Memory.full_lesson(self, cause: Cause) -> Lesson {
  everyday_lesson(@evidence.outcome, cause) * @impact / 100
}

// What she'd have learned if the bird had kept quiet.
pub fn Memory.own_lesson(self) -> Lesson { @full_lesson(@first_thought) * own_credence / 100 }

fn moved_toward(from: Lesson, to: Lesson, share: Percent) -> Lesson {
  claim min(from, to) <= result <= max(from, to)

  from + (to - from) * share / 100
}

// The lesson as it stood after the first `count` remarks. Each moves it toward the lesson of its
// own cause, as far as she believes it.
pub fn Memory.lesson_after(self, count: Size) -> Lesson {
  require count <= @remarks.size

  // No talk can make a failure raise her confidence, or a success lower it.
  claim if @went_well() { result > 0 } else { result < 0 }

  var lesson = @own_lesson()
  for remark in @remarks[..count] {
    lesson = moved_toward(lesson, @full_lesson(remark.cause), remark.credence)
  }

  lesson
}

// Once the bird has contradicted itself about a moment, she throws out all that it said of it.
pub fn Memory.lesson(self) -> Lesson {
  claim if @went_well() { result > 0 } else { result < 0 }
  claim if @contradiction is not none or @remarks.is_empty() { result == @own_lesson() }

  if @contradiction is none { @lesson_after(@remarks.size) } else { @own_lesson() }
}

spec fn Memory.weight_after(self, count: Int, cause: Cause) -> Int {
  if count <= 0 or count > @remarks.size {
    return if cause == @first_thought { 50 } else { 0 }
  }

  (before, remark) = (@weight_after(count - 1, cause), @remarks[count - 1])
  before + ((if remark.cause == cause { 100 } else { 0 }) - before) * remark.credence / 100
}

// How much of this moment she now puts down to a cause. Remarks crowd out her first thought.
pub fn Memory.weight(self, cause: Cause) -> Percent {
  // What she has thrown out counts for nothing.
  claim if @contradiction is not none or @remarks.is_empty() {
    result == if cause == @first_thought { 50 } else { 0 }
  }

  claim if @contradiction is none { result == @weight_after(@remarks.size, cause) }

  var weight: Percent = if cause == @first_thought { own_credence } else { 0 }
  if @contradiction is not none { return weight }
  for remark in @remarks {
    target = if remark.cause == cause { 100 } else { 0 }
    weight += (target - weight) * remark.credence / 100
  }

  weight
}

// She holds at most two remarks, since a third would repeat or contradict one. An explanation
// that's against her evidence reaches at most 25, and leaves her first thought or the other remark
// ahead.
proof fn doubted_is_outweighed(memory: Memory, cause: Cause) {
  require memory.contradiction is none, cause != memory.first_thought
  require memory.evidence.judge(cause).fit == :against

  spec count = memory.remarks.size
  claim memory.weight_after(count, cause) <= memory.weight_after(count, memory.first_thought)
    or (count == 2
      and memory.weight_after(2, cause) < memory.weight_after(2, memory.remarks[0].cause))

  prove count <= 2 by {
    prove if count > 2 {
      memory.remarks[0].cause != memory.remarks[1].cause
        and memory.remarks[0].cause != memory.remarks[2].cause
        and memory.remarks[1].cause != memory.remarks[2].cause
    }
  }
}

// The explanation that she'd give if you asked her today.
pub fn Memory.account(self) -> Cause {
  // No run of remarks can talk her into an account that her evidence is against.
  claim result == @first_thought or @evidence.judge(result).fit != :against
  claim if @contradiction is not none { result == @first_thought }

  // It's what weighs most with her, and her first thought wins a tie.
  claim every cause: Cause { @weight(cause) <= @weight(result) }
  claim result == @first_thought or @weight(result) > @weight(@first_thought)

  var best = @first_thought
  for cause in Cause.all {
    if @weight(cause) > @weight(best) { best = cause }
  }

  prove every cause: Cause { @weight(cause) <= @weight(best) }
  prove if @contradiction is none and best != @first_thought {
    @evidence.judge(best).fit != :against
  } by {
    if @evidence.judge(best).fit == :against { doubted_is_outweighed(self, best) }
  }

  best
}

pub fn Memory.familiarity(self, cause: Cause) -> Familiarity {
  claim (result == :new_to_her) == (cause != @first_thought)

  if cause != @first_thought { return :new_to_her }
  if cause == @account() { :her_own } else { :given_up }
}

// What all the talk of this moment has done to her trust.
pub spec fn Memory.trust_change(self) -> Int {
  @remarks.sum(remark => remark.trust_change)
    + (@contradiction?.trust_change else 0)
    + (@contradiction?.apology?.trust_change else 0)
    + (@limit?.trust_change else 0)
    + (@limit?.contradiction?.trust_change else 0)
}

pub type ExplanationResponse =
  | weighed(Remark)
  | heard_before(Remark)  // This holds the earlier remark.
  | contradicted(ExplanationContradiction)
  | still_in_doubt(ExplanationContradiction)  // The bird had contradicted itself already.

pub spec fn Memory.was_told(self, cause: Cause) -> Bool {
  @remarks.any(remark => remark.cause == cause)
    or (@contradiction is some(clash) and clash.cause == cause)
}

// The claims below spell out the two sides, so that they don't rest on `are_incompatible`.
pub spec fn Memory.was_told_otherwise(self, cause: Cause) -> Bool {
  match cause {
    :skill | :effort => @was_told(:weather) or @was_told(:luck)
    :weather | :luck => @was_told(:skill) or @was_told(:effort)
  }
}

spec fn Memory.is_same_moment(self, other: Memory) -> Bool {
  @id == other.id
    and @leg == other.leg
    and @evidence == other.evidence
    and @impact == other.impact
    and @first_thought == other.first_thought
}

// Whether this is `before` with one explanation added to its record, and nothing else changed.
pub spec fn Memory.has_heard_explanation(self, before: Memory, cause: Cause, evening: Int) -> Bool {
  if before.contradiction is not none or before.was_told(cause) { return self == before }
  @is_same_moment(before)
    and @limit == before.limit
    and if before.was_told_otherwise(cause) {
      @remarks == before.remarks
        and @contradiction is some(clash)
        and clash.cause == cause
        and clash.evening == evening
        and clash.apology is none
    } else {
      @contradiction is none
        and @remarks.last() is some(remark)
        and @remarks == before.remarks + [remark]
        and remark.cause == cause
        and remark.evening == evening
    }
}

pub fn Memory.hear_explanation(
  edit self,
  cause: Cause,
  evening: Int,
  trust: Percent,
) -> ExplanationResponse {
  claim @has_heard_explanation(old self, cause, evening)

  // She notices every contradiction, imagines none, and falls back on her own view.
  claim (result is :contradicted(_) | :still_in_doubt(_)) == (old self).was_told_otherwise(cause)
  claim if (old self).was_told_otherwise(cause) { @lesson() == (old self).own_lesson() }

  // She never comes even halfway to believing what her evidence is against.
  claim if result is :weighed(remark) and @evidence.judge(cause).fit == :against {
    remark.credence < 50
  }

  // Nor does it become her account, even if it once was.
  claim if @evidence.judge(cause).fit == :against and @contradiction is none {
    @account() != cause or (old self).account() == cause
  }

  // How far she believes it comes from her evidence, her own view and her trust.
  claim if result is :weighed(remark) {
    @remarks.last() == remark
      and remark.judgment == @evidence.judge(cause)
      and remark.credence == credence(remark.judgment.fit, (old self).familiarity(cause), trust)
  }

  // She forgets nothing that she's told, up to the contradiction.
  claim every said: Cause {
    if (old self).was_told(said) { @was_told(said) }
  }

  claim @was_told(cause) or result is :still_in_doubt(_)

  // Saying the same thing again changes nothing.
  claim if (old self).was_told(cause) { self == old self }

  if @contradiction is some(clash) { return :still_in_doubt(clash) }
  if @remarks.first_where(remark => are_incompatible(remark.cause, cause)) is some(earlier) {
    trust_change = possible_change(trust, -contradiction_cost)
    clash = ExplanationContradiction { evening, cause, earlier, trust_change }
    @contradiction = clash
    return :contradicted(clash)
  }

  if @remarks.first_where(remark => remark.cause == cause) is some(earlier) {
    return :heard_before(earlier)
  }

  judgment = @evidence.judge(cause)
  believed = credence(judgment.fit, @familiarity(cause), trust)
  trust_change = possible_change(trust, trust_earned(judgment.fit))
  remark = Remark { evening, cause, judgment, credence: believed, trust_change }
  @remarks.push(remark)
  :weighed(remark)
}

const apology_gain = 10

// Each case holds the first apology that the moment was given.
pub type ApologyResponse = accepted(Apology) | heard_before(Apology)

// Whether this is `before` with one apology heard, and nothing else changed.
pub spec fn Memory.has_heard_apology(self, before: Memory, evening: Int, trust: Percent) -> Bool {
  clash = before.contradiction else return false
  if clash.apology is not none { return self == before }
  apology = @contradiction?.apology else return false
  @is_same_moment(before)
    and @remarks == before.remarks
    and @limit == before.limit
    and @contradiction == ExplanationContradiction { ..clash, apology }
    and apology.evening == evening
    and trust + apology.trust_change == min(trust + min(10, -clash.trust_change), 100)
}

// Only the first apology counts, since repeating itself gains the bird nothing.
pub fn Memory.hear_apology(edit self, evening: Int, trust: Percent) -> ApologyResponse {
  require @contradiction is not none

  claim @has_heard_apology(old self, evening, trust)

  clash = @contradiction else panic("she has thrown its explanations out")
  if clash.apology is some(earlier) { return :heard_before(earlier) }
  owed = min(apology_gain, -clash.trust_change)
  apology = Apology { evening, trust_change: possible_change(trust, owed) }
  @contradiction = ExplanationContradiction { ..clash, apology }
  :accepted(apology)
}

// Whether this is `before` with one limit heard, and nothing else changed.
pub spec fn Memory.has_heard_limit(
  self,
  before: Memory,
  level: Level,
  best: Level,
  evening: Int,
  trust: Percent,
) -> Bool {
  @is_same_moment(before)
    and @remarks == before.remarks
    and @contradiction == before.contradiction
    and limits.is_record_after(@limit, before.limit, level, best, evening, trust)
}

// A memory only keeps the record of a limit. The rules are in `limits`.
pub fn Memory.hear_limit(
  edit self,
  level: Level,
  best: Level,
  evening: Int,
  trust: Percent,
) -> LimitResponse {
  claim @has_heard_limit(old self, level, best, evening, trust)

  limits.hear(edit @limit, level, best, evening, trust)
}
