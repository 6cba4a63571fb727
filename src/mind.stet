// What she believes about herself. Her confidence and her story are never stored: they're worked
// out from her memories each time, so they can't come from anywhere else.
import ./evidence { Cause, Evidence, Fit, Percent, credence }
import ./flying { Event }
import ./limits { Deduction, LimitResponse }
import ./memory { ApologyResponse, Impact, Lesson, Memory, MomentId, ExplanationResponse }
import ./trust { first_trust }
import ./world { Level, Situation, likeness }

pub type Mind {
  pub readonly memories: List<Memory> = [],
  pub readonly trust: Percent = first_trust,  // Her trust in the bird.
}
  claim @trust == first_trust + @memories.sum(memory => memory.trust_change())

pub fn Mind.new() -> Mind { Mind {} }

// The part of a lesson learned in one situation that she applies to another.
pub fn carried(lesson: Lesson, from: Situation, to: Situation) -> Lesson {
  claim result == if from == to { lesson } else if from.cousin == to { lesson / 2 } else { 0 }

  lesson * likeness(from, to) / 2
}

// What her lessons add up to in a situation, in tenths of a Level.
pub fn Mind.lessons(self, situation: Situation) -> Int {
  @memories.sum(memory => carried(memory.lesson(), memory.leg.situation, situation))
}

// The limit that holds her back in a situation, if any does.
pub fn Mind.deduction(self, situation: Situation) -> Deduction? {
  spec own = limits.standing(@memories, situation)
  spec similar = limits.standing(@memories, situation.cousin)
  claim result == limits.deduction(own, similar, @lessons(situation))

  // It never drags her below its own number, and without one she has the whole of her lessons.
  claim match result {
    some(counted) => @confidence(situation) >= counted.source.limit.level * 10
    none => @confidence(situation) == @lessons(situation)
  }

  limits.deduction_in(@memories, situation, @lessons(situation))
}

// How hard a leg she thinks she can manage, in tenths of a Level.
pub fn Mind.confidence(self, situation: Situation) -> Int {
  // A limit only holds her back.
  claim result <= @lessons(situation)

  lessons = @lessons(situation)
  lessons - (limits.deduction_in(@memories, situation, lessons)?.amount else 0)
}

// How much of her successes, or of her failures, she puts down to a cause.
pub fn Mind.weight(self, cause: Cause, went_well: Bool) -> Int {
  @memories.sum(memory => if memory.went_well() == went_well { memory.weight(cause) } else { 0 })
}

// How she explains things before anyone has taught her otherwise.
pub table nervous_cause(went_well: Bool) -> Cause {
  true  => :luck
  false => :skill
}

// Her nerves weigh as much as one moment that she's sure about.
pub const nerves = 100

fn Mind.leaning(self, cause: Cause, went_well: Bool) -> Int {
  @weight(cause, went_well) + if cause == nervous_cause(went_well) { nerves } else { 0 }
}

// What her successes, or her failures, add up to for a cause, along with her nerves.
spec fn Mind.case_for(self, cause: Cause, went_well: Bool) -> Int {
  is_her_fear = cause == if went_well { :luck } else { :skill }
  @weight(cause, went_well) + if is_her_fear { 100 } else { 0 }
}

// The story that she tells about her successes, or her failures.
pub fn Mind.story(self, went_well: Bool) -> Cause {
  claim every cause: Cause { @case_for(cause, went_well) <= @case_for(result, went_well) }

  strongest(cause => @leaning(cause, went_well))
}

// How strongly she leans toward a cause, as a percentage of all four.
fn Mind.habit(self, cause: Cause, went_well: Bool) -> Int {
  total = nerves + Cause.all.sum(each_cause => @weight(each_cause, went_well))
  @leaning(cause, went_well) * 100 / total
}

fn strongest(score: fn(Cause) -> Int) -> Cause {
  Cause.all.max_by(cause => score(cause)) else panic("there are four causes")
}

table pull_of_evidence(fit: Fit) -> Int {
  :against => -25
  :open    => 0
  :backed  => 20
}

// How she explains a new moment to herself. A strong enough habit overrides the evidence.
fn Mind.first_thought(self, evidence: Evidence) -> Cause {
  went_well = evidence.outcome.went_well
  strongest(cause => @habit(cause, went_well) + pull_of_evidence(evidence.judge(cause).fit))
}

fn Mind.is_pattern(self, situation: Situation, went_well: Bool) -> Bool {
  tries = @memories.filter(memory => likeness(memory.leg.situation, situation) > 0)
  tries.size >= 2 and tries.last_items(2).all(memory => memory.went_well() == went_well)
}

// A moment strikes her harder when it surprises her: a success that she thought beyond her, or a
// failure that she thought beneath her.
fn Mind.impact(self, event: Event) -> Impact {
  stretch = event.leg.difficulty * 10 - @confidence(event.leg.situation)
  surprise = if event.outcome.went_well { stretch } else { -stretch }
  (100 + surprise).clamp(100, 200)
}

pub fn Mind.remember(edit self, id: MomentId, event: Event, had_practised: Bool) {
  // She adds one true memory, of which nothing has been said yet, and keeps the rest as they were.
  claim @memories.last() is some(memory)
    and @memories == old @memories + [memory]
    and memory.id == id
    and memory.recalls(event, had_practised)
    and memory.remarks.is_empty()
    and memory.contradiction is none
    and memory.limit is none

  // She outgrows no limit of another situation.
  claim every other: Situation {
    if other != event.leg.situation {
      limits.standing(@memories, other) == limits.standing(old @memories, other)
    }
  }

  is_pattern = @is_pattern(event.leg.situation, event.outcome.went_well)
  evidence = Evidence.of(event, had_practised, is_pattern)
  @memories.push(Memory.new(id, event.leg, evidence, @impact(event), @first_thought(evidence)))
}

// Her real skill leaves no mark on her mind, except by how things turn out. This is never run: it's
// a function because a claim can't call `remember` itself.
pub fn is_blind_to_skill(
  mind: Mind,
  id: MomentId,
  event: Event,
  had_practised: Bool,
  skill: Level,
) -> Bool {
  claim result

  var one = copy mind, other = copy mind
  one.remember(id, event, had_practised)
  other.remember(id, Event { ..event, skill }, had_practised)
  one == other
}

// She lives through a flight, having drilled for at most one situation that morning.
pub fn Mind.after_flight(take self, flight: Int, events: [Event], practised: Situation?) -> Mind {
  claim result.trust == @trust
  claim result.memories.size == @memories.size + events.size
  claim every at, memory in @memories { result.memories[at] == memory }
  claim every at in @memories.size..result.memories.size {
    is_fresh(
      result.memories[at],
      flight,
      at - @memories.size,
      events[at - @memories.size],
      practised,
    )
  }

  // A flight leaves her confidence in unlike situations as it was.
  claim every other: Situation {
    if every event in events { likeness(event.leg.situation, other) == 0 } {
      result.confidence(other) == @confidence(other)
    }
  }

  spec before = self
  var mind = self
  for at, event in events {
    invariant every other: Situation {
      if every each in events { likeness(each.leg.situation, other) == 0 } {
        mind.lessons(other) == before.lessons(other)
          and limits.standing(mind.memories, other) == limits.standing(before.memories, other)
          and limits.standing(mind.memories, other.cousin)
            == limits.standing(before.memories, other.cousin)
      }
    }

    mind.remember(MomentId { flight, number: at + 1 }, event, practised == event.leg.situation)
  }

  mind
}

spec fn is_fresh(
  memory: Memory,
  flight: Int,
  at: Int,
  event: Event,
  practised: Situation?,
) -> Bool {
  memory.id.flight == flight
    and memory.id.number == at + 1
    and memory.recalls(event, practised == event.leg.situation)
    and memory.remarks.is_empty()
    and memory.contradiction is none
    and memory.limit is none
}

pub fn Mind.find(self, id: MomentId) -> Size? { @memories.find_where(memory => memory.id == id) }

// Whether this is `before` after one explanation of the memory at this position, and of no other.
pub spec fn Mind.has_heard_explanation(
  self,
  before: Mind,
  at: Int,
  cause: Cause,
  evening: Int,
) -> Bool {
  @memories.size == before.memories.size and every position, memory in @memories {
    if position == at {
      memory.has_heard_explanation(before.memories[position], cause, evening)
    } else {
      memory == before.memories[position]
    }
  }
}

// The bird puts the memory at this position down to a cause.
pub fn Mind.hear_explanation(
  edit self,
  at: Size,
  cause: Cause,
  evening: Int,
) -> ExplanationResponse {
  require at < @memories.size

  claim @has_heard_explanation(old self, at, cause, evening)

  // A remark leaves her confidence in unlike situations as it was.
  claim every other: Situation {
    if likeness((old @memories)[at].leg.situation, other) == 0 {
      @confidence(other) == (old self).confidence(other)
    }
  }

  // She weighs it by the trust that she had, which goes up if her evidence backs it and down if
  // not.
  claim if result is :weighed(remark) {
    familiarity = (old @memories)[at].familiarity(cause)
    @memories[at].remarks.last() == remark
      and remark.judgment == (old @memories)[at].evidence.judge(cause)
      and remark.credence == credence(remark.judgment.fit, familiarity, old @trust)
      and match remark.judgment.fit {
        :against => @trust < old @trust or @trust == 0
        :open => @trust == old @trust
        :backed => @trust > old @trust or @trust == 100
      }
  }

  // A contradiction is noticed and costs trust, and a repetition gains nothing.
  claim (result is :contradicted(_) | :still_in_doubt(_))
    == (old @memories)[at].was_told_otherwise(cause)
  claim (result is :still_in_doubt(_)) == ((old @memories)[at].contradiction is not none)
  claim if result is :contradicted(_) { @trust < old @trust or @trust == 0 }

  // What's on record as a contradiction's cost, and so caps an apology, is what it really cost.
  claim if result is :contradicted(_) {
    @memories[at].contradiction is some(clash) and @trust == old @trust + clash.trust_change
  }

  claim if (old @memories)[at].was_told(cause) { self == old self }

  response = @memories[at].hear_explanation(cause, evening, @trust)
  @trust += match response {
    :weighed(remark) => remark.trust_change
    :contradicted(clash) => clash.trust_change
    :heard_before(_) | :still_in_doubt(_) => 0
  }

  response
}

// Whether this is `before` after one apology for the memory at this position, and for no other.
pub spec fn Mind.has_heard_apology(self, before: Mind, at: Int, evening: Int) -> Bool {
  @memories.size == before.memories.size and every position, memory in @memories {
    was = before.memories[position]
    if position == at {
      cost = -(was.contradiction?.trust_change else 0)
      gain = if was.contradiction?.apology is none { min(10, cost) } else { 0 }
      memory.has_heard_apology(was, evening, before.trust)
        and @trust == min(before.trust + gain, 100)
    } else {
      memory == was
    }
  }
}

// The bird says sorry for the explanations that she threw out of the memory at this position.
pub fn Mind.hear_apology(edit self, at: Size, evening: Int) -> ApologyResponse {
  require at < @memories.size, @memories[at].contradiction is not none

  claim @has_heard_apology(old self, at, evening)

  // It changes no lesson, confidence or standing limit, and feeds no habit or story.
  claim every situation: Situation {
    @lessons(situation) == (old self).lessons(situation)
      and limits.standing(@memories, situation) == limits.standing(old @memories, situation)
      and @confidence(situation) == (old self).confidence(situation)
  }

  claim every cause: Cause, went_well: Bool {
    @weight(cause, went_well) == (old self).weight(cause, went_well)
  }

  // It never costs trust, and a repetition gains nothing.
  claim @trust >= old @trust and @memories[at].contradiction?.apology is not none
  claim if (old @memories)[at].contradiction?.apology is not none { self == old self }

  response = @memories[at].hear_apology(evening, @trust)
  if response is :accepted(apology) { @trust += apology.trust_change }
  response
}

// The position of her latest memory of this very situation.
pub fn Mind.find_latest(self, situation: Situation) -> Size? {
  claim match result {
    some(at) => at < @memories.size
      and @memories[at].leg.situation == situation
      and every later in at + 1..@memories.size { @memories[later].leg.situation != situation }
    none => every memory in @memories { memory.leg.situation != situation }
  }

  @memories.find_last_where(memory => memory.leg.situation == situation)
}

// Whether this is `before` after one limit, given to her latest moment in a situation and no other.
pub spec fn Mind.has_heard_limit(
  self,
  before: Mind,
  situation: Situation,
  level: Level,
  evening: Int,
) -> Bool {
  @memories.size == before.memories.size and every position, memory in @memories {
    if before.find_latest(situation) == position {
      memory.has_heard_limit(
        before.memories[position],
        level,
        limits.best_unaided(before.memories, situation),
        evening,
        before.trust,
      )
    } else {
      memory == before.memories[position]
    }
  }
}

// The bird tells her the hardest leg that she's good for. It belongs to her latest moment there, so
// flying the situation again makes room for a new one.
pub fn Mind.hear_limit(
  edit self,
  situation: Situation,
  level: Level,
  evening: Int,
) -> LimitResponse {
  require @find_latest(situation) is not none

  claim @has_heard_limit(old self, situation, level, evening)

  // It changes no lesson, feeds no habit or story, and leaves unlike situations as they were.
  claim every any_situation: Situation {
    @lessons(any_situation) == (old self).lessons(any_situation)
  }

  claim every cause: Cause, went_well: Bool {
    @weight(cause, went_well) == (old self).weight(cause, went_well)
  }

  claim every other: Situation {
    if likeness(situation, other) == 0 { @confidence(other) == (old self).confidence(other) }
  }

  at = @find_latest(situation) else panic("she has flown it")
  best = limits.best_unaided(@memories, situation)
  response = @memories[at].hear_limit(level, best, evening, @trust)
  @trust += match response {
    :weighed(limit) => limit.trust_change
    :contradicted(_, clash) => clash.trust_change
    :heard_before(_) | :still_in_doubt(_, _) => 0
  }

  response
}
