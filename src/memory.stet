// One remembered moment: what she made of it, what the bird said of it, and what it teaches her.
import ./evidence { Cause, Evidence, Judgment, Percent, credence }
import ./flying { Outcome }
import ./world { Leg }

// Names a moment. Both numbers start at 1, and it's written as 3.2.
pub data MomentId { flight: Int, number: Int }

pub MomentId is Shown {
  fn text(self) -> Text { "{@flight}.{@number}" }
}

// What a moment does to her confidence in the same situation. It's in tenths of a Level.
pub type Lesson = Int where -200 <= it <= 200

// The lesson of a moment, if she's entirely sure of its cause.
table full_lesson(outcome: Outcome, cause: Cause) -> Lesson {
  :clean or :scraped  | :skill            => 130
  :clean or :scraped  | :effort           => 80
  :clean or :scraped  | :weather          => 20
  :clean or :scraped  | :luck             => 10
  :botched            | :skill            => -100
  :botched            | :effort           => -40
  :mishap             | :skill            => -200
  :mishap             | :effort           => -100
  :botched or :mishap | :weather or :luck => -10
}

pub data Remark {
  evening: Int,  // The number of the flight after which it was made.
  cause: Cause,
  judgment: Judgment,
  credence: Percent,
}

// How sure she is of an explanation that nobody has given her.
const own_credence = 50

pub type Memory {
  pub readonly id: MomentId,
  pub readonly leg: Leg,
  pub readonly evidence: Evidence,
  pub readonly first_thought: Cause,
  pub readonly remarks: List<Remark> = [],
}

pub fn Memory.new(id: MomentId, leg: Leg, evidence: Evidence, first_thought: Cause) -> Memory {
  Memory { id, leg, evidence, first_thought }
}

pub fn Memory.went_well(self) -> Bool { @evidence.outcome.went_well }

// What she'd have learned if the bird had kept quiet.
pub fn Memory.own_lesson(self) -> Lesson {
  full_lesson(@evidence.outcome, @first_thought) * own_credence / 100
}

fn moved_toward(from: Lesson, to: Lesson, share: Percent) -> Lesson {
  claim min(from, to) <= result <= max(from, to)

  from + (to - from) * share / 100
}

// The lesson as it stood after the first `count` remarks. Each moves it toward the lesson of its
// own cause, as far as she believes it.
pub fn Memory.lesson_after(self, count: Size) -> Lesson {
  require count <= @remarks.size

  // No talk can make a failure raise her confidence, or a success lower it.
  claim if @went_well() { result > 0 } else { result < 0 }

  var lesson = @own_lesson()
  for remark in @remarks[..count] {
    invariant if @went_well() { lesson > 0 } else { lesson < 0 }

    lesson = moved_toward(lesson, full_lesson(@evidence.outcome, remark.cause), remark.credence)
  }

  lesson
}

pub fn Memory.lesson(self) -> Lesson { @lesson_after(@remarks.size) }

// How much of this moment she now puts down to a cause. Remarks crowd out her first thought.
pub fn Memory.weight(self, cause: Cause) -> Percent {
  var weight: Percent = if cause == @first_thought { own_credence } else { 0 }
  for remark in @remarks {
    target = if remark.cause == cause { 100 } else { 0 }
    weight += (target - weight) * remark.credence / 100
  }

  weight
}

// The explanation that she'd give if you asked her today.
pub fn Memory.account(self) -> Cause {
  var best = @first_thought
  for cause in Cause.all {
    if @weight(cause) > @weight(best) { best = cause }
  }

  best
}

pub type Response =
  | weighed(Remark)
  | heard_before(Remark)  // This holds the earlier remark.

pub fn Memory.hear(edit self, cause: Cause, evening: Int, trust: Percent) -> Response {
  // Saying the same thing again changes nothing.
  claim if (old @remarks).any(remark => remark.cause == cause) { self == old self }

  if @remarks.first_where(remark => remark.cause == cause) is some(earlier) {
    return :heard_before(earlier)
  }

  judgment = @evidence.judge(cause)
  believed = credence(judgment.fit, cause == @first_thought, trust)
  remark = Remark { evening, cause, judgment, credence: believed }
  @remarks.push(remark)
  :weighed(remark)
}
