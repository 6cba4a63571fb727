// What a moment teaches her, and what she puts it down to, given all that was said of it.
part of memory

// What a moment does to her confidence in the same situation. It's in tenths of a Level.
pub type Lesson = Int where -400 <= it <= 400

// The lesson of an everyday moment, if she's entirely sure of its cause.
table everyday_lesson(outcome: Outcome, cause: Cause) -> Lesson {
  :clean or :scraped  | :skill            => 150
  :clean or :scraped  | :effort           => 110
  :clean or :scraped  | :weather          => 20
  :clean or :scraped  | :luck             => 10
  :botched            | :skill            => -140
  :botched            | :effort           => -50
  :mishap             | :skill            => -200
  :mishap             | :effort           => -120
  :botched or :mishap | :weather or :luck => -10
}

// How sure she is of an explanation that nobody has given her.
const own_credence = 50

fn Memory.full_lesson(self, cause: Cause) -> Lesson {
  everyday_lesson(@evidence.outcome, cause) * @impact / 100
}

// What she'd have learned if the bird had kept quiet.
pub fn Memory.own_lesson(self) -> Lesson { @full_lesson(@first_thought) * own_credence / 100 }

fn moved_toward(from: Lesson, to: Lesson, share: Percent) -> Lesson {
  claim min(from, to) <= result <= max(from, to)

  from + (to - from) * share / 100
}

// The lesson as it stood after the first `count` remarks. Each moves it toward the lesson of its
// own cause, as far as she believes it.
pub fn Memory.lesson_after(self, count: Size) -> Lesson {
  require count <= @remarks.size

  // No talk can make a failure raise her confidence, or a success lower it.
  claim if @went_well() { result > 0 } else { result < 0 }

  var lesson = @own_lesson()
  for remark in @remarks[..count] {
    lesson = moved_toward(lesson, @full_lesson(remark.cause), remark.credence)
  }

  lesson
}

// Once the bird has contradicted itself about a moment, she throws out all that it said of it.
pub fn Memory.lesson(self) -> Lesson {
  claim if @went_well() { result > 0 } else { result < 0 }
  claim if @contradiction is not none or @remarks.is_empty() { result == @own_lesson() }

  if @contradiction is none { @lesson_after(@remarks.size) } else { @own_lesson() }
}

spec fn Memory.weight_after(self, count: Int, cause: Cause) -> Int {
  if count <= 0 or count > @remarks.size {
    return if cause == @first_thought { 50 } else { 0 }
  }

  (before, remark) = (@weight_after(count - 1, cause), @remarks[count - 1])
  before + ((if remark.cause == cause { 100 } else { 0 }) - before) * remark.credence / 100
}

// How much of this moment she now puts down to a cause. Remarks crowd out her first thought.
pub fn Memory.weight(self, cause: Cause) -> Percent {
  // What she has thrown out counts for nothing.
  claim if @contradiction is not none or @remarks.is_empty() {
    result == if cause == @first_thought { 50 } else { 0 }
  }

  claim if @contradiction is none { result == @weight_after(@remarks.size, cause) }

  var weight: Percent = if cause == @first_thought { own_credence } else { 0 }
  if @contradiction is not none { return weight }
  for remark in @remarks {
    target = if remark.cause == cause { 100 } else { 0 }
    weight += (target - weight) * remark.credence / 100
  }

  weight
}

// She holds at most two remarks, since a third would repeat or contradict one. An explanation
// that's against her evidence reaches at most 25, and leaves her first thought or the other remark
// ahead.
proof fn doubted_is_outweighed(memory: Memory, cause: Cause) {
  require memory.contradiction is none, cause != memory.first_thought
  require memory.evidence.judge(cause).fit == :against

  spec count = memory.remarks.size
  claim memory.weight_after(count, cause) <= memory.weight_after(count, memory.first_thought)
    or (count == 2
      and memory.weight_after(2, cause) < memory.weight_after(2, memory.remarks[0].cause))

  prove count <= 2 by {
    prove if count > 2 {
      memory.remarks[0].cause != memory.remarks[1].cause
        and memory.remarks[0].cause != memory.remarks[2].cause
        and memory.remarks[1].cause != memory.remarks[2].cause
    }
  }
}

// The explanation that she'd give if you asked her today.
pub fn Memory.account(self) -> Cause {
  // No run of remarks can talk her into an account that her evidence is against.
  claim result == @first_thought or @evidence.judge(result).fit != :against
  claim if @contradiction is not none { result == @first_thought }

  // It's what weighs most with her, and her first thought wins a tie.
  claim every cause: Cause { @weight(cause) <= @weight(result) }
  claim result == @first_thought or @weight(result) > @weight(@first_thought)

  var best = @first_thought
  for cause in Cause.all {
    if @weight(cause) > @weight(best) { best = cause }
  }

  prove every cause: Cause { @weight(cause) <= @weight(best) }
  prove if @contradiction is none and best != @first_thought {
    @evidence.judge(best).fit != :against
  } by {
    if @evidence.judge(best).fit == :against { doubted_is_outweighed(self, best) }
  }

  best
}
