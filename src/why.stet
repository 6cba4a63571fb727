// The `why` pages, which trace each belief to the flights and remarks that it came from.
import ./command { Topic }
import ./creeds { creed, drilling_creed, opinion_of_bird, self_image, storm_creed }
import ./entries { Statement, moment_line }
import ./evidence { Cause }
import ./limits { Deduction }
import ./memory { Memory }
import ./mind { Mind, nerves, nervous_cause }
import ./page { Page, capitalized, signed_tenths, tenths }
import ./plans
import ./tracing { Habit, Source }
import ./trust { first_trust }
import ./world { Situation }

pub fn show(edit page: Page, mind: Mind, topic: Topic) {
  match topic {
    :situation(situation) => trace_confidence(edit page, mind, situation)
    :cause(cause) => trace_cause(edit page, mind, cause)
    :storms => trace_storms(edit page, mind)
    :drilling => trace_drilling(edit page, mind)
    :trust => trace_trust(edit page, mind)
  }
}

fn describe(memory: Memory, source: Source) -> Text {
  match source {
    :own_thought => entries.first_thought(memory)
    :remark(remark) => Statement.of_remark(remark).history()
    :contradiction(clash) => Statement.of_contradiction(clash).history()
  }
}

fn amount_line(edit page: Page, amount: Int, text: Str) {
  page.hang("{signed_tenths(amount).pad_start(12)}  ", text)
}

table kind_word(went_well: Bool) -> Str {
  true  => "successes"
  false => "failures"
}

fn habit_paragraph(edit page: Page, mind: Mind, situation: Situation, habit: Habit) {
  names = tracing.habit_roots(mind, situation, habit).map(memory => {
    "{memory.id}{if memory.contradiction is none { "" } else { " (since thrown out)" }}"
  })

  if names.is_empty() { return }
  page.paragraph(
    "Her habit of putting {kind_word(habit.went_well)} down to {habit.cause.name} was fed by what you said of {names.join(", ")}."
  )
}

fn trace_confidence(edit page: Page, mind: Mind, situation: Situation) {
  confidence = mind.confidence(situation)
  page.heading("{capitalized(situation.noun)}: \"{self_image(confidence)}\"")
  roots = tracing.roots(mind, situation)
  if roots.is_empty() { return page.paragraph("She has never met anything like it.") }
  page.gap()
  for root in roots {
    moment_line(edit page, root.memory)
    for influence in root.influences {
      amount_line(edit page, influence.amount, describe(root.memory, influence.source))
    }
  }

  if mind.deduction(situation) is some(Deduction { source, amount }) {
    reach = if source.situation == situation { "" } else { ", at half the belief" }
    page.line("      The limit that you set on {source.moment}{reach}:")
    amount_line(edit page, -amount, Statement.of_limit(source.situation, source.limit).history())
  }

  page.line(
    "{"= {tenths(confidence)}".pad_start(12)}  in all. Lessons from {situation.cousin.noun} count by half."
  )
  for went_well in [true, false] {
    for cause in Cause.all {
      habit_paragraph(edit page, mind, situation, Habit { went_well, cause })
    }
  }
}

// A memory with her first thought, and each explanation of it.
fn history(edit page: Page, memory: Memory) {
  moment_line(edit page, memory)
  for influence in tracing.influences(memory, memory.leg.situation) {
    page.hang("        ", describe(memory, influence.source))
  }
}

// Lists the successes, or the failures, that she puts down to a cause.
fn put_down_to(edit page: Page, mind: Mind, cause: Cause, went_well: Bool) {
  kind = kind_word(went_well)
  memories = tracing.cause_roots(mind, cause, went_well)
  page.paragraph(if memories.is_empty() { "None of her {kind}." } else { "Of her {kind}:" })
  for memory in memories {
    history(edit page, memory)
    page.line("        so it's {memory.weight(cause)}% {cause.name} to her")
  }
}

fn trace_cause(edit page: Page, mind: Mind, cause: Cause) {
  page.heading("What she puts down to {cause.name}")
  for went_well in [true, false] {
    put_down_to(edit page, mind, cause, went_well)
    others = Cause.all
      .filter(other => other != cause)
      .map(other => "{other.name} {mind.weight(other, went_well)}")
    page.paragraph(
      "That comes to {mind.weight(cause, went_well)}, beside {others.join(", ")}. Her nerves add {nerves} to {nervous_cause(went_well).name}, and she goes by the largest."
    )
    if mind.story(went_well) == cause {
      origin = if cause == nervous_cause(went_well) { ", as she has always suspected" } else { "" }
      page.paragraph("So she says{origin}: \"{creed(went_well, cause)}\"")
    }
  }
}

fn trace_storms(edit page: Page, mind: Mind) {
  page.heading("What she blames on the weather")
  put_down_to(edit page, mind, :weather, false)
  page.paragraph(
    "That comes to {mind.weight(:weather, false)}, and it takes {plans.blame_to_heed} for her to heed the storm cone."
  )
  if plans.heeds_forecast(mind) { page.paragraph("So she says: \"{storm_creed}\"") }
}

fn trace_drilling(edit page: Page, mind: Mind) {
  page.heading("What she thinks that work can change")
  page.gap()
  for memory in tracing.drilling_roots(mind) {
    history(edit page, memory)
    for situation in [memory.leg.situation, memory.leg.situation.cousin] {
      effort = plans.share_near(memory, situation, :effort)
      luck = plans.share_near(memory, situation, :luck)
      page.line("        for {situation.word}, that's effort {effort} and luck {luck}")
    }
  }

  page.paragraph("In all:")
  for situation in Situation.all {
    effort = plans.weight_near(mind, situation, :effort)
    luck = plans.weight_near(mind, situation, :luck)
    page.line(
      "  {situation.word.pad_end(11)} effort {"{effort}".pad_start(4)}   luck {"{luck}".pad_start(4)}"
    )
  }

  page.paragraph(
    "She thinks a situation worth drilling when its effort comes to {plans.effort_to_practise}, and is more than half its luck."
  )
  if drilling_creed(mind) is some(words) { page.paragraph("So she says: \"{words}\"") }
}

fn trace_trust(edit page: Page, mind: Mind) {
  page.heading("\"{opinion_of_bird(mind.trust)}\"")
  page.paragraph(
    "Her trust began at {first_trust}, and is now {mind.trust}. It can't go above 100 or below 0."
  )
  page.gap()
  for memory in mind.memories {
    for statement in entries.statements(memory) {
      change = statement.trust_change
      signed = if change > 0 { "+{change}" } else { "{change}" }
      page.hang("{signed.pad_start(5)}  ", statement.trust_entry(memory.id))
    }
  }
}
