// Shows what she believes, and where each belief came from.
import ./command { Topic }
import ./entries { Statement, moment_line }
import ./evidence { Cause }
import ./limits { Deduction }
import ./memory { Memory }
import ./mind { Mind, nerves, nervous_cause }
import ./page { Page, capitalized, signed_tenths, tenths }
import ./plans
import ./tracing { Habit, Source }
import ./trust { first_trust }
import ./world { Route, Situation }

pub table self_image(confidence: Int) -> Str {
  ..=-1     => "I'm a danger to the public."
  0..=99    => "I can't really do it."
  100..=199 => "I might manage, close to home."
  200..=299 => "I can do it."
  300..=449 => "I'm good at it."
  else      => "There's nobody better."
}

pub table creed(went_well: Bool, cause: Cause) -> Str {
  true  | :skill   => "When it goes right, it's because I'm good."
  true  | :effort  => "When it goes right, it's because I worked."
  true  | :weather => "When it goes right, the weather let me."
  true  | :luck    => "When it goes right, it's a fluke."
  false | :skill   => "When it goes wrong, it's because I'm no good."
  false | :effort  => "When it goes wrong, I haven't practised enough."
  false | :weather => "When it goes wrong, it's the weather."
  false | :luck    => "When it goes wrong, it's bad luck."
}

table opinion_of_bird(trust: Int) -> Str {
  90..    => "I'd take the bird's word over the barometer's."
  65..=89 => "The bird is worth listening to."
  40..=64 => "I take the bird with a pinch of salt."
  else    => "The bird will say anything."
}

const storm_creed = "A storm cone means what it says."

fn drilling_creed(mind: Mind) -> Text? {
  worthwhile = Situation.all.filter(situation => plans.thinks_worth_practising(mind, situation))
  if worthwhile.is_empty() { return none }
  "It's worth drilling: {worthwhile.map(situation => situation.word).join(", ")}."
}

// A belief can't be shown without the topic that traces it.
data Belief { topic: Topic, figure: Text = "", words: Text }

fn held(mind: Mind) -> List<Belief> {
  var beliefs = Situation.all.map(situation => {
    confidence = mind.confidence(situation)
    mark = limits.standing(mind.memories, situation).map(each => " (Limit {each.limit.level}.)")
    Belief {
      topic: :situation(situation),
      figure: "{tenths(confidence).pad_start(6)}  ",
      words: self_image(confidence) + (mark else ""),
    }
  })

  for went_well in [true, false] {
    cause = mind.story(went_well)
    beliefs.push(Belief { topic: :cause(cause), words: creed(went_well, cause) })
  }

  if plans.heeds_forecast(mind) { beliefs.push(Belief { topic: :storms, words: storm_creed }) }
  if drilling_creed(mind) is some(words) { beliefs.push(Belief { topic: :drilling, words }) }
  beliefs.push(Belief { topic: :trust, words: opinion_of_bird(mind.trust) })
  beliefs
}

pub fn summary(edit page: Page, mind: Mind) {
  page.heading("What Nell believes")
  page.gap()
  for at, belief in held(mind) {
    if at == Situation.all.size { page.gap() }
    page.hang("  {belief.topic.word().pad_end(11)}{belief.figure}", belief.words)
  }

  page.paragraph("To trace a belief, type 'why' and the word that begins its line.")
}

// The confidence that each route takes, beside what she has.
pub fn routes(edit page: Page, mind: Mind) {
  page.heading("The routes")
  page.paragraph("She dares a route when her confidence reaches the number for each of its legs.")
  page.gap()
  for route in Route.all {
    legs = route.legs().map(leg => "{leg.situation.word} {leg.difficulty}").join(", ")
    stance = if route.rank == 0 {
      "duty"
    } else if plans.dares(mind, route, :fair) {
      "dares"
    } else {
      "fears"
    }

    page.line("  {stance.pad_end(7)}{capitalized(route.title).pad_end(19)}{legs}")
  }

  page.paragraph("Apart from the Last Light, each route has mail only every other day.")
  if plans.heeds_forecast(mind) {
    page.paragraph("When the storm cone is up, she needs {plans.storm_margin} more for each leg.")
  }
}

fn describe(memory: Memory, source: Source) -> Text {
  match source {
    :own_thought => entries.first_thought(memory)
    :remark(remark) => Statement.of_remark(remark).history()
    :contradiction(clash) => Statement.of_contradiction(clash).history()
  }
}

fn amount_line(edit page: Page, amount: Int, text: Str) {
  page.hang("{signed_tenths(amount).pad_start(12)}  ", text)
}

table kind_word(went_well: Bool) -> Str {
  true  => "successes"
  false => "failures"
}

fn habit_paragraph(edit page: Page, mind: Mind, situation: Situation, habit: Habit) {
  names = tracing.habit_roots(mind, situation, habit).map(memory => {
    "{memory.id}{if memory.contradiction is none { "" } else { " (since thrown out)" }}"
  })

  if names.is_empty() { return }
  page.paragraph(
    "Her habit of putting {kind_word(habit.went_well)} down to {habit.cause.name} was fed by what you said of {names.join(", ")}."
  )
}

pub fn why_confident(edit page: Page, mind: Mind, situation: Situation) {
  confidence = mind.confidence(situation)
  page.heading("{capitalized(situation.noun)}: \"{self_image(confidence)}\"")
  roots = tracing.roots(mind, situation)
  if roots.is_empty() { return page.paragraph("She has never met anything like it.") }
  page.gap()
  for root in roots {
    moment_line(edit page, root.memory)
    for influence in root.influences {
      amount_line(edit page, influence.amount, describe(root.memory, influence.source))
    }
  }

  if mind.deduction(situation) is some(Deduction { source, amount }) {
    reach = if source.situation == situation { "" } else { ", at half the belief" }
    page.line("      The limit that you set on {source.moment}{reach}:")
    amount_line(edit page, -amount, Statement.of_limit(source.situation, source.limit).history())
  }

  page.line(
    "{"= {tenths(confidence)}".pad_start(12)}  in all. Lessons from {situation.cousin.noun} count by half."
  )
  for went_well in [true, false] {
    for cause in Cause.all {
      habit_paragraph(edit page, mind, situation, Habit { went_well, cause })
    }
  }
}

// A memory with her first thought, and each explanation of it.
fn history(edit page: Page, memory: Memory) {
  moment_line(edit page, memory)
  for influence in tracing.influences(memory, memory.leg.situation) {
    page.hang("        ", describe(memory, influence.source))
  }
}

// Lists the successes, or the failures, that she puts down to a cause.
fn put_down_to(edit page: Page, mind: Mind, cause: Cause, went_well: Bool) {
  kind = kind_word(went_well)
  memories = tracing.cause_roots(mind, cause, went_well)
  page.paragraph(if memories.is_empty() { "None of her {kind}." } else { "Of her {kind}:" })
  for memory in memories {
    history(edit page, memory)
    page.line("        so it's {memory.weight(cause)}% {cause.name} to her")
  }
}

pub fn why_cause(edit page: Page, mind: Mind, cause: Cause) {
  page.heading("What she puts down to {cause.name}")
  for went_well in [true, false] {
    put_down_to(edit page, mind, cause, went_well)
    others = Cause.all
      .filter(other => other != cause)
      .map(other => "{other.name} {mind.weight(other, went_well)}")
    page.paragraph(
      "That comes to {mind.weight(cause, went_well)}, beside {others.join(", ")}. Her nerves add {nerves} to {nervous_cause(went_well).name}, and she goes by the largest."
    )
    if mind.story(went_well) == cause {
      origin = if cause == nervous_cause(went_well) { ", as she has always suspected" } else { "" }
      page.paragraph("So she says{origin}: \"{creed(went_well, cause)}\"")
    }
  }
}

pub fn why_storms(edit page: Page, mind: Mind) {
  page.heading("What she blames on the weather")
  put_down_to(edit page, mind, :weather, false)
  page.paragraph(
    "That comes to {mind.weight(:weather, false)}, and it takes {plans.blame_to_heed} for her to heed the storm cone."
  )
  if plans.heeds_forecast(mind) { page.paragraph("So she says: \"{storm_creed}\"") }
}

pub fn why_drilling(edit page: Page, mind: Mind) {
  page.heading("What she thinks that work can change")
  page.gap()
  for memory in tracing.drilling_roots(mind) {
    history(edit page, memory)
    for situation in [memory.leg.situation, memory.leg.situation.cousin] {
      effort = plans.share_near(memory, situation, :effort)
      luck = plans.share_near(memory, situation, :luck)
      page.line("        for {situation.word}, that's effort {effort} and luck {luck}")
    }
  }

  page.paragraph("In all:")
  for situation in Situation.all {
    effort = plans.weight_near(mind, situation, :effort)
    luck = plans.weight_near(mind, situation, :luck)
    page.line(
      "  {situation.word.pad_end(11)} effort {"{effort}".pad_start(4)}   luck {"{luck}".pad_start(4)}"
    )
  }

  page.paragraph(
    "She thinks a situation worth drilling when its effort comes to {plans.effort_to_practise}, and is more than half its luck."
  )
  if drilling_creed(mind) is some(words) { page.paragraph("So she says: \"{words}\"") }
}

pub fn why_trust(edit page: Page, mind: Mind) {
  page.heading("\"{opinion_of_bird(mind.trust)}\"")
  page.paragraph(
    "Her trust began at {first_trust}, and is now {mind.trust}. It can't go above 100 or below 0."
  )
  page.gap()
  for memory in mind.memories {
    for statement in entries.statements(memory) {
      change = statement.trust_change
      signed = if change > 0 { "+{change}" } else { "{change}" }
      page.hang("{signed.pad_start(5)}  ", statement.trust_entry(memory.id))
    }
  }
}

// Says when she outgrew the limit on this moment, if she has.
fn outgrowing(edit page: Page, mind: Mind, memory: Memory) {
  for at, later in mind.memories {
    if later.leg.situation != memory.leg.situation { continue }
    if limits.outgrown(mind.memories, at)?.moment == memory.id {
      page.line("        she outgrew that limit at {later.id}")
    }
  }
}

pub fn logbook(edit page: Page, mind: Mind) {
  page.heading("The logbook")
  if mind.memories.is_empty() { return page.paragraph("Its pages are blank.") }
  for memory in mind.memories {
    if memory.id.number == 1 { page.gap() }
    moment_line(edit page, memory)
    page.hang("        ", entries.first_thought(memory))
    for statement in entries.statements(memory) { page.hang("        ", statement.history()) }
    if memory.limit is not none { outgrowing(edit page, mind, memory) }
  }
}
