// Her letters home to her sister.
import ./creeds { creed, self_image }
import ./dialogue
import ./evidence { Cause, convincing }
import ./limits
import ./memory { Memory, MomentId }
import ./mind { Mind, nervous_cause }
import ./page { Page }
import ./portrait { Portrait }
import ./season { Flight, Season }
import ./tracing
import ./voices
import ./world { Situation }

const flights_per_letter = 2

pub data Letter {
  after_flight: Int,
  portrait: Portrait,
  creeds: List<Text>,  // How she explained success and failure when she wrote it.
  paragraphs: List<Text>,
  postscript: Text?,
  complaint: MomentId?,  // The contradiction that the postscript is about.
}

pub fn is_due(season: Season, sent: [Letter]) -> Bool {
  season.flights.size >= (sent.size + 1) * flights_per_letter
}

fn travels(flights: [Flight]) -> Text {
  trips = flights.map(flight => {
    "{flight.route.title}{if flight.is_delivered() { "" } else { " (or part of it)" }}"
  })

  trips.join(" and ")
}

table retelling(went_well: Bool, cause: Cause) -> Str {
  true  | :skill   => "Nobody did it for me, Dot. It was my own two hands."
  true  | :effort  => "It came right because I worked at it, like long division."
  true  | :weather => "Really the weather did it, and I was only aboard."
  true  | :luck    => "It was pure luck, of course."
  false | :skill   => "There's no excuse. I simply haven't got it in me."
  false | :effort  => "I hadn't put the hours in, and that at least I can mend."
  false | :weather => "But you should have seen the weather. Nobody could have done better."
  false | :luck    => "It was just bad luck, and might have happened to anyone."
}

// Whether she has her view of a moment from what the bird said of earlier ones.
fn is_learned(mind: Mind, memory: Memory) -> Bool {
  // A letter never credits the bird with a habit that `why` can't trace to it.
  spec habit = tracing.Habit { went_well: memory.went_well(), cause: memory.first_thought }
  claim if result and mind.memories.has(memory) and memory.remarks.is_empty() {
    not tracing.habit_roots(mind, memory.leg.situation, habit).is_empty()
  }

  account = memory.account()
  account != nervous_cause(memory.went_well()) and mind.memories.any(other => {
    other.contradiction is none
      and other.went_well() == memory.went_well()
      and other.remarks.any(remark => {
        remark.cause == account and remark.evening < memory.id.flight and remark.credence > 0
      })
  })
}

// Says where her account of a moment came from.
fn provenance(mind: Mind, memory: Memory) -> Text {
  if memory.contradiction is not none { return "I had to work that out for myself." }
  account = memory.account()
  if memory.remarks.first_where(remark => remark.cause == account) is some(remark) {
    words = dialogue.birds_words(memory.went_well(), account)
    return if account == memory.first_thought {
      "I thought so at the time, and the albatross agrees."
    } else if remark.credence >= convincing {
      "I didn't see it until the albatross said, '{words}'"
    } else {
      "The albatross said, '{words}' I wasn't sure then, but it has stuck."
    }
  }

  if memory.remarks.first() is some(remark) {
    return "The albatross puts it down to {remark.cause.name}, but I was there."
  }

  if is_learned(mind, memory) {
    "The albatross didn't need to say so. I can do its voice myself now."
  } else {
    "The albatross said nothing about it."
  }
}

// She tells the moment that mattered most, and prefers one that the bird spoke of.
fn anecdote(mind: Mind, after_flight: Int) -> Text {
  recent = mind.memories.filter(memory => memory.id.flight > after_flight)
  memory = recent.max_by(
    each => (each.evidence.outcome == :mishap, not each.remarks.is_empty(), each.lesson().abs())
  ) else panic("every flight has a moment")

  how = match memory.evidence.outcome {
    :clean => "it went beautifully"
    :scraped => "I just got through"
    :botched => "it went badly"
    :mishap => "I ended up in the sea (don't tell Mother)"
  }

  [
    "I must tell you about {memory.leg.phrase()}, where {how}.",
    retelling(memory.went_well(), memory.account()),
    provenance(mind, memory),
  ].join(" ")
}

// Her strongest and weakest situations.
fn stocktaking(mind: Mind) -> Text {
  ranked = Situation.all.sorted_by(situation => mind.confidence(situation))
  (worst, best) = (ranked[0], ranked[ranked.size - 1])
  (low, high) = (self_image(mind.confidence(worst)), self_image(mind.confidence(best)))
  if low == high {
    "Ask me about anything from {best.noun} to {worst.noun}, and it's the same: {high}"
  } else {
    "You ask how I'm getting on. {page.capitalized(best.noun)}? {high} {page.capitalized(worst.noun)}? {low}"
  }
}

// She sets out her story in the first letter, and after that only when it changes.
fn reflection(creeds: [Text], sent: [Letter]) -> Text {
  previous = sent.last() else return " I have it all worked out. {creeds.join(" ")}"
  changed = creeds.filter(each => not previous.creeds.has(each))
  if changed.is_empty() { "" } else { " I see it differently now. {changed.join(" ")}" }
}

// She tells of the standing limit on her latest moment, among those since her last letter.
fn latest_limit(mind: Mind, after_flight: Int) -> Text {
  held = Situation.all
    .filter_map(situation => limits.standing(mind.memories, situation))
    .filter(each => each.moment.flight > after_flight)
  latest = held.max_by(each => (each.moment.flight, each.moment.number)) else return ""
  view = if latest.limit.credence >= convincing {
    "I try to remember it."
  } else {
    "What does a bird know?"
  }

  " The albatross says that I'm good for {latest.limit.level} with {latest.situation.noun}, and no more. {view}"
}

fn complaint_about(memory: Memory) -> Text {
  clash = memory.contradiction else panic("she only complains of a contradiction")
  close = if clash.apology is none {
    "Do you suppose that it just says things?"
  } else {
    "Still, it has said sorry."
  }

  "The albatross put {memory.leg.phrase()} down to {clash.earlier.cause.name}, and afterward to {clash.cause.name}. It can't be both. {close}"
}

spec fn is_in_voice(passage: Str, voice: Portrait, story: Cause, has_drilled: Bool) -> Bool {
  passage == voices.farewell(voice) or any earlier in 0..5 {
    passage == voices.confession(voice, earlier, story, has_drilled)
  }
}

pub fn write(season: Season, sent: [Letter]) -> Letter {
  require is_due(season, sent)

  // The voice is that of who she has become, and goes by her story and her latest mornings.
  spec drilled = season.flights[sent.size * 2..].any(flight => flight.practised is not none)
  claim result.portrait == portrait.of(season)
  claim result.paragraphs.last() is some(heart)
    and is_in_voice(heart, result.portrait, season.mind.story(true), drilled)

  mind = season.mind
  voice = portrait.of(season)
  since = sent.size * flights_per_letter
  heart: Text = if season.is_over() {
    voices.farewell(voice)
  } else {
    earlier = sent.count(letter => letter.portrait == voice)
    has_drilled = season.flights[since..].any(flight => flight.practised is not none)
    voices.confession(voice, earlier, mind.story(true), has_drilled)
  }

  creeds = [true, false].map(went_well => "{creed(went_well, mind.story(went_well))}")
  paragraphs: List<Text> = [
    "{voices.home_news[sent.size]} My last two trips were {travels(season.flights[since..])}.",
    anecdote(mind, since),
    stocktaking(mind) + reflection(creeds, sent) + latest_limit(mind, since),
    heart,
  ]

  grievance = mind.memories.first_where(memory => {
    memory.contradiction is not none and not sent.any(letter => letter.complaint == memory.id)
  })

  Letter {
    after_flight: season.flights.size,
    portrait: voice,
    creeds,
    paragraphs,
    postscript: grievance.map(memory => complaint_about(memory)),
    complaint: grievance?.id,
  }
}

pub fn Letter.show(self, edit sheet: Page) {
  sheet.heading("A letter home, after flight {@after_flight}")
  indented(edit sheet, voices.salutation(@portrait))
  for text in @paragraphs { indented(edit sheet, text) }
  indented(edit sheet, voices.signature(@portrait))
  if @postscript is some(text) { indented(edit sheet, "P.S. {text}") }
}

fn indented(edit sheet: Page, text: Str) {
  sheet.gap()
  sheet.hang("    ", text)
}
