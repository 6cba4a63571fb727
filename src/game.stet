// The conversation with the player: a line comes in, and a page goes out. It uses no ports.
import ./beliefs
import ./command { Slant, Talk, Target, Verb }
import ./debrief
import ./dialogue
import ./ending
import ./evidence { Cause }
import ./letters { Letter }
import ./logbook
import ./memory { Memory, MomentId }
import ./mind { Mind }
import ./page { Page, signed_tenths }
import ./routes
import ./season { Season }
import ./why
import ./world { Level, Situation }

pub type Game {
  pub readonly season: Season,
  sent: List<Letter> = [],
  pub readonly has_quit: Bool = false,
}

pub fn Game.new(seed: Int) -> Game { Game { season: Season.new(seed) } }

pub fn Game.opening(self) -> Page {
  var page = Page.new()
  page.heading("The Albatross Debriefs")
  page.paragraph(
    "Nell Tarrant is twenty-three, and the newest pilot of the Southern Isles Air Mail. She has a floatplane called the Petrel, a licence that she thinks was a clerical error, and twelve flights to make before winter. Nobody has taken the mail to the Last Light in a year."
  )
  page.paragraph(
    "You are an albatross. You can't touch the controls, and you can't choose her route. But you follow every flight, and afterward she asks you why it went as it did. She will remember what you say."
  )
  page.paragraph("This is season {@season.seed}. Type 'fly' to begin, or 'help'.")
  page.gap()
  page
}

fn help(edit page: Page) {
  page.gap()
  page.line("  fly           end the evening, and follow her next flight")
  page.line("  2 skill       put moment 2 of this flight down to skill, effort, weather")
  page.line("                or luck ('the fog was luck' works too)")
  page.line("  3.1 luck      go back to moment 1 of flight 3")
  page.line("  limit fog 20  tell her the hardest leg that she's good for in a situation")
  page.line("  sorry 1.2     apologise for explanations of a moment that she threw out")
  page.line("  beliefs       what she believes about herself")
  page.line("  why fog       trace a belief to its flights and remarks: name a situation,")
  page.line("                a cause, storms, drilling or trust")
  page.line("  routes        which routes she dares, and what the others would take")
  page.line("  log           every moment so far, and what was said about it")
  page.line("  letters       read her letters home again")
  page.line("  quit          leave her")
}

fn usage(verb: Verb) -> Text {
  match verb {
    :limit => "After 'limit', give a situation and a whole number from 0 to 100."
    :sorry => "After 'sorry', name one moment, as in 'sorry 1.2'."
    :why => {
      words = command.topics().map(each => "{each.word()}")
      "After 'why', name one of these: {words.join(", ")}."
    }
  }
}

fn Game.post_letter(edit self, edit page: Page) {
  letter = letters.write(@season, @sent)
  page.paragraph("That night she writes to her sister. You read it through the window.")
  letter.show(edit page)
  @sent.push(letter)
  if @season.is_over() { return ending.show(edit page, @season) }
  page.paragraph("Type 'fly' when it's morning.")
}

// Only claims call this, since they can't make a call that edits.
fn flown(season: Season) -> Season {
  var next = season
  _ = next.fly()
  next
}

spec fn Game.has_moved_on(self, before: Game) -> Bool {
  is_grounded = before.season.is_over() or letters.is_due(before.season, before.sent)
  @season == if is_grounded { before.season } else { flown(before.season) }
}

fn Game.fly(edit self, edit page: Page) {
  claim @has_moved_on(old self)

  // A letter waits until the evening's talk is over, and has the screen to itself.
  if letters.is_due(@season, @sent) { return @post_letter(edit page) }
  if @season.is_over() {
    return page.paragraph("The season is over, and the Petrel is in her shed.")
  }

  flight = @season.fly()
  debrief.report(edit page, @season, flight)
  if @season.is_over() {
    page.paragraph(
      "That was her last flight. Say what you have to, and then 'fly' to end the season."
    )
  }

  if flight.number == 1 {
    page.paragraph(
      "Pick a moment, and put it down to skill, effort, weather or luck, as in '1 skill'. Explain as many as you like, and then 'fly' again. Where you say nothing, her own explanation stands."
    )
  }
}

spec fn points_at(target: Target, memory: Memory, latest_flight: Int) -> Bool {
  match target {
    :id(id) => memory.id == id
    :number(number) => memory.id.flight == latest_flight and memory.id.number == number
    :situation(situation) => memory.id.flight == latest_flight and memory.leg.situation == situation
  }
}

// Returns the position of a moment in her memory.
fn Game.find(self, target: Target) -> Size? {
  spec memories = @season.mind.memories
  claim match result {
    some(at) => at < memories.size and points_at(target, memories[at], @season.flights.size)
    none => every memory in memories { not points_at(target, memory, @season.flights.size) }
  }

  latest = @season.flights.size
  match target {
    :id(id) => @season.mind.find(id)
    :number(number) => @season.mind.find(MomentId { flight: latest, number })
    :situation(situation) => @season.mind.memories.find_where(memory => {
      memory.id.flight == latest and memory.leg.situation == situation
    })
  }
}

// Prints what the bird said, her reply, and what it changed in her.
fn show_exchange(edit page: Page, said: Str, reply: Str, before: Mind, after: Mind) {
  page.gap()
  page.hang("You:  ", "\"{said}\"")
  page.hang("Nell: ", "\"{reply}\"")

  var changes = List<Text>()
  for situation in Situation.all {
    change = after.confidence(situation) - before.confidence(situation)
    if change != 0 { changes.push("{situation.word} {signed_tenths(change)}") }
  }

  var notes = List<Text>()
  if not changes.is_empty() { notes.push("Confidence: {changes.join(", ")}.") }
  if after.trust > before.trust { notes.push("She trusts you a little more.") }
  if after.trust < before.trust { notes.push("She trusts you less.") }
  if not notes.is_empty() { page.hang("      ", "[{notes.join(" ")}]") }
}

fn misfit(memory: Memory, cause: Cause, slant: Slant) -> Text {
  how = if memory.went_well() { "well" } else { "badly" }
  words = dialogue.birds_words(memory.went_well(), cause)
  "Moment {memory.id} went {how}, so you can't put it down to {slant.name} {cause.name}. If you mean \"{words}\", type '{memory.id} {cause.name}'."
}

fn Game.why_not_listening(self) -> Str? {
  if @season.flights.is_empty() { return "She hasn't flown yet. Type 'fly'." }
  if @season.is_over() and not letters.is_due(@season, @sent) {
    return "The season is over, and she has gone home with what you told her."
  }

  none
}

// She listens from her first landing until her sixth letter.
spec fn Game.is_listening(self) -> Bool {
  evening = @season.flights.size
  evening >= 1 and (evening < 12 or evening >= (@sent.size + 1) * 2)
}

// In that time she hears whatever fits the rules below. Talk changes nothing but her mind.
spec fn Game.has_heard(self, before: Game, talk: Talk) -> Bool {
  @sent == before.sent
    and @season.has_same_facts(before.season)
    and if before.is_listening() {
      is_mind_after(@season.mind, before, talk)
    } else {
      @season.mind == before.season.mind
    }
}

spec fn is_mind_after(mind: Mind, before: Game, talk: Talk) -> Bool {
  (then, evening) = (before.season.mind, before.season.flights.size)
  match talk {
    // She hears the very cause that was given, of the very moment that was meant, unless a success
    // was called bad or a failure good.
    :explanation(target, cause, slant) => if before.find(target) is some(at)
        and slant != (if then.memories[at].went_well() { Slant.bad } else { Slant.good }) {
      mind.has_heard_explanation(then, at, cause, evening)
    } else {
      mind == then
    }

    // She hears any limit on a situation that she has flown.
    :limit(situation, level) => if then.memories.any(memory => memory.leg.situation == situation) {
      mind.has_heard_limit(then, situation, level, evening)
    } else {
      mind == then
    }

    // She hears an apology for the very moment that was meant, if she threw out its explanations.
    :apology(target) => if before.find(target) is some(at)
        and then.memories[at].contradiction is not none {
      mind.has_heard_apology(then, at, evening)
    } else {
      mind == then
    }
  }
}

// Whether she's listening is asked here, once, so only this may call the three functions below.
fn Game.talk(edit self, edit page: Page, talk: Talk) {
  claim @has_heard(old self, talk)

  if @why_not_listening() is some(reason) { return page.paragraph(reason) }
  match talk {
    :explanation(target, cause, slant) => @explain(edit page, target, cause, slant)
    :limit(situation, level) => @limit(edit page, situation, level)
    :apology(target) => @apologise(edit page, target)
  }
}

fn Game.explain(edit self, edit page: Page, target: Target, cause: Cause, slant: Slant?) {
  claim if (old self).is_listening() { @has_heard(old self, :explanation(target, cause, slant)) }

  at = @find(target) else return page.paragraph(
    "Nell remembers no such moment. Give its number in this flight, or in an earlier one, as in '1.1 luck'. 'log' lists them all."
  )

  before = @season.mind
  if slant is some(said) and said.went_well != before.memories[at].went_well() {
    return page.paragraph(misfit(before.memories[at], cause, said))
  }

  response = @season.explain(at, cause)
  memory = @season.mind.memories[at]
  reply = dialogue.explanation_reply(memory, response)
  show_exchange(edit page, dialogue.birds_explanation(memory, cause), reply, before, @season.mind)
}

fn Game.limit(edit self, edit page: Page, situation: Situation, level: Level) {
  claim if (old self).is_listening() { @has_heard(old self, :limit(situation, level)) }

  if @season.mind.find_latest(situation) is none {
    return page.paragraph("She hasn't met {situation.noun} yet.")
  }

  before = @season.mind
  reply = dialogue.limit_reply(@season.limit(situation, level))
  show_exchange(edit page, dialogue.birds_limit(situation, level), reply, before, @season.mind)
}

fn Game.apologise(edit self, edit page: Page, target: Target) {
  claim if (old self).is_listening() { @has_heard(old self, :apology(target)) }

  at = @find(target)
    else return page.paragraph("Nell remembers no such moment. 'log' lists them all.")

  before = @season.mind
  memory = before.memories[at]
  if memory.contradiction is none {
    return page.paragraph(
      "She has thrown out no explanation of {memory.id}, so there's nothing to forgive."
    )
  }

  reply = dialogue.apology_reply(@season.apologise(at))
  show_exchange(edit page, dialogue.birds_apology(memory), reply, before, @season.mind)
}

pub fn Game.respond(edit self, line: Str) -> Page {
  // What the bird says reaches her as it was typed. Only that and a flight can change her.
  claim if not line.is_blank() and command.parse(line) is some(:talk(talk)) {
    @has_heard(old self, talk)
  }

  claim if not line.is_blank() and command.parse(line) == :fly { @has_moved_on(old self) }
  claim if line.is_blank() or command.parse(line) is not some(:talk(_) | :fly) {
    @season == old @season and @sent == old @sent
  }

  var page = Page.new()
  if line.is_blank() { return page }
  match command.parse(line) {
    none => page.paragraph("Nell doesn't follow. Type 'help' for what you can say.")
    some(:fly) => @fly(edit page)
    some(:talk(talk)) => @talk(edit page, talk)
    some(:garbled(verb)) => page.paragraph(usage(verb))
    some(:beliefs) => beliefs.show(edit page, @season.mind)
    some(:why(topic)) => why.show(edit page, @season.mind, topic)
    some(:routes) => routes.show(edit page, @season.mind)
    some(:log) => logbook.show(edit page, @season.mind)
    some(:letters) => {
      if @sent.is_empty() { page.paragraph("She hasn't written home yet.") }
      for letter in @sent { letter.show(edit page) }
    }
    some(:help) => help(edit page)
    some(:quit) => {
      @has_quit = true
      page.paragraph("You lean on the wind, and it takes you.")
    }
  }

  page.gap()
  page
}
