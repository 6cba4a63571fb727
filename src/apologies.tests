import random
import ./command
import ./evidence { Cause }
import ./helpers { explain_latest, live, tell_limit }
import ./mind { Mind }
import ./page { capitalized }
import ./sittings { Sitting, praise, slip }
import ./world { Level }

// She lives through one more moment, and the bird calls it skill and then luck.
fn live_and_slip(edit mind: Mind) {
  live(edit mind, :fog, :clean)
  for cause in [Cause.skill, Cause.luck] { explain_latest(edit mind, cause) }
}

fn earn_trust(edit mind: Mind, remarks: Int) {
  for _ in 0..remarks {
    live(edit mind, :ice, :clean, :foul)
    explain_latest(edit mind, :skill)
  }
}

test "an apology raises her trust by 10, up to 100, however long ago the slip was" {
  (remarks, before, after): (Int, Int, Int) =
    each((0, 65, 75), (12, 89, 99), (13, 91, 100), (18, 100, 100))
  var mind = Mind.new()
  live_and_slip(edit mind)
  earn_trust(edit mind, remarks)
  expect mind.trust == before
  :accepted(apology) = mind.hear_apology(0, 20) else panic("it's the first apology")
  expect (apology.evening, apology.trust_change, mind.trust) == (20, after - before, after)
}

test "an apology gives back only what its slip cost, when that was less than 10" {
  var mind = Mind.new()
  for _ in 0..7 { live_and_slip(edit mind) }
  expect mind.memories[6].contradiction?.trust_change == -2 and mind.trust == 0
  _ = mind.hear_apology(6, 7)
  expect mind.trust == 2
}

test "a second apology for a moment gains nothing, even if the first had no room to" {
  var mind = Mind.new()
  live_and_slip(edit mind)
  earn_trust(edit mind, each(0, 18))
  :accepted(first) = mind.hear_apology(0, 19) else panic("it's the first apology")
  live_and_slip(edit mind)
  before = mind
  expect mind.hear_apology(0, 20) == :heard_before(first)
  expect mind == before
  expect mind.hear_apology(mind.memories.size - 1, 20) is :accepted(_)
}

test "after an apology she still ignores that moment, and weighs others by her new trust" {
  var mind = Mind.new()
  live_and_slip(edit mind)
  _ = mind.hear_apology(0, 1)
  forgiving = mind
  expect mind.hear_explanation(0, each(Cause.all), 1) is :still_in_doubt(_)
  expect mind == forgiving and mind.confidence(:fog) == 10

  live(edit mind, :ice, :clean)
  :weighed(remark) = mind.hear_explanation(1, :skill, 2) else panic("it's the first remark")
  :weighed(limit) = tell_limit(edit mind, :ice, 20) else panic("it's the first limit")
  expect (remark.credence, limit.credence) == (52, 69)  // At 65, they'd be 47 and 62.
}

test "an apology brings nothing back, and what's said next is weighed by her new trust" {
  var sitting = Sitting(0, "fly; {slip}")
  shown = sitting.say("beliefs").prose()
  _ = sitting.say("sorry 1")
  expect sitting.say("beliefs").prose() == shown
  expect sitting.say("1 skill").prose().ends_with(`I've stopped listening to you about it."`)
  expect sitting.say("3 skill")
    .prose()
    .contains("[Confidence: crosswind +20.3, swell +10.1. She trusts")
}

test "saying sorry again gains nothing" {
  var sitting = Sitting(0, "fly; {slip}; fly; sorry 1.1; fly; fly")
  before = sitting
  expect sitting.say("sorry 1.1").prose()
    == `You: "Engine over the gasworks? I told you two different things. I'm sorry." `
      + `Nell: "You said so after flight 2. Saying it twice doesn't make it truer."`
  expect sitting == before
}

// In season 0 this leaves her trust at 93, after flight 6.
const slip_lived_down = "fly; {slip}; fly; 3 skill; fly; fly; {praise}; fly; {praise}; fly; "
  + "fly; 1 skill; 2 effort; 3 skill; fly; {praise}"

test "an apology on the last evening earns what room is left, and 'why trust' says how much" {
  var sitting = Sitting(0, slip_lived_down + "; fly".repeat(9))
  expect sitting.say("sorry 1.1").prose().ends_with("[She trusts you a little more.]")
  trust = sitting.say("why trust").prose()
  expect trust.contains("is now 100.")
  expect trust.contains("having said skill. +7 Of 1.1, after flight 12, you said sorry. +2 Of 2.3")
}

test "an apology when she trusts the bird wholly is accepted, and earns nothing" {
  var sitting = Sitting(0, slip_lived_down)
  for name in ["fog", "engine", "swell", "crosswind"] { _ = sitting.say("limit {name} 25") }
  expect sitting.game.season.mind.trust == 100
  expect sitting.say("sorry 1.1").prose().ends_with(`Well, we all get in a muddle."`)
  expect sitting.say("why trust")
    .prose()
    .contains("skill. 0 Of 1.1, after flight 6, you said sorry.")
}

test "a slip and an apology can't earn trust" {
  slips = "fly; 1 skill; 1 luck; 2 skill; 2 luck; 3 skill; 3 luck"
  var sitting = Sitting(1, "{slips}; {slips}")
  expect sitting.say("sorry 3").prose().ends_with(`Well, we all get in a muddle."`)
  expect sitting.game.season.mind.trust == 0
  expect sitting.say("sorry 3").prose().ends_with(`Saying it twice doesn't make it truer."`)

  _ = sitting.say("sorry 2; fly; fly; 1 effort; 1 weather")
  expect sitting.say("sorry 1").prose().ends_with("[She trusts you a little more.]")
  trust = sitting.say("why trust").prose()
  expect trust.contains("and is now 6.")
  expect trust.ends_with(
    "+10 Of 2.2, after flight 2, you said sorry. "
      + "-1 Of 2.3, after flight 2, you said skill, against her evidence. "
      + "0 Of 2.3, after flight 2, you said luck, having said skill. "
      + "0 Of 2.3, after flight 2, you said sorry. "
      + "-4 Of 3.1, after flight 3, you said effort, against her evidence. "
      + "-6 Of 3.1, after flight 3, you said weather, having said effort. "
      + "+6 Of 3.1, after flight 3, you said sorry."
  )
}

// The rest plays whole seasons of slips, limits and apologies beside a plain model of the rules.
// Each act is about one of her latest few moments, so that the talk often comes back to one.
type Act = explain(Cause) | limit(Level) | sorry
data Talk { back: u8, act: Act }

// What the bird has typed about one moment.
data Record {
  said_it_was_her: Bool = false,
  said_it_wasnt: Bool = false,
  cost: Int = 0,                // The trust that its explanations lost when they first clashed.
  apology: (Int, Int)? = none,  // Its evening, and what it earned.
  was_written_of: Bool = false,
}

fn Record.is_slip(self) -> Bool { @said_it_was_her and @said_it_wasnt }

type Model { records: List<Record> = [], answers: List<Text> = [] }

// The pages that an apology has to leave as they were.
fn other_pages(sitting: Sitting) -> List<Text> {
  topics = command.topics().filter(topic => topic != :trust).map(topic => "why {topic.word()}")
  beliefs = sitting.ask("beliefs").rows.filter(row => not row.starts_with("trust "))
  beliefs + (topics + ["routes", "letters"]).map(line => sitting.ask(line).prose())
}

fn Model.apologise(edit self, edit sitting: Sitting, at: Size) {
  edit record = @records[at]
  (before, evening) = (sitting.game.season, sitting.game.season.flights.size)
  if not record.is_slip() {
    id = before.mind.memories[at].id
    refusal = sitting.ask("sorry {id}").prose()
    expect refusal == "She has thrown out no explanation of {id}, so there's nothing to forgive."
    return @answers.push(refusal)
  }

  pages = other_pages(sitting)
  answer = sitting.apologise(at).prose()
  expect other_pages(sitting) == pages
  if record.apology is some((first, _)) {
    expect answer.ends_with("after flight {first}. Saying it twice doesn't make it truer.\"")
    expect sitting.game.season == before
  } else {
    earned = min(min(10, record.cost), 100 - before.mind.trust)
    note = if earned > 0 { " [She trusts you a little more.]" } else { "" }
    expect answer.ends_with("Well, we all get in a muddle.\"{note}")
    expect sitting.game.season.mind.trust == before.mind.trust + earned
    record.apology = (evening, earned)
  }

  @answers.push(answer)
}

// Each apology is listed once, straight after the contradiction that it was for.
fn Model.check_records(self, sitting: Sitting) {
  (log, trust) = (sitting.ask("log").prose(), sitting.trust_entries().join(" "))
  for at, record in @records {
    (evening, earned) = record.apology else continue
    memory = sitting.game.season.mind.memories[at]
    heading = " {memory.id} {capitalized(memory.leg.situation.word)} "
    (_, some(entry)) = log.cut_text(heading) else panic("it's not in the log")
    (_, some(rest)) = entry.cut_text("threw it all out ") else panic("nothing follows the slip")
    expect rest.starts_with("after flight {evening} you said sorry")

    figure = if earned > 0 { "+{earned}" } else { "0" }
    expect trust.contains(
      "having said {memory.remarks[0].cause.name}. {figure} Of {memory.id}, after flight {evening}, you said sorry."
    )
  }

  count = @records.count(record => record.apology is not none)
  expect log.count("sorry") == count
  expect sitting.ask("why trust").prose().count("sorry") == count
}

// A letter complains of the first slip that no other has.
fn Model.check_letter(edit self, sitting: Sitting) {
  close = sitting.ask("fly").prose().cut_text("It can't be both. ").1
  at = @records.find_where(record => record.is_slip() and not record.was_written_of) else {
    expect close is none
    return
  }

  expected: Str = if @records[at].apology is none {
    "Do you suppose that it just says things?"
  } else {
    "Still, it has said sorry."
  }

  expect close is some(rest) and rest.starts_with(expected)
  @records[at].was_written_of = true
  @answers.push(expected)
}

fn play_beside_model(seed: Int, evenings: [List<Talk>]) -> Model {
  var sitting = Sitting(seed), model = Model {}
  for talks in evenings {
    _ = sitting.fly()
    count = sitting.game.season.mind.memories.size
    model.records.grow_to(count, Record {})
    for Talk { back, act } in talks {
      at = count - 1 - Int(back) % min(count, 6)
      match act {
        :explain(cause) => {
          edit record = model.records[at]
          (was_slip, trust) = (record.is_slip(), sitting.game.season.mind.trust)
          _ = sitting.explain(at, cause)
          if cause is :skill | :effort {
            record.said_it_was_her = true
          } else {
            record.said_it_wasnt = true
          }

          if record.is_slip() and not was_slip {
            record.cost = trust - sitting.game.season.mind.trust
          }
        }
        :limit(level) =>
          _ = sitting.limit(sitting.game.season.mind.memories[at].leg.situation, level)
        :sorry => model.apologise(edit sitting, at)
      }
    }

    model.check_records(sitting)
    if sitting.game.season.flights.size % 2 == 0 { model.check_letter(sitting) }
  }

  model
}

test "whatever is said, apologies agree with a plain model" (seed: u32, evenings: [[Talk; 6]; 12]) {
  _ = play_beside_model(seed, evenings.map(talks => talks.map(each => each)))
}

test "so they do with a bird that often slips, and often says sorry" {
  models = List.filled_by(20, seed => {
    var rng = random.new(seed), evenings = List<List<Talk>>()
    for _ in 0..12 {
      var talks = List<Talk>()
      for _ in 0..10 {
        act: Act = match rng.below(8) {
          0 => :limit(10 * rng.below(4))
          1..=3 => :sorry
          else => :explain(Cause.all[rng.below(4)])
        }

        talks.push(Talk { back: u8(rng.below(6)), act })
      }

      evenings.push(talks)
    }

    play_beside_model(seed, evenings)
  })

  answers = models.flat_map(model => model.answers)
  for words in ["nothing to forgive", "muddle", "Saying it twice", "Do you suppose", "Still, it"] {
    expect answers.count(answer => answer.contains(words)) >= 10
  }
}
