import random
import ./coaches { Coach }
import ./helpers { explain_latest, live, live_at, tell_limit }
import ./mind { Mind }
import ./sittings { Sitting, praise, read_tenths }
import ./sky { Conditions }

test "she weighs a limit against her best, as she would a new explanation" {
  (level, fit, believed, trust): (Level, Fit, Int, Int) = each(
    (0, :against, 21, 76),
    (19, :against, 21, 76),
    (20, :backed, 72, 82),
    (30, :backed, 72, 82),
    (31, :open, 55, 80),
    (100, :open, 55, 80),
  )

  var mind = Mind.new()
  live_at(edit mind, :fog, 20)
  :weighed(limit) = tell_limit(edit mind, :fog, level) else panic("it's the first limit")
  expect (limit.fit, limit.credence, mind.trust) == (fit, believed, trust)
}

test "her best is her hardest success in that very situation, without help that she saw" {
  var mind = Mind.new()
  live_at(edit mind, :navigation, 50)
  live_at(edit mind, :fog, 45, each(:botched, :mishap))
  live_at(edit mind, :fog, 40, :clean, Conditions { weather: :kind, luck: :bad })
  live_at(edit mind, :fog, 35, :clean, Conditions { weather: :foul, luck: :good })
  expect best_unaided(mind.memories, :fog) == 0

  missed = Conditions { weather: each(:ordinary, :foul), luck: :good, is_fluke_hidden: true }
  live_at(edit mind, :fog, 30, :scraped, missed)
  live_at(edit mind, :fog, 10)
  expect best_unaided(mind.memories, :fog) == 30
}

test "a moment takes one limit, and flying that very situation again makes room for another" {
  var mind = Mind.new()
  live_at(edit mind, :fog, 20)
  :weighed(first) = tell_limit(edit mind, :fog, 25) else panic("it's the first limit")
  live_at(edit mind, :navigation, 20)
  told = mind
  expect tell_limit(edit mind, :fog, 25) == :heard_before(first)
  expect mind == told

  :contradicted(_, clash) = tell_limit(edit mind, :fog, 26) else panic("she didn't notice")
  expect (clash.evening, clash.level, mind.trust) == (2, 26, 67)
  doubting = mind
  expect tell_limit(edit mind, :fog, each(25, 26, 27)) is :still_in_doubt(_, _)
  expect mind == doubting

  live_at(edit mind, :fog, 20, :botched)
  expect tell_limit(edit mind, :fog, 25) is :weighed(_)
  expect mind.memories.map(memory => memory.limit?.evening) == [some(1), none, some(3)]
}

test "a limit never clashes with an explanation, and throwing out one leaves the other" {
  var mind = Mind.new()
  live_at(edit mind, :fog, 20)
  explain_latest(edit mind, :skill)
  :weighed(limit) = tell_limit(edit mind, :fog, 25) else panic("it's the first limit")
  var doubts_the_limit = copy mind
  _ = tell_limit(edit doubts_the_limit, :fog, 26)
  expect doubts_the_limit.memories[0].lesson() == mind.memories[0].lesson()
  expect doubts_the_limit.hear_explanation(0, :effort, 1) is :weighed(_)

  explain_latest(edit mind, :luck)
  expect tell_limit(edit mind, :fog, 25) == :heard_before(limit)
}

// Her lessons come to 21.8 in fog and 10.9 in navigation, her best in fog is 20, and her trust 82.
fn praised_in_fog() -> Mind {
  var mind = Mind.new()
  live(edit mind, :fog, :clean, :foul)
  explain_latest(edit mind, :skill)
  mind
}

fn confidences(mind: Mind) -> List<Int> {
  Situation.all.map(situation => mind.confidence(situation))
}

test "a limit takes its share of the excess, and half that share in the similar situation" {
  // She believes the first 21%, and the others 73%.
  (level, fog, navigation): (Level, Int, Int) =
    each((0, 218 - 45, 109 - 11), (20, 218 - 13, 109), (22, 218, 109))
  var mind = praised_in_fog()
  _ = tell_limit(edit mind, :fog, level)
  expect confidences(mind) == [0, 0, fog, navigation, 0, 0]
}

test "half of an odd belief isn't rounded" {
  var mind = praised_in_fog()
  _ = tell_limit(edit mind, :fog, 20)  // She believes it 73%.
  expect deduction(none, standing(mind.memories, :fog), 1200)?.amount == 365
}

test "a limit holds back later lessons too, by the belief that she first gave it" {
  var mind = praised_in_fog()
  _ = tell_limit(edit mind, :fog, 22)
  live(edit mind, :fog, :clean, :foul)
  explain_latest(edit mind, :skill)
  expect mind.confidence(:fog) == mind.lessons(:fog) - (mind.lessons(:fog) - 220) * 73 / 100
  expect mind.confidence(:fog) < mind.lessons(:fog)
}

test "a limit doesn't lift her when her lessons come to less" {
  var mind = Mind.new()
  live(edit mind, :fog, :mishap)
  before = confidences(mind)
  _ = tell_limit(edit mind, :fog, each(0, 10, 100))
  expect confidences(mind) == before and mind.confidence(:fog) < 0
}

test "of two limits the one that takes more counts, and its own wins a tie" {
  var mind = Mind.new()
  live_at(edit mind, :navigation, 8)
  live_at(edit mind, :fog, 8)
  _ = tell_limit(edit mind, :navigation, 20)  // She believes both 55%.
  _ = tell_limit(edit mind, :fog, 30)
  (lessons, source, amount): (Int, Situation, Int) =
    each((300, :navigation, 27), (398, :navigation, 54), (400, :fog, 55), (500, :fog, 110))

  (own, similar) = (standing(mind.memories, :fog), standing(mind.memories, :navigation))
  counted = deduction(own, similar, lessons) else panic("neither counts")
  expect (counted.source.situation, counted.amount) == (source, amount)
  expect deduction(own, similar, 203) is none
}

test "a new limit replaces the old for good, even when it's thrown out" {
  var mind = praised_in_fog()
  _ = tell_limit(edit mind, :fog, 20)
  live(edit mind, :fog, :clean)
  expect standing(mind.memories, :fog)?.limit.level == 20
  _ = tell_limit(edit mind, :fog, 90)
  expect standing(mind.memories, :fog)?.limit.level == 90
  _ = tell_limit(edit mind, :fog, 20)
  expect standing(mind.memories, :fog) is none
  expect mind.confidence(:fog) == mind.lessons(:fog)
}

test "she outgrows a limit only by a later unaided success on a harder leg of that situation" {
  var mind = praised_in_fog()
  _ = tell_limit(edit mind, :fog, 15)  // She has done 20 already.
  trust = mind.trust
  live_at(edit mind, :navigation, 40)
  live_at(edit mind, :fog, 15)
  live_at(edit mind, :fog, 40, :botched)
  live_at(edit mind, :fog, 40, :clean, Conditions { weather: :kind, luck: :even })
  live_at(edit mind, :fog, 40, :clean, Conditions { weather: :ordinary, luck: :good })
  held = standing(mind.memories, :fog) else panic("it should still stand")

  for _ in 0..2 { live_at(edit mind, :fog, 16, :scraped) }
  expect standing(mind.memories, :fog) is none and mind.trust == trust
  for at in 0..mind.memories.size {
    expect outgrown(mind.memories, at) == if at == 6 { held } else { none }
  }
}

test "she doesn't outgrow a limit that was replaced or thrown out" {
  var mind = praised_in_fog()
  _ = tell_limit(edit mind, :fog, 20)
  if each(false, true) { live_at(edit mind, :fog, 10) }
  _ = tell_limit(edit mind, :fog, 40)
  live_at(edit mind, :fog, 30)
  expect outgrown(mind.memories, mind.memories.size - 1) is none
}

test "the surprise of outgrowing a limit is reckoned with that limit" {
  var mind = praised_in_fog()
  _ = tell_limit(edit mind, :fog, 20)
  live_at(edit mind, :fog, 25)
  expect mind.memories[1].impact == 100 + 250 - (218 - 13)
  expect mind.confidence(:fog) == mind.lessons(:fog)
}

test "a limit puts her off a route that she dared" {
  var sitting = Sitting(0, "fly; {praise}; fly; {praise}")
  expect sitting.say("routes").prose().contains("dares The Three Widows")
  expect sitting.say("limit fog 12")
    .prose()
    .contains("[Confidence: fog -8.5, navigation -3.7. She trusts")
  expect sitting.say("routes").prose().contains("fears The Three Widows")
  _ = sitting.say("fly")
  expect sitting.say("fly").prose().starts_with("== Flight 3 of 12: the Cannery ==")
}

// A plain model of the rules. Where the game works everything out from her memories, this keeps
// the state of each situation as it goes.
data Told { moment: MomentId, situation: Situation, level: Int, belief: Int, evening: Int }

// What she has heard of limits in a situation since she last flew it.
type Heard = nothing | one | two

data Ground {
  latest: MomentId? = none,
  best: Int = 0,
  stands: Told? = none,
  heard: Heard = :nothing,
}

type Model {
  grounds: List<Ground> = List.filled(6, Ground {}),
  log: List<(MomentId, Text)> = [],
  trust_rows: List<(MomentId, Text)> = [],
}

fn sum_of_lessons(memories: [Memory], situation: Situation) -> Int {
  memories.sum(memory => match memory.leg.situation {
    from if from == situation => memory.lesson()
    from if from == situation.cousin => memory.lesson() / 2
    else => 0
  })
}

// The limit that counts, and what it takes.
fn Model.counting(self, memories: [Memory], situation: Situation) -> (Told?, Int) {
  sum = sum_of_lessons(memories, situation)
  (own, other) = (@grounds[Int(situation)].stands, @grounds[Int(situation.cousin)].stands)
  by_own = own.map(told => (sum - told.level * 10) * told.belief / 100) else 0
  by_other = other.map(told => (sum - told.level * 10) * told.belief / 200) else 0
  if by_own <= 0 and by_other <= 0 { return (none, 0) }
  if by_other > by_own { (other, by_other) } else { (own, by_own) }
}

fn Model.confidence(self, memories: [Memory], situation: Situation) -> Int {
  sum_of_lessons(memories, situation) - @counting(memories, situation).1
}

fn Told.words(self) -> Text {
  "after flight {@evening} you said {@situation.name} limit {@level}, and she believed it {@belief}%"
}

fn Model.fly(edit self, edit sitting: Sitting) {
  (first, trust) = (sitting.game.season.mind.memories.size, sitting.game.season.mind.trust)
  report = sitting.fly().rows
  (memories, flights) = (sitting.game.season.mind.memories, sitting.game.season.flights)
  var boasts = List<Text>()
  for offset, event in flights[flights.size - 1].events {
    (memory, leg, day) = (memories[first + offset], event.leg, event.conditions)
    stretch = leg.difficulty * 10 - @confidence(memories[..first + offset], leg.situation)
    expect memory.impact - 100
      == (if memory.went_well() { stretch } else { -stretch }).clamp(0, 100)

    edit ground = @grounds[Int(leg.situation)]
    ground.latest = memory.id
    ground.heard = :nothing
    was_helped = day.weather == :kind or (day.luck == :good and not day.is_fluke_hidden)
    if was_helped or event.outcome is :botched | :mishap { continue }
    ground.best = max(ground.best, leg.difficulty)
    if ground.stands is some(told) and leg.difficulty > told.level {
      boasts.push(
        "Nell: \"You said {told.level}, and that was {leg.difficulty}. So much for my limit.\""
      )
      @log.push((told.moment, "she outgrew that limit at {memory.id}"))
      ground.stands = none
    }
  }

  expect report.filter(row => row.contains("my limit")) == boasts
  expect sitting.game.season.mind.trust == trust
}

fn Model.limit(edit self, edit sitting: Sitting, situation: Situation, level: Level) {
  edit ground = @grounds[Int(situation)]
  moment = ground.latest else {
    expect sitting.ask("limit {situation.name} {level}").prose()
      == "She hasn't met {situation.noun} yet."
    return
  }

  (before, evening) = (sitting.game.season.mind, sitting.game.season.flights.size)
  _ = sitting.limit(situation, level)
  said = "you said {situation.name} limit {level}"
  (earned, why): (Int, Text) = if ground.heard == :nothing {
    (base, earns, fit) = match level - ground.best {
      ..=-1 => (25, -4, "against her evidence")
      0..=10 => (85, 2, "which her evidence backed")
      else => (65, 0, "which she couldn't check")
    }

    told = Told { moment, situation, level, belief: base * (100 + 3 * before.trust) / 400, evening }
    @log.push((moment, told.words()))
    ground.stands = told
    ground.heard = :one
    (earns, fit)
  } else if ground.stands is some(told) and told.level != level {
    @log.push((moment, "after flight {evening} {said}, and she threw both out"))
    having_said = "having said {told.level}"
    ground.stands = none
    ground.heard = :two
    (-15, having_said)
  } else {
    expect sitting.game.season.mind == before
    return
  }

  change = (before.trust + earned).clamp(0, 100) - before.trust
  expect sitting.game.season.mind.trust == before.trust + change
  sign = if change > 0 { "+" } else { "" }
  @trust_rows.push((moment, "{sign}{change} Of {moment}, after flight {evening}, {said}, {why}."))
}

fn Model.check_confidence(self, sitting: Sitting) {
  (memories, beliefs) = (sitting.game.season.mind.memories, sitting.ask("beliefs").rows)
  for at, situation in Situation.all {
    confidence = @confidence(memories, situation)
    expect read_tenths(beliefs[at + 1].words().list()[1]) == confidence
    expect beliefs[at + 1].cut('(').1 == @grounds[at].stands.map(told => "Limit {told.level}.)")

    // Each figure in a trace begins its line, and is the only kind of word with a sign.
    (trace, total) = sitting.ask("why {situation.name}").prose().cut_text(" = ")
    figures =
      trace.words().filter(word => word[0] is '+' | '-').filter_map(word => read_tenths(word))
    expect figures.sum() == confidence
    if total is some(rest) { expect read_tenths(rest.cut(' ').0) == confidence }
    (counted, amount) = @counting(memories, situation)
    reach = if counted?.situation == situation.cousin { ", at half the belief" } else { "" }
    expect trace.cut_text("The limit that you set on ").1
      == counted.map(told => "{told.moment}{reach}: -{amount / 10}.{amount % 10} {told.words()}")
  }
}

// The rows that were noted for each moment, in the order of her memories.
fn in_order(memories: [Memory], rows: [(MomentId, Text)]) -> List<Text> {
  memories.flat_map(memory => rows.filter(row => row.0 == memory.id).map(row => row.1))
}

fn Model.check_records(self, sitting: Sitting) {
  mind = sitting.game.season.mind
  expect sitting.ask("log").rows.filter(row => row.contains("limit"))
    == in_order(mind.memories, @log)
  expect sitting.trust_entries().filter(entry => entry.contains("limit"))
    == in_order(mind.memories, @trust_rows)
}

fn Model.check_letter(self, sitting: Sitting) {
  var expected: Text? = none
  for memory in sitting.game.season.mind.memories {
    told = @grounds[Int(memory.leg.situation)].stands else continue
    if told.moment != memory.id or memory.id.flight < sitting.game.season.flights.size - 1 {
      continue
    }

    view = if told.belief >= 60 { "I try to remember it." } else { "What does a bird know?" }
    expected = "{told.level} with {told.situation.noun}, and no more. {view}"
  }

  letter = sitting.ask("fly").prose()
  match letter.cut_text("The albatross says that I'm good for ").1 {
    some(rest) => expect expected is some(words) and rest.starts_with(words)
    none => expect expected is none
  }
}

// After the coach has explained a flight, the bird gives these limits.
data Telling { situation: Situation, level: Level }

fn play_beside_model(coach: Coach, seed: Int, evenings: [List<Telling>]) -> Model {
  var sitting = Sitting(seed), model = Model {}
  for tellings in evenings {
    model.fly(edit sitting)
    sitting.debrief(coach)
    for telling in tellings { model.limit(edit sitting, telling.situation, telling.level) }
    model.check_confidence(sitting)
    model.check_records(sitting)
    if sitting.game.season.flights.size % 2 == 0 { model.check_letter(sitting) }
  }

  model
}

test "whatever limits are given, what's printed agrees with a plain model" (
  coach: Coach,
  seed: u32,
  evenings: [[Telling; 2]; 12],
) {
  _ = play_beside_model(coach, seed, evenings.map(tellings => tellings.map(each => each)))
}

test "so it does with limits near her legs, which she repeats, throws out and outgrows" {
  models = List.filled_by(60, seed => {
    var rng = random.new(seed), evenings = List<List<Telling>>()
    for _ in 0..12 {
      var tellings = List<Telling>()
      for _ in 0..rng.below(4) {
        tellings.push(Telling {
          situation: Situation.all[rng.below(6)],
          level: 9 + 11 * rng.below(4),
        })
      }

      evenings.push(tellings)
    }

    play_beside_model(if seed % 3 == 0 { :mentor } else { :flatterer }, seed, evenings)
  })

  rows = models.flat_map(model => model.log + model.trust_rows)
  for words in ["outgrew", "threw both out", "against", "backed", "couldn't check"] {
    expect rows.count(row => row.1.contains(words)) >= 20
  }
}
