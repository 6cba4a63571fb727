// These read what the player sees, mostly on every evening of whole seasons, and set it beside her
// mind.
import ./helpers { record_of }
import ./sittings { Screen, Sitting, a_season, praise, read_tenths }

test "a belief is traced to its flights and remarks" {
  traced = Sitting(7, "fly; 2 skill; fly").ask("why navigation").prose()
  expect traced.contains(
    "1.2 Fog at the harbour mouth: scraped through. +0.4 she put it down to luck"
  )
  expect traced.contains("+9.9 after flight 1 you said skill, and she believed it 72%")
  expect traced.contains("2.1 Navigation across the Inner Firth")
  expect not traced.contains("Engine")
}

test "her story and her trust are traced too" {
  expect Sitting(7, "fly; 1 skill; 2 skill; 3 skill")
    .ask("beliefs")
    .prose()
    .contains("because I'm good.")
  expect Sitting(7, "fly; 2 skill").ask("why skill").prose().contains("so it's 72% skill to her")
  trust = Sitting(7, "fly; 2 skill; fly; 1.2 luck").ask("why trust").prose()
  expect trust.contains("began at 80, and is now 67")
  expect trust.contains("+2 Of 1.2, after flight 1, you said skill")
  expect trust.contains("-15 Of 1.2, after flight 2, you said luck, having said skill.")
}

test "'why' shows only the limit that counts, which may be the similar situation's" {
  var sitting = Sitting(0, "fly; {praise}; limit engine 18; fly; {praise}; limit ice 7")
  expect sitting.say("why engine")
    .prose()
    .contains(
      "71% The limit that you set on 1.1: -5.9 after flight 1 you said engine limit 18, and she believed it 74% = 20.1 in all."
    )
  _ = sitting.say("fly; fly")
  expect sitting.say("limit engine 12").prose().contains("ice -1.0, engine -4.5.")
  expect sitting.say("why engine")
    .prose()
    .contains(
      "skill The limit that you set on 3.1: -15.9 after flight 3 you said engine limit 12, and she believed it 74% = 17.6 in all."
    )
  expect sitting.say("why ice")
    .prose()
    .contains(
      "skill The limit that you set on 3.1, at half the belief: -5.2 after flight 3 you said engine limit 12, and she believed it 74% = 21.1 in all."
    )
  expect sitting.say("limit engine 25")
    .prose()
    .contains("ice +1.0, engine +13.0. She trusts you less.")
  expect sitting.say("beliefs")
    .prose()
    .contains("ice 22.1 I can do it. (Limit 7.) engine 30.6 I'm good at it. skill")
}

test "'why' says that the similar situation's limit counts at half the belief" {
  var sitting = Sitting(0, "fly; 1 skill; limit engine 8")
  expect sitting.say("why engine").lines.last_items(4)[..2] == [
    "      The limit that you set on 1.1:",
    "        -8.4  after flight 1 you said engine limit 8, and she believed it 73%",
  ]
  expect sitting.say("why ice").lines.last_items(4)[..2] == [
    "      The limit that you set on 1.1, at half the belief:",
    "        -0.6  after flight 1 you said engine limit 8, and she believed it 73%",
  ]
}

test "a trace names the praise in fog that taught her a habit in ice" {
  expect Sitting(7, "fly; 2 skill; fly; 1 skill; fly; fly")
    .ask("why ice")
    .prose()
    .ends_with(
      "= 7.4 in all. Lessons from engine trouble count by half. "
        + "Her habit of putting successes down to skill was fed by what you said of 1.2, 2.1."
    )
}

test "a trace marks what she threw out later, and leaves out what came too late" {
  script = "fly; 2 skill; 3 skill; 3 luck; fly; 1 skill; fly; fly; 2 skill; 1.2 luck"
  expect Sitting(7, script)
    .ask("why ice")
    .prose()
    .ends_with(
      "= 7.4 in all. Lessons from engine trouble count by half. "
        + "Her habit of putting successes down to skill was fed by what you said of 1.2 (since thrown out), 2.1."
    )
}

test "a trace names a habit of failures, and none that has nothing to name" {
  script = "fly; 2 skill; 3 skill; 3 luck; fly; 1 skill; 3 weather; fly; fly; fly"
  expect Sitting(7, script)
    .ask("why swell")
    .prose()
    .ends_with(
      "= -1.8 in all. Lessons from crosswinds count by half. "
        + "Her habit of putting failures down to weather was fed by what you said of 2.3."
    )
}

test "a trace leaves out a remark that she didn't believe at all" {
  told = Sitting(3).ask("fly; 3 weather; 3 luck; 1 luck; fly; why swell").prose()
  expect told.contains("you said luck, and she believed it 0%")
  expect told.ends_with(
    "Her habit of putting successes down to luck was fed by what you said of 1.1."
  )
}

test "a trace leaves out a second remark that she threw out at once, along with an older one" {
  script = "fly; 1 effort; 2 skill; fly; 1 skill; 1.1 skill; 1.1 luck; fly; fly"
  expect Sitting(7, script)
    .ask("why ice")
    .prose()
    .ends_with("Her habit of putting successes down to skill was fed by what you said of 1.2, 2.1.")
}

fn is_alike(a: Situation, b: Situation) -> Bool {
  a == b
    or (a, b) is (:crosswind, :swell)
      | (:swell, :crosswind)
      | (:fog, :navigation)
      | (:navigation, :fog)
      | (:ice, :engine)
      | (:engine, :ice)
}

// Whether, at the end of some evening, she was giving weight to the bird's word that this moment
// was down to this cause.
fn is_heeded(night: Sitting, at: Size, cause: Cause) -> Bool {
  memory = night.game.season.mind.memories.get(at) else return false
  memory.contradiction is none
    and memory.remarks.any(remark => remark.cause == cause and remark.credence > 0)
}

// What a trace has to say of her habits, given the sitting at the end of each evening so far. It
// never looks at a remark's date: a remark fed a habit if she took it with her on a flight, no
// later than the last where that habit showed.
fn habits_behind(nights: [Sitting], situation: Situation) -> List<Text> {
  memories = nights[nights.size - 1].game.season.mind.memories
  var paragraphs = List<Text>()
  for (went_well, kind) in [(true, "successes"), (false, "failures")] {
    for cause in [Cause.skill, Cause.effort, Cause.weather, Cause.luck] {
      latest = memories.last_where(memory => {
        is_alike(memory.leg.situation, situation)
          and (memory.went_well(), memory.first_thought) == (went_well, cause)
      }) else continue

      var names = List<Text>()
      for at, memory in memories {
        was_heeded = nights[..latest.id.flight].any(night => is_heeded(night, at, cause))
        if memory.went_well() != went_well or not was_heeded { continue }
        is_kept = is_heeded(nights[nights.size - 1], at, cause)
        names.push(if is_kept { "{memory.id}" } else { "{memory.id} (since thrown out)" })
      }

      if names.is_empty() { continue }
      paragraphs.push(
        "Her habit of putting {kind} down to {cause.name} was fed by what you said of {names.join(", ")}."
      )
    }
  }

  paragraphs
}

// The paragraphs that follow a trace's total, with their wrapping undone.
fn after_total(screen: Screen) -> List<Text> {
  paragraphs =
    screen.lines.split_where(line => line.is_blank()).filter(lines => not lines.is_empty())
  paragraphs[2..].map(lines => lines.join(" "))
}

// The bird explains one of her latest few moments, so that it often comes back to the same one.
data Aside { back: u8, cause: Cause }

test "whatever is said, a trace names just the remarks that fed its habits in time" (
  seed: u32,
  talks: [[Aside; 3]; 12],
) {
  var sitting = Sitting(seed)
  var nights: List<Sitting> = [sitting]
  for asides in talks {
    _ = sitting.fly()
    count = sitting.game.season.mind.memories.size
    for aside in asides {
      _ = sitting.explain(count - 1 - Int(aside.back) % min(count, 6), aside.cause)
    }

    nights.push(sitting)
    for situation in Situation.all {
      expect after_total(sitting.ask("why {situation.name}")) == habits_behind(nights, situation)
    }
  }
}

test "'why fog' lists every moment and remark that counts, and its figures add up" {
  nights = a_season()
  for evening, sitting in nights {
    mind = sitting.game.season.mind
    for situation in Situation.all {
      confidence = mind.confidence(situation)
      rows = sitting.ask("why {situation.name}").rows
      expect rows[0] == "== {capitalized(situation.noun)}: \"{self_image(confidence)}\" =="
      memories = mind.memories.filter(memory => is_alike(memory.leg.situation, situation))
      if memories.is_empty() {
        expect confidence == 0 and rows[1..] == ["She has never met anything like it."]
        continue
      }

      var at = 1, total = 0
      for memory in memories {
        lines = record_of(memory)
        expect rows[at] == lines[0]
        var subtotal = 0
        for offset in 1..lines.size {
          (figure, words) = rows[at + offset].cut(' ')
          expect words == lines[offset]
          subtotal += read_tenths(figure) else panic("no figure")
          if offset == 1 {
            expect subtotal
              == memory.own_lesson() / if memory.leg.situation == situation { 1 } else { 2 }
          }
        }

        expect subtotal == memory.lesson() / if memory.leg.situation == situation { 1 } else { 2 }
        at += lines.size
        total += subtotal
      }

      ["=", figure, ..] = rows[at].words().list() else panic("no total")
      expect read_tenths(figure) == total and total == confidence
      expect rows[at] == "= {figure} in all. Lessons from {situation.cousin.noun} count by half."
      expect rows[at + 1..].join(" ") == habits_behind(nights[..=evening], situation).join(" ")
    }
  }
}

test "'why trust' lists every remark, and its figures add up" {
  for sitting in a_season() {
    mind = sitting.game.season.mind
    rows = sitting.ask("why trust").rows
    expect rows[0] == "== \"{opinion_of_bird(mind.trust)}\" =="
    expect rows[1].starts_with("Her trust began at 80, and is now {mind.trust}.")
    var said = List<Text>()
    for memory in mind.memories {
      for remark in memory.remarks {
        fit = match memory.evidence.judge(remark.cause).fit {
          :against => "against her evidence"
          :open => "which she couldn't check"
          :backed => "which her evidence backed"
        }

        said.push(
          "{remark.trust_change} Of {memory.id}, after flight {remark.evening}, you said {remark.cause.name}, {fit}."
        )
      }

      if memory.contradiction is some(clash) {
        said.push(
          "{clash.trust_change} Of {memory.id}, after flight {clash.evening}, you said {clash.cause.name}, having said {clash.earlier.cause.name}."
        )
      }
    }

    expect rows[2..].map(row => "{row.trim_prefix("+")}") == said
    expect rows[2..] == sitting.trust_entries()
  }
}

// The rows that trace the successes, or the failures, that she puts down to a cause, and their sum.
fn shares_of(mind: Mind, cause: Cause, went_well: Bool) -> (List<Text>, Int) {
  var rows = List<Text>(), total = 0
  for memory in mind.memories {
    share = memory.weight(cause)
    if memory.evidence.outcome.went_well != went_well or share == 0 { continue }
    rows += record_of(memory) + ["so it's {share}% {cause.name} to her"]
    total += share
  }

  (rows, total)
}

test "'why skill' gives a moment's share after two remarks, and the totals beside it" {
  sitting = Sitting(1, "f; Good luck: 1.; 1 weather; 2 skill; 2 effort; next")
  expect sitting.ask("why skill").lines[3..11] == [
    "Of her successes:",
    "  1.2 Fog at the harbour mouth: cleanly flown.",
    "        she put it down to luck",
    "        after flight 1 you said skill, and she believed it 55%",
    "        after flight 1 you said effort, and she believed it 21%",
    "        so it's 44% skill to her",
    "",
    "That comes to 44, beside effort 21, weather 55, luck 257. Her nerves add 100",
  ]
}

test "'why luck' lists what she puts down to it, and her story is the largest total" {
  for sitting in a_season() {
    mind = sitting.game.season.mind
    for cause in Cause.all {
      var expected: List<Text> = ["== What she puts down to {cause.name} =="]
      for (went_well, kind, leaning) in [
        (true, "successes", Cause.luck),
        (false, "failures", Cause.skill),
      ] {
        (shares, total) = shares_of(mind, cause, went_well)
        totals = Cause.all.map(each => (each, shares_of(mind, each, went_well).1))
        others = totals.filter(pair => pair.0 != cause).map(pair => "{pair.0.name} {pair.1}")
        expected.push(if shares.is_empty() { "None of her {kind}." } else { "Of her {kind}:" })
        expected += shares
        expected.push("That comes to {total}, beside {others.join(", ")}.")
        expected.push("Her nerves add 100 to {leaning.name}, and she goes by the largest.")

        largest = totals.max_by(pair => pair.1 + if pair.0 == leaning { 100 } else { 0 })?.0
        expect (mind.story(went_well) == cause) == (largest == cause)
        if largest == cause {
          origin = if cause == leaning { ", as she has always suspected" } else { "" }
          expected.push("So she says{origin}: \"{creed(went_well, cause)}\"")
        }
      }

      expect sitting.ask("why {cause.name}").prose() == expected.join(" ")
    }
  }
}

test "'why storms' lists the failures that she blames on the weather, and they add up" {
  for sitting in a_season() {
    (shares, total) = shares_of(sitting.game.season.mind, :weather, false)
    rows = sitting.ask("why storms").rows
    expect rows[2..2 + shares.size] == shares
    verdict = if total >= 100 { ` So she says: "A storm cone means what it says."` } else { "" }
    expect rows[2 + shares.size..].join(" ")
      == "That comes to {total}, and it takes 100 for her to heed the storm cone.{verdict}"
    expect sitting.ask("beliefs").prose().contains("A storm cone") == (total >= 100)
  }
}

test "'why drilling' gives each moment's share of two situations, and keeps its totals in columns" {
  lines =
    Sitting(0, "fly; 1 effort; 2 effort; 3 effort; ".repeat(2) + "fly").ask("why drilling").lines
  expect lines[6..8] == [
    "        for engine, that's effort 55 and luck 23",
    "        for ice, that's effort 27 and luck 11",
  ]
  expect lines.has("  crosswind   effort   77   luck   37")
  expect lines.has(`So she says: "It's worth drilling: crosswind, swell, engine."`)
}

test "'why drilling' lists what she puts down to effort and luck, and it adds up" {
  for sitting in a_season() {
    var expected = List<Text>(), efforts = [0; 6], lucks = [0; 6]
    for memory in sitting.game.season.mind.memories {
      (effort, luck) = (memory.weight(:effort), memory.weight(:luck))
      if effort + luck == 0 { continue }
      expected += record_of(memory)
      for (situation, part) in [(memory.leg.situation, 1), (memory.leg.situation.cousin, 2)] {
        expected.push("for {situation.name}, that's effort {effort / part} and luck {luck / part}")
        efforts[Int(situation)] += effort / part
        lucks[Int(situation)] += luck / part
      }
    }

    expected.push("In all:")
    var worthwhile = List<Text>()
    for at, situation in Situation.all {
      expected.push("{situation.name} effort {efforts[at]} luck {lucks[at]}")
      if efforts[at] >= 50 and efforts[at] * 2 > lucks[at] { worthwhile.push(situation.name) }
    }

    screen = sitting.ask("why drilling")
    expect screen.rows[1..=expected.size] == expected
    for prose in [screen.prose(), sitting.ask("beliefs").prose()] {
      expect prose.contains("It's worth drilling") == not worthwhile.is_empty()
      expect worthwhile.is_empty()
        or prose.contains("It's worth drilling: {worthwhile.join(", ")}.")
    }
  }
}
