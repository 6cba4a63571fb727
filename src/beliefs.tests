import ./sittings { Sitting, a_season, praise, read_tenths }

test "'beliefs' shows each situation's own confidence" {
  for sitting in a_season() {
    rows = sitting.ask("beliefs").rows
    for at, situation in Situation.all {
      confidence = sitting.game.season.mind.confidence(situation)
      words = rows[at + 1].words().list()
      expect words[0] == situation.name and read_tenths(words[1]) == confidence
      expect words[2..].join(" ") == self_image(confidence)
    }
  }
}

test "'beliefs' keeps its figures in a column" {
  var sitting = Sitting(7)
  _ = sitting.fly()
  _ = sitting.explain(1, :skill)
  lines = sitting.ask("beliefs").lines
  expect lines.has("  fog          20.7  I can do it.")
  expect lines.has("  ice           0.4  I can't really do it.")
}

test "'beliefs' marks a standing limit on its own situation, and 'why' shows what it takes" {
  var sitting = Sitting(1, "fly; {praise}; limit fog 9")
  expect sitting.say("beliefs").lines[5..7] == [
    "  fog          11.0  I might manage, close to home. (Limit 9.)",
    "  navigation    8.0  I can't really do it.",
  ]
  expect sitting.say("why fog").lines.last_items(5) == [
    "       +15.1  after flight 1 you said skill, and she believed it 55%",
    "      The limit that you set on 1.2:",
    "        -5.0  after flight 1 you said fog limit 9, and she believed it 72%",
    "      = 11.0  in all. Lessons from navigation count by half.",
    "",
  ]
  question = each("navigation", "skill", "luck", "storms", "drilling")
  expect not sitting.say("why {question}").prose().contains("limit")
}

test "a limit of 0 is marked too" {
  sitting = Sitting(1, "fly; the crosswinds were luck; Limit Fog 0.")
  expect sitting.ask("beliefs")
    .prose()
    .contains("fog 0.8 I can't really do it. (Limit 0.) navigation 0.4")
}

// Reads every belief off the screen, as its first word and the rest. It knows no list of beliefs,
// so one that's added later is read too.
fn shown_beliefs(sitting: Sitting) -> List<(Text, Text)> {
  lines = sitting.ask("beliefs").lines.filter(line => not line.is_blank())
  expect lines.first() == "== What Nell believes =="
  expect lines.last() == "To trace a belief, type 'why' and the word that begins its line."
  var shown = List<(Text, Text)>()
  for line in lines[1..lines.size - 1] {
    words = line.words().list()
    if line.starts_with("    ") {
      shown[shown.size - 1].1 += " " + words.join(" ")
    } else {
      figures = if read_tenths(words[1]) is none { 0 } else { 1 }
      shown.push((words[0], words[1 + figures..].join(" ")))
    }
  }

  shown
}

test "every belief that's shown is traced by 'why' and its first word" {
  for sitting in a_season() {
    for (word, belief) in shown_beliefs(sitting) {
      expect sitting.ask("why {word}").prose().contains("\"{belief}\"")
    }
  }
}

test "'beliefs' shows her story of success, her story of failure and her view of the bird" {
  for sitting in a_season() {
    mind = sitting.game.season.mind
    shown = shown_beliefs(sitting).map(pair => "{pair.0}: {pair.1}")
    expect shown[6] == "{mind.story(true).name}: {creed(true, mind.story(true))}"
    expect shown[7] == "{mind.story(false).name}: {creed(false, mind.story(false))}"
    expect shown.last() == "trust: {opinion_of_bird(mind.trust)}"
  }
}
