test "case and spacing don't matter" {
  expect parse("  FLY ") == :fly
  expect parse("fly away") is none
}

test "an explanation is a moment and a cause" {
  expect parse(each("2 luck", "luck 2")) == :talk(:explanation(:number(2), :luck, none))
  expect parse("2: bad luck!") == :talk(:explanation(:number(2), :luck, :bad))
  expect parse("The fog was down to your skill.")
    == :talk(:explanation(:situation(:fog), :skill, none))
  expect parse("11.3 effort")
    == :talk(:explanation(:id(MomentId { flight: 11, number: 3 }), :effort, none))
}

test "'were' is read as 'was' is" {
  expect parse("the crosswinds were luck")
    == :talk(:explanation(:situation(:crosswind), :luck, none))
  form = each("2 VERB bad luck", "VERB skill 1.2", "2 VERBn't luck", "VERB luck", "why VERB fog")
  expect parse(form.replace("VERB", "were")) == parse(form.replace("VERB", "was"))
}

test "every cause can be given for every moment of a season" {
  (cause, situation) = (each(Cause.all), each(Situation.all))
  expect parse("{situation.word} {cause.name}")
    == :talk(:explanation(:situation(situation), cause, none))
  for number in 1..=3 {
    expect parse("{number} {cause.name}") == :talk(:explanation(:number(number), cause, none))
    for flight in 1..=12 {
      id = MomentId { flight, number }
      expect parse("{id} {cause.name}") == :talk(:explanation(:id(id), cause, none))
    }
  }
}

test "every topic can be asked about" (topic: Topic) {
  expect parse("Why {topic.word()}?") == :why(topic)
}

test "only a question may have a question mark, and only at its end" {
  expect parse(each("why fog?", "why fog?!", "Why, fog?")) == :why(:situation(:fog))
  expect parse(each("why?", "why? fog", "why fog??", "why fog ?", "why .2")) == :garbled(:why)
  expect parse(each("2 luck?", "fly?", "limit? fog 20", "sorry? 2", "why??")) is none
  expect parse("limit fog 20?") == :garbled(:limit) and parse("sorry 2?") == :garbled(:sorry)
}

test "anything doubtful isn't an explanation" {
  expect parse(each("2 wasn't luck", "2 not luck", "2 skill luck", "1 2 luck", "skill luck"))
    is none
  expect parse(each("2", "luck", "-1 luck", "1.2.3 luck", "99999999999999999999 luck")) is none
  expect parse("2 was good, just bad luck") is none
}

test "in any command, punctuation round a number only matters if a full stop is straight before" {
  (form, number, refusal): (Str, Str, Command?) = each(
    ("N luck", "2", none),
    ("N luck", "1.2", none),
    ("skill N", "2", none),
    ("N was bad luck", "12.3", none),
    ("sorry N", "2", :garbled(:sorry)),
    ("sorry N", "2.2", :garbled(:sorry)),
    ("limit fog N", "5", :garbled(:limit)),
  )

  plain = parse(form.replace("N", number))
  expect plain != refusal
  marks = ["", ".", ",", ":", "!", "'", "\""]
  pairs = marks.flat_map(first => marks.map(second => "{first}{second}"))
  for before in pairs {
    for after in pairs {
      expect parse(form.replace("N", "{before}{number}{after}"))
        == if before.ends_with(".") { refusal } else { plain }
    }
  }
}

test "a full stop before a word is only punctuation" {
  expect parse(each(".fog luck", "fog ...luck"))
    == :talk(:explanation(:situation(:fog), :luck, none))
  expect parse("sorry ...fog") == :talk(:apology(:situation(:fog)))
}

test "the second word of a name counts only straight after its first" {
  (first, second) = each(("engine", "trouble"), ("swell", "landings"))
  other =
    each(Situation.all.flat_map(situation => ["{situation.word}", "{situation.noun}"]) + ["2"])
  name = each(
    "{second}",
    "{second} {first}",
    "{first} the {second}",
    "{first} bad {second}",
    "{other} {second}",
  )

  if name == "{first} {second}" { return }
  expect parse(each("{name} luck", "luck {name}", "{first} luck {second}")) is none
  expect parse("why {name}") == :garbled(:why)
}

test "every limit can be given, by either name of its situation" {
  situation = each(Situation.all)
  name = each(situation.word, situation.noun)
  for level in 0..=100 {
    expect parse("limit {name} {level}") == :talk(:limit(situation, level))
    expect parse(" Limit:  {name.upper_ascii()}, {level}. ") == :talk(:limit(situation, level))
  }
}

test "nothing else after 'limit' is a limit" {
  rest = each(
    "",
    "fog",
    "20",
    "20 fog",
    "2 20",
    "1.2 20",
    "luck 20",
    "trouble 20",
    "fog trouble 20",
    "the fog 20",
    "fog 20 please",
    "fog 20 20",
    "fog ice 20",
    "fog 101",
    "fog -1",
    "fog +1",
    "fog 2.5",
    "fog .5",
    "fog '.5'",
    "fog .",
    "fog twenty",
    "fog 99999999999999999999",
    "fog luck",
  )

  expect parse("limit {rest}") == :garbled(:limit)
}

test "an apology names a moment just as an explanation does" {
  name = each("2", "1.2", "12.3", "fog", "crosswinds", "engine trouble", "Swell  Landings")
  some(:talk(:explanation(target, _, _))) = parse("{name} luck") else panic("it names a moment")
  expect parse(each("sorry {name}", " Sorry,  {name}. ")) == :talk(:apology(target))
}

test "an apology has no other word" {
  rest = each(
    "",
    "luck",
    "1 2",
    "1. 2",
    "the fog",
    "2 skill",
    "2 please",
    "fog ice",
    "trouble",
    "fog trouble",
    "engine trouble 2",
    "sorry 2",
    "-1",
    "1.2.3",
    "99999999999999999999",
  )

  expect parse("sorry {rest}") == :garbled(:sorry)
}
