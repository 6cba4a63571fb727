// Reads what the player types.
import ./evidence { Cause }
import ./memory { MomentId }
import ./world { Level, Situation }

// The ways to point at a moment. The first two are about the latest flight.
pub type Target = number(Int) | situation(Situation) | id(MomentId)

// A belief that can be traced.
pub type Topic = situation(Situation) | cause(Cause) | storms | drilling | trust

// What to type after "why".
pub fn Topic.word(self) -> Str {
  match self {
    :situation(situation) => situation.word
    :cause(cause) => cause.name
    :storms => "storms"
    :drilling => "drilling"
    :trust => "trust"
  }
}

pub fn topics() -> List<Topic> {
  Situation.all.map(situation => Topic.situation(situation))
    + Cause.all.map(cause => Topic.cause(cause))
    + [Topic.storms, Topic.drilling, Topic.trust]
}

// The player may say which way a cause worked, as in "bad luck".
pub table Slant | went_well: Bool {
  good          | true
  bad           | false
}

pub type Command =
  | fly
  | explain(Target, Cause, Slant?)
  | limit(Situation, Level)
  | garbled_limit
  | sorry(Target?)
  | beliefs
  | why(Topic?)
  | routes
  | log
  | letters
  | help
  | quit

// These may pad out an explanation. Any other word spoils it, so that "2 wasn't luck" is never
// taken for "2 luck".
const filler: List<Text> = ["the", "was", "were", "is", "down", "due", "to", "your", "just"]

fn parse_number(word: Str) -> Int? { Int.of(try word.to_u64()) }

// A situation goes by either of the names that the game prints.
fn parse_situation(name: Str) -> Situation? {
  Situation.all.first_where(situation => name == situation.word or name == situation.noun)
}

// The words of a line, with a name such as "engine trouble" kept together as one.
fn join_names(words: [Str]) -> List<Str> {
  var terms = List<Str>()
  for word in words {
    if terms.last() is some(previous)
        and Situation.from_name(previous) is some(situation)
        and situation.noun == "{previous} {word}" {
      terms[terms.size - 1] = situation.noun
    } else {
      terms.push(word)
    }
  }

  terms
}

fn parse_target(word: Str) -> Target? {
  if parse_situation(word) is some(situation) { return :situation(situation) }
  (before, some(after)) = word.cut('.') else return :number(try parse_number(word))
  :id(MomentId { flight: try parse_number(before), number: try parse_number(after) })
}

fn parse_explanation(words: [Str]) -> Command? {
  slants = Slant.all.filter(slant => words.any(word => word == slant.name))
  if slants.size > 1 { return none }
  slant = slants.first()
  [first, second] = join_names(words).filter(word => {
    word != slant?.name and not filler.any(padding => padding == word)
  }) else return none

  if Cause.from_name(second) is some(cause) {
    return :explain(try parse_target(first), cause, slant)
  }

  :explain(try parse_target(second), try Cause.from_name(first), slant)
}

fn parse_topic(name: Str) -> Topic? {
  if parse_situation(name) is some(situation) { return :situation(situation) }
  if name == "storm" { return :storms }
  topics().first_where(topic => topic.word() == name)
}

// Reads what follows "limit".
fn parse_limit(words: [Str]) -> Command? {
  number = try words.last()
  situation = try parse_situation(words[..words.size - 1].join(" "))
  :limit(situation, try Level.of(try parse_number(number)))
}

// Drops the punctuation round a word. A number with a full stop straight before it keeps its
// punctuation, and so can't be read, since ".2" isn't 2.
fn unpunctuated(word: Str) -> Str {
  bare = word.trim_chars(punctuation)
  if bare.get(0) is some('0'..='9') and word.contains(".{bare}") { word } else { bare }
}

// Returns none if the line isn't a command.
pub fn parse(line: Str) -> Command? {
  lowered = line.lower_ascii()
  words = lowered.words().map(word => unpunctuated(word))
  match words {
    ["fly" | "next" | "f"] => :fly
    ["limit", ..] => parse_limit(words[1..]) else :garbled_limit
    ["sorry", ..] => :sorry(parse_target(words[1..].join(" ")))
    ["beliefs"] => :beliefs
    ["why", ..] => :why(parse_topic(words[1..].join(" ").trim_suffix("?")))
    ["why?", ..] => :why(none)
    ["routes"] => :routes
    ["log" | "logbook"] => :log
    ["letters"] => :letters
    ["help" | "?"] => :help
    ["quit" | "exit" | "q"] => :quit
    else => parse_explanation(words)
  }
}

const punctuation = ascii_set(".,:!'\"")

test "case and spacing don't matter" {
  expect parse("  FLY ") == :fly
  expect parse("fly away") is none
}

test "an explanation is a moment and a cause" {
  expect parse(each("2 luck", "luck 2")) == :explain(:number(2), :luck, none)
  expect parse("2: bad luck!") == :explain(:number(2), :luck, :bad)
  expect parse("The fog was down to your skill.") == :explain(:situation(:fog), :skill, none)
  expect parse("11.3 effort") == :explain(:id(MomentId { flight: 11, number: 3 }), :effort, none)
}

test "'were' is read as 'was' is" {
  expect parse("the crosswinds were luck") == :explain(:situation(:crosswind), :luck, none)
  form = each("2 VERB bad luck", "VERB skill 1.2", "2 VERBn't luck", "VERB luck", "why VERB fog")
  expect parse(form.replace("VERB", "were")) == parse(form.replace("VERB", "was"))
}

test "every cause can be given for every moment of a season" {
  (cause, situation) = (each(Cause.all), each(Situation.all))
  expect parse("{situation.word} {cause.name}") == :explain(:situation(situation), cause, none)
  for number in 1..=3 {
    expect parse("{number} {cause.name}") == :explain(:number(number), cause, none)
    for flight in 1..=12 {
      id = MomentId { flight, number }
      expect parse("{id} {cause.name}") == :explain(:id(id), cause, none)
    }
  }
}

test "every topic can be asked about" (topic: Topic) {
  expect parse("Why {topic.word()}?") == :why(topic)
}

test "anything doubtful isn't an explanation" {
  expect parse(each("2 wasn't luck", "2 not luck", "2 skill luck", "1 2 luck", "skill luck"))
    is none
  expect parse(each("2", "luck", "-1 luck", "1.2.3 luck", "99999999999999999999 luck")) is none
  expect parse("2 was good, just bad luck") is none
}

test "in any command, punctuation round a number only matters if a full stop is straight before" {
  (form, number, refusal): (Str, Str, Command?) = each(
    ("N luck", "2", none),
    ("N luck", "1.2", none),
    ("skill N", "2", none),
    ("N was bad luck", "12.3", none),
    ("sorry N", "2", :sorry(none)),
    ("sorry N", "2.2", :sorry(none)),
    ("limit fog N", "5", :garbled_limit),
  )

  plain = parse(form.replace("N", number))
  expect plain != refusal
  marks = ["", ".", ",", ":", "!", "'", "\""]
  pairs = marks.flat_map(first => marks.map(second => "{first}{second}"))
  for before in pairs {
    for after in pairs {
      expect parse(form.replace("N", "{before}{number}{after}"))
        == if before.ends_with(".") { refusal } else { plain }
    }
  }
}

test "a full stop before a word is only punctuation" {
  expect parse(each(".fog luck", "fog ...luck")) == :explain(:situation(:fog), :luck, none)
  expect parse("sorry ...fog") == :sorry(:situation(:fog))
}

test "the second word of a name counts only straight after its first" {
  (first, second) = each(("engine", "trouble"), ("swell", "landings"))
  other =
    each(Situation.all.flat_map(situation => ["{situation.word}", "{situation.noun}"]) + ["2"])
  name = each(
    "{second}",
    "{second} {first}",
    "{first} the {second}",
    "{first} bad {second}",
    "{other} {second}",
  )

  if name == "{first} {second}" { return }
  expect parse(each("{name} luck", "luck {name}", "{first} luck {second}")) is none
  expect parse("why {name}") == :why(none)
}

test "every limit can be given, by either name of its situation" {
  situation = each(Situation.all)
  name = each(situation.word, situation.noun)
  for level in 0..=100 {
    expect parse("limit {name} {level}") == :limit(situation, level)
    expect parse(" Limit:  {name.upper_ascii()}, {level}. ") == :limit(situation, level)
  }
}

test "nothing else after 'limit' is a limit" {
  rest = each(
    "",
    "fog",
    "20",
    "20 fog",
    "2 20",
    "1.2 20",
    "luck 20",
    "trouble 20",
    "fog trouble 20",
    "the fog 20",
    "fog 20 please",
    "fog 20 20",
    "fog ice 20",
    "fog 101",
    "fog -1",
    "fog +1",
    "fog 2.5",
    "fog .5",
    "fog '.5'",
    "fog .",
    "fog twenty",
    "fog 99999999999999999999",
    "fog luck",
  )

  expect parse("limit {rest}") == :garbled_limit
}

test "an apology names a moment just as an explanation does" {
  name = each("2", "1.2", "12.3", "fog", "crosswinds", "engine trouble", "Swell  Landings")
  some(:explain(target, _, _)) = parse("{name} luck") else panic("it names a moment")
  expect parse(each("sorry {name}", " Sorry,  {name}. ")) == :sorry(target)
}

test "an apology has no other word" {
  rest = each(
    "",
    "luck",
    "1 2",
    "1. 2",
    "the fog",
    "2 skill",
    "2 please",
    "fog ice",
    "trouble",
    "fog trouble",
    "engine trouble 2",
    "sorry 2",
    "-1",
    "1.2.3",
    "99999999999999999999",
  )

  expect parse("sorry {rest}") == :sorry(none)
}
