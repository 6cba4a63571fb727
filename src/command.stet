// Reads what the player types.
import ./evidence { Cause }
import ./memory { MomentId }
import ./world { Level, Situation }

// The ways to point at a moment. The first two are about the latest flight.
pub type Target = number(Int) | situation(Situation) | id(MomentId)

// A belief that can be traced.
pub type Topic = situation(Situation) | cause(Cause) | storms | drilling | trust

// What to type after "why".
pub fn Topic.word(self) -> Str {
  match self {
    :situation(situation) => situation.word
    :cause(cause) => cause.name
    :storms => "storms"
    :drilling => "drilling"
    :trust => "trust"
  }
}

pub fn topics() -> List<Topic> {
  Situation.all.map(situation => Topic.situation(situation))
    + Cause.all.map(cause => Topic.cause(cause))
    + [Topic.storms, Topic.drilling, Topic.trust]
}

// The player may say which way a cause worked, as in "bad luck".
pub table Slant | went_well: Bool {
  good          | true
  bad           | false
}

// What the bird can say to her.
pub type Talk = explanation(Target, Cause, Slant?) | limit(Situation, Level) | apology(Target)

// The commands that take something after their first word.
pub type Verb = limit | sorry | why

pub type Command =
  | fly
  | talk(Talk)
  | garbled(Verb)  // What followed the verb couldn't be read.
  | beliefs
  | why(Topic)
  | routes
  | log
  | letters
  | help
  | quit

// These may pad out an explanation. Any other word spoils it, so that "2 wasn't luck" is never
// taken for "2 luck".
const filler: List<Text> = ["the", "was", "were", "is", "down", "due", "to", "your", "just"]

fn parse_number(word: Str) -> Int? { Int.of(try word.to_u64()) }

// A situation goes by either of the names that the game prints.
fn parse_situation(name: Str) -> Situation? {
  Situation.all.first_where(situation => name == situation.word or name == situation.noun)
}

// The words of a line, with a name such as "engine trouble" kept together as one.
fn join_names(words: [Str]) -> List<Str> {
  var terms = List<Str>()
  for word in words {
    if terms.last() is some(previous)
        and Situation.from_name(previous) is some(situation)
        and situation.noun == "{previous} {word}" {
      terms[terms.size - 1] = situation.noun
    } else {
      terms.push(word)
    }
  }

  terms
}

fn parse_target(word: Str) -> Target? {
  if parse_situation(word) is some(situation) { return :situation(situation) }
  (before, some(after)) = word.cut('.') else return :number(try parse_number(word))
  :id(MomentId { flight: try parse_number(before), number: try parse_number(after) })
}

fn parse_explanation(words: [Str]) -> Command? {
  slants = Slant.all.filter(slant => words.any(word => word == slant.name))
  if slants.size > 1 { return none }
  slant = slants.first()
  [first, second] = join_names(words).filter(word => {
    word != slant?.name and not filler.any(padding => padding == word)
  }) else return none

  if Cause.from_name(second) is some(cause) {
    return :talk(:explanation(try parse_target(first), cause, slant))
  }

  :talk(:explanation(try parse_target(second), try Cause.from_name(first), slant))
}

fn parse_topic(name: Str) -> Topic? {
  if parse_situation(name) is some(situation) { return :situation(situation) }
  if name == "storm" { return :storms }
  topics().first_where(topic => topic.word() == name)
}

// Reads what follows "limit".
fn parse_limit(words: [Str]) -> Command? {
  number = try words.last()
  situation = try parse_situation(words[..words.size - 1].join(" "))
  :talk(:limit(situation, try Level.of(try parse_number(number))))
}

// Reads what follows "sorry".
fn parse_apology(words: [Str]) -> Command? { :talk(:apology(try parse_target(words.join(" ")))) }

// Reads a whole question, with its "why". A question mark isn't dropped like other punctuation,
// since "2 luck?" asks and doesn't tell, and "?" is `help`. Only a question may have one, and only
// at its end. So a line that begins "why?" is a question, but names no topic.
fn parse_question(words: [Str]) -> Command? {
  ["why", ..] = words else return none
  :why(try parse_topic(words[1..].join(" ").trim_suffix("?")))
}

fn verb_of(words: [Str]) -> Verb? {
  match words {
    ["limit", ..] => :limit
    ["sorry", ..] => :sorry
    ["why" | "why?", ..] => :why
    else => none
  }
}

const punctuation = ascii_set(".,:!'\"")

// Drops the punctuation round a word. Returns none for a number with a full stop straight before
// it, since ".2" may be a slip for "1.2", and mustn't be read as 2.
fn unpunctuated(word: Str) -> Str? {
  bare = word.trim_chars(punctuation)
  is_number = bare.get(0) is some('0'..='9')
  if is_number and word.get(word.skip(0, punctuation) - 1) == '.' { none } else { bare }
}

// Returns none if the line isn't a command.
pub fn parse(line: Str) -> Command? {
  lowered = line.lower_ascii()
  var words = List<Str>()
  for word in lowered.words() {
    bare = unpunctuated(word) else return :garbled(try verb_of(words))
    words.push(bare)
  }

  if verb_of(words) is some(verb) {
    command = match verb {
      :limit => parse_limit(words[1..])
      :sorry => parse_apology(words[1..])
      :why => parse_question(words)
    }

    return command else :garbled(verb)
  }

  match words {
    ["fly" | "next" | "f"] => :fly
    ["beliefs"] => :beliefs
    ["routes"] => :routes
    ["log" | "logbook"] => :log
    ["letters"] => :letters
    ["help" | "?"] => :help
    ["quit" | "exit" | "q"] => :quit
    else => parse_explanation(words)
  }
}
