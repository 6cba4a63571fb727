// These read what the player sees of a flight and its talk, and set it beside what happened.
import ./coaches { Coach }
import ./dialogue
import ./flying { Event }
import ./page { capitalized }
import ./sittings { Sitting, evenings, praise, read_tenths, sample_seeds, two_limits }
import ./world { Situation }

fn an_evening() -> Sitting {
  evenings(each(Coach.all), each(sample_seeds))[each(0, 1, 6, 11)]
}

fn birds_verdict(event: Event) -> Str {
  match event.skill - event.leg.difficulty {
    8.. => "skill to spare"
    0..=7 => "just equal to this"
    -8..=-1 => "a little beyond her"
    else => "far beyond her"
  }
}

test "a report tells the flight that was flown" {
  var sitting = an_evening()
  prose = sitting.fly().prose()
  season = sitting.game.season
  flight = season.flights[season.flights.size - 1]
  expect prose.starts_with("== Flight {season.flights.size} of 12: {flight.route.title} ==")
  expect prose.contains(
    if flight.forecast == :stormy {
      "storm cone is up"
    } else {
      "forecast is {flight.forecast.name}"
    }
  )
  expect prose.contains("She signs for {flight.route.title}:")
  expect prose.contains("The mail is lost") == flight.events.any(event => event.outcome == :mishap)
  for situation in Situation.all {
    expect prose.contains("drilling for {situation.noun}.") == (flight.practised == situation)
  }

  if flight.balk is some(balk) {
    expect prose.contains("lingers over the bag for {balk.route.title}.")
    expect prose.contains(if balk.is_for_storm { "what weather can do" } else { balk.leg.phrase() })
  }

  var rest = prose[..]
  for at, memory in season.mind.memories.last_items(flight.events.size) {
    event = flight.events[at]
    title =
      "{at + 1}. {capitalized(event.leg.situation.name)} {event.leg.place}: {event.outcome.label}."
    (_, some(after_title)) = rest.cut_text(title) else panic("a moment is missing")
    (telling, some(after)) = after_title.cut(']') else panic("her thought is missing")
    expect telling.contains(birds_verdict(event))
    expect telling.contains("She noticed that") == (memory.evidence.luck != :even)
    expect telling.contains("Only you know") == (memory.evidence.luck != event.conditions.luck)
    expect [false, true].any(is_retold => telling.contains(scenes.account(event, is_retold)))
    expect first_thought_lines(event.outcome.went_well, memory.first_thought)
      .any(line => telling.contains(line))
    expect telling.ends_with("[{memory.first_thought.name}")
    rest = after
  }
}

test "once she blames the weather, the storm cone puts her off a route that she dares" {
  var sitting = Sitting(92, "fly; {praise}; fly; {praise}; fly; fly; 1 weather; 2 weather; 3 skill")
  expect sitting.say("fly")
    .prose()
    .contains(
      "The storm cone is up. Nell lingers over the bag for Chapel Sound. "
        + `"Any other day. I know what weather can do." She signs for Sheep Island`
    )
  expect sitting.say("routes").prose().contains("dares Chapel Sound")
  expect sitting.say("why storms").prose().contains("That comes to 197, and it takes 100")
}

test "the report says when she outgrows a limit, but not when kind weather did it" {
  var sitting = Sitting(1, two_limits)
  report = sitting.say("fly").prose()
  expect report.contains("1. Engine over the kelp beds: cleanly flown. The air is dry")
  expect report.count("So much for my limit.") == 1
  expect report.contains(
    `[skill] Nell: "You said 12, and that was 13. So much for my limit." The mail is on time.`
  )
}

test "the note under her answer gives just what the remark changed" {
  var sitting = an_evening()
  _ = sitting.fly()
  for cause in Cause.all {
    before = sitting.game.season.mind
    prose = sitting.explain(before.memories.size - 1, cause).prose()
    after = sitting.game.season.mind
    went_well = after.memories[after.memories.size - 1].went_well()
    expect prose.contains(dialogue.birds_words(went_well, cause) + "\" Nell:")
    words = (prose.cut('[').1 else "").words().list()
    for situation in Situation.all {
      change = after.confidence(situation) - before.confidence(situation)
      shown = words.find(situation.name)
        .map(at => read_tenths(words[at + 1].trim_chars(stops)) else panic("no figure"))
      expect shown == if change == 0 { none } else { change }
    }

    expect prose.contains("She trusts you a little more.") == (after.trust > before.trust)
    expect prose.contains("She trusts you less.") == (after.trust < before.trust)
  }
}

const stops = ascii_set(",.]")
