import ./coaches { Coach }
import ./sittings { Sitting, evenings, praise, read_tenths }

test "the ending sets each belief beside her real skill in the same situation" {
  sitting = evenings(each(Coach.all), each(0..8))[12]
  (season, rows) = (sitting.game.season, sitting.ask("fly").rows)
  header = rows.find("she believes the truth") else panic("no table")
  for at, situation in Situation.all {
    [name, believed, truth] = rows[header + 1 + at].words().list() else panic("not three columns")
    expect name == situation.name
    expect read_tenths(believed) == season.mind.confidence(situation)
    expect read_tenths(truth) == season.skills.levels[at] * 10
  }
}

test "the ending tells what became of the mail, and of her" {
  sitting = evenings(each(Coach.all), each(0..8))[12]
  (flights, prose) = (sitting.game.season.flights, sitting.ask("fly").prose())
  delivered =
    flights.filter(flight => flight.events.size == 3 and flight.events[2].outcome != :mishap)
  expect prose.contains("The mail got through on {delivered.size} of 12 flights.")
  expect prose.contains(epilogue(portrait.of(sitting.game.season)))
}

test "the driven, superstitious, weather-bound and timid pilots each have their own ending" {
  // The bird says the same after each of her first few flights, and then nothing.
  (seed, talk, flights, words, figures): (Int, Str, Int, Str, Str) = each(
    (0, "1 effort; 2 effort; 3 effort", 12, "a pilot by main force", "crosswind 60.3 46.0"),
    (1, "1 luck", 12, "she asks you for a feather, for luck.", "crosswind 7.0 33.0"),
    (1, "1 weather; 2 weather; 3 weather", 3, "past you, at a cloud.", "crosswind 13.9 33.0"),
    (0, "", 0, "she thanks you for your trouble, and apologizes.", "crosswind 7.0 31.0"),
  )

  var sitting = Sitting(seed)
  for number in 1..=12 {
    _ = sitting.fly()
    if number <= flights { _ = sitting.say(talk) }
  }

  last = sitting.say("fly").prose()
  expect last.contains(words) and last.contains(figures)
}

test "the keeper's letters don't come back from the sea" {
  talk = "fly; 1 skill; 3 skill; fly; {praise}; fly; fly; {praise}; fly; {praise}"
  told = Sitting(226).ask(talk + "; fly".repeat(13)).prose()
  (until_seventh, some(later)) = told.cut_text("== Flight 7 of 12") else panic("no seventh flight")
  expect until_seventh.contains("the Last Light: a year of letters for the lighthouse keeper.")
  expect not later.contains("in both arms") and not later.contains("a year of letters")
  expect later.contains("She signs for the Last Light: lamp oil and the week's post.")
  expect later.contains(
    "The keeper comes down the steps for his post. Nell flies home under the stars."
  )
  expect later.contains(
    "The mail got through on 10 of 12 flights. The keeper's year of letters is at the bottom of the sea, but she reached the Last Light on flight 8."
  )
}

test "the keeper's letters aren't delivered twice" {
  talk =
    "fly; {praise}; fly; {praise}; fly; fly; 1 skill; 2 skill; fly; {praise}; fly; fly; {praise}"
  told = Sitting(12).ask(talk + "; fly".repeat(6)).prose()
  (_, some(later)) = told.cut_text("in both arms") else panic("he never got his letters")
  expect not later.contains("year of letters")
  expect later.contains("She signs for the Last Light: lamp oil and the week's post.")
  expect later.contains(
    "The keeper comes down the steps for his post. Nell flies home under the stars."
  )
}

// What a reader of the flight reports knows of the keeper's year of letters.
type Bag = in_harbour | delivered(flight: Int) | sunk(light_reached_on: Int?)

// Follows the bag through a season's reports, and checks that they and the ending agree about it.
fn follow_bag(coach: Coach, seed: Int) -> Bag {
  var sitting = Sitting(seed), bag = Bag.in_harbour
  for number in 1..=12 {
    report = sitting.fly().prose()
    sitting.debrief(coach)
    is_for_light = report.contains("She signs for the Last Light: ")
    is_aboard = report.contains(": a year of letters for the lighthouse keeper.")
    has_arrived = is_for_light and not report.contains("The mail is lost")
    expect is_aboard == (is_for_light and bag == :in_harbour)
    expect report.contains(": lamp oil and the week's post.") == (is_for_light and not is_aboard)
    expect report.contains("takes his year of letters") == (has_arrived and is_aboard)
    expect report.contains("comes down the steps for his post") == (has_arrived and not is_aboard)
    if is_aboard {
      bag = if has_arrived { :delivered(number) } else { :sunk(none) }
    } else if has_arrived and bag == :sunk(none) {
      bag = :sunk(number)
    }
  }

  sentence = match bag {
    :in_harbour =>
      "She never tried for the Last Light, and the keeper's letters will wait for spring."
    :delivered(flight) => "The keeper of the Last Light got his letters, on flight {flight}."
    :sunk(none) =>
      "She tried for the Last Light, and the keeper's letters are at the bottom of the sea."
    :sunk(some(flight)) => "The keeper's year of letters is at the bottom of the sea, but she reached the Last Light on flight {flight}."
  }

  expect sitting.ask("fly").prose().contains("of 12 flights. {sentence} She ")
  bag
}

test "the keeper's letters leave the harbour once at most, and the ending tells their fate" (
  coach: Coach,
  seed: u32,
) {
  _ = follow_bag(coach, seed)
}

test "the keeper's letters are followed to each of their fates" {
  bags = Coach.all.flat_map(coach => List.filled_by(8, seed => follow_bag(coach, seed)))
  expect bags.has(:in_harbour) and bags.any(bag => bag is :delivered(_))
  expect bags.has(:sunk(none)) and bags.any(bag => bag is :sunk(some(_)))
}
