// The report of a flight, from the mail board to her first thoughts on the slipway.
import ./evidence { Cause }
import ./limits
import ./memory { MomentId }
import ./page { Page }
import ./scenes
import ./season { Balk, Flight, Season, flights_per_season }
import ./sky { Forecast }

table morning(forecast: Forecast) -> Str {
  :fair      => "The forecast is fair."
  :unsettled => "The forecast is unsettled."
  :stormy    => "The storm cone is up."
}

table first_thought_lines(went_well: Bool, cause: Cause) -> [Str; 3] {
  true  | :skill   => ["That was me. I did that.", "I've got the knack of it.", "Good hands, that was."]
  true  | :effort  => ["I worked for that one.", "That's what sticking at it does.", "I earned that."]
  true  | :weather => ["The day let me through.", "The sky was on my side.", "Thank the weather."]
  true  | :luck    => ["A fluke, obviously.", "I got away with one.", "That won't happen twice."]
  false | :skill   => ["I'm no good at it.", "A real pilot would have managed.", "That's just me."]
  false | :effort  => ["I wasn't ready.", "I should have drilled that.", "That needs more work."]
  false | :weather => ["Nobody could, in that.", "It was the day, not me.", "Beastly weather."]
  false | :luck    => ["Rotten luck.", "That could happen to anyone.", "It wasn't my day."]
}

fn excuse(balk: Balk, flight_number: Int) -> Text {
  if balk.is_for_storm { return "Any other day. I know what weather can do." }
  if balk.route.rank >= 3 {
    return "Soon. I'd like to be surer about {balk.leg.phrase()} first."
  }

  match flight_number % 3 {
    0 => "But there's {balk.leg.phrase()}. No. Somebody proper had better go."
    1 => "Not with {balk.leg.phrase()}. I'm not up to it."
    else => "I keep picturing {balk.leg.phrase()}. I couldn't."
  }
}

fn departure(flight: Flight) -> Text {
  var text = "{morning(flight.forecast)} "
  if flight.balk is some(balk) {
    text += "Nell lingers over the bag for {balk.route.title}. "
    text += "\"{excuse(balk, flight.number)}\" "
  } else {
    text += "Nell walks past every bag but the last. "
  }

  cargo = if flight.has_keepers_letters {
    "a year of letters for the lighthouse keeper"
  } else {
    flight.route.cargo
  }

  text += "She signs for {flight.route.title}: {cargo}."
  if flight.practised is some(situation) {
    text += " She has been up since five, drilling for {situation.noun}."
  }

  text
}

fn arrival(flight: Flight) -> Str {
  if not flight.is_delivered() {
    return "The mail is lost, and the Petrel comes home on a tow rope. Nell sits on the slipway in a borrowed blanket."
  }

  if flight.has_keepers_letters {
    return "The keeper takes his year of letters in both arms, and can't speak. Nell flies home under the stars."
  }

  if flight.route == :last_light {
    return "The keeper comes down the steps for his post. Nell flies home under the stars."
  }

  match flight.events.count(event => not event.outcome.went_well) {
    0 => "The mail is on time. Nell ties up, and looks round for you."
    1 => "The mail gets through. Nell sits on a float with her boots off, going over it."
    else => "The mail gets through, late and damp. Nell stays in the cockpit for some time."
  }
}

pub fn report(edit page: Page, season: Season, flight: Flight) {
  page.heading("Flight {flight.number} of {flights_per_season}: {flight.route.title}")
  page.paragraph(departure(flight))
  for at, event in flight.events {
    id = MomentId { flight: flight.number, number: at + 1 }
    position = season.mind.find(id) else panic("she remembers every moment")
    memory = season.mind.memories[position]
    earlier = season.mind.memories[..position]
    retellings = earlier.count(other => {
      other.leg.situation == event.leg.situation and other.evidence.outcome == event.outcome
    })

    thought =
      first_thought_lines(memory.went_well(), memory.first_thought)[(flight.number + at) % 3]
    page.gap()
    page.hang(" {id.number}. ", scenes.headline(event.leg, event.outcome))
    page.hang("    ", scenes.account(event, retellings % 2 == 1))
    page.hang("    ", "({scenes.aside(event)})")
    page.hang("    ", "Nell: \"{thought}\" [{memory.first_thought.name}]")
    if limits.outgrown(season.mind.memories, position) is some(ended) {
      words =
        "You said {ended.limit.level}, and that was {event.leg.difficulty}. So much for my limit."
      page.hang("    ", "Nell: \"{words}\"")
    }
  }

  page.paragraph(arrival(flight))
}
