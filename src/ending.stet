// The end of the season, where her beliefs are at last set beside the truth.
import ./page { Page, tenths }
import ./portrait { Portrait }
import ./season { Season }
import ./world { Situation }

table epilogue(portrait: Portrait) -> Str {
  :timid         => "She is a better pilot than she will ever let herself find out. On the last morning she thanks you for your trouble, and apologizes."
  :superstitious => "She has come to think that nothing she does makes any difference. On the last morning she asks you for a feather, for luck."
  :weather_bound => "She knows the sky better than anyone in the islands, and herself hardly at all. On the last morning she looks past you, at a cloud."
  :driven        => "She has made herself a pilot by main force, and daren't put the work down. On the last morning she waves without looking up from the manual."
  :steady        => "She knows about what she can do, and what she can't. On the last morning she tells you why the flight went as it did, before you can open your beak."
  :cocky         => "She believes every kind thing that you ever said, and the sea has heard none of it. On the last morning she waves to you as if to a crowd."
}

fn record(season: Season) -> Text {
  delivered = season.flights.filter(flight => flight.is_delivered())
  light = if delivered.first_where(flight => flight.route == :last_light) is some(flight) {
    if flight.has_keepers_letters {
      "The keeper of the Last Light got his letters, on flight {flight.number}."
    } else {
      "The keeper's year of letters is at the bottom of the sea, but she reached the Last Light on flight {flight.number}."
    }
  } else if season.flights.any(flight => flight.route == :last_light) {
    "She tried for the Last Light, and the keeper's letters are at the bottom of the sea."
  } else {
    "She never tried for the Last Light, and the keeper's letters will wait for spring."
  }

  "The mail got through on {delivered.size} of {season.flights.size} flights. {light}"
}

pub fn show(edit page: Page, season: Season) {
  page.heading("Winter")
  page.paragraph(record(season))
  page.paragraph(epilogue(portrait.of(season)))
  page.gap()
  page.line("              she believes   the truth")
  for situation in Situation.all {
    believed = tenths(season.mind.confidence(situation))
    truth = tenths(season.skills.at(situation) * 10)
    page.line("  {situation.word.pad_end(12)}{believed.pad_start(12)}{truth.pad_start(12)}")
  }

  page.paragraph(
    "You can still ask 'why', or read the 'log' and the 'letters', before you 'quit'. To give the same pilot a different bird, start again with --seed {season.seed}."
  )
}
