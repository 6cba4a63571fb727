// The `beliefs` page: all that she believes about herself, at a glance.
import ./command { Topic }
import ./creeds { creed, drilling_creed, opinion_of_bird, self_image, storm_creed }
import ./limits
import ./mind { Mind }
import ./page { Page, tenths }
import ./plans
import ./world { Situation }

// A belief can't be shown without the topic that traces it.
data Belief { topic: Topic, figure: Text = "", words: Text }

fn held(mind: Mind) -> List<Belief> {
  var beliefs = Situation.all.map(situation => {
    confidence = mind.confidence(situation)
    mark = limits.standing(mind.memories, situation).map(each => " (Limit {each.limit.level}.)")
    Belief {
      topic: :situation(situation),
      figure: "{tenths(confidence).pad_start(6)}  ",
      words: self_image(confidence) + (mark else ""),
    }
  })

  for went_well in [true, false] {
    cause = mind.story(went_well)
    beliefs.push(Belief { topic: :cause(cause), words: creed(went_well, cause) })
  }

  if plans.heeds_forecast(mind) { beliefs.push(Belief { topic: :storms, words: storm_creed }) }
  if drilling_creed(mind) is some(words) { beliefs.push(Belief { topic: :drilling, words }) }
  beliefs.push(Belief { topic: :trust, words: opinion_of_bird(mind.trust) })
  beliefs
}

pub fn show(edit page: Page, mind: Mind) {
  page.heading("What Nell believes")
  page.gap()
  for at, belief in held(mind) {
    if at == Situation.all.size { page.gap() }
    page.hang("  {belief.topic.word().pad_end(11)}{belief.figure}", belief.words)
  }

  page.paragraph("To trace a belief, type 'why' and the word that begins its line.")
}
