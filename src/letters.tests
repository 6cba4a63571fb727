import ./coaches { Coach, start_of_latest_flight }
import ./helpers { explain_latest, live, tell_limit }
import ./sittings { Sitting, evenings, praise, sample_seeds }

// Her letters, and the season as it stood when she wrote each of them.
data Post { sent: List<Letter> = [], seasons: List<Season> = [] }

// Flies a whole season, with `talk` after each landing, and posts each letter when it's due.
fn post_of(seed: Int, talk: fn(edit Season)) -> Post {
  var season = Season.new(seed), post = Post {}
  while not season.is_over() {
    _ = season.fly()
    talk(edit season)
    if is_due(season, post.sent) {
      post.sent.push(write(season, post.sent))
      post.seasons.push(season)
    }
  }

  post
}

fn correspondence(coach: Coach, seed: Int) -> List<Letter> {
  post_of(seed, (edit season) => coach.debrief(edit season)).sent
}

fn all_text(sent: [Letter]) -> Text { sent.map(letter => letter.paragraphs.join(" ")).join(" ") }

test "too much praise shows in her letters" {
  seed = each(0..10)
  flattered = all_text(correspondence(:flatterer, seed))
  expect flattered.contains("I believe that I have a gift")
  expect flattered.contains("When it goes right, it's because I'm good.")
  ignored = all_text(correspondence(:silent, seed))
  expect ignored.contains("ask for the licence back") and not ignored.contains("I have a gift")
}

test "she writes six letters, and never makes the same confession twice" (coach: Coach, seed: u16) {
  sent = correspondence(coach, seed)
  expect sent.map(letter => letter.after_flight) == [2, 4, 6, 8, 10, 12]
  expect Set.of(sent.map(letter => letter.paragraphs[3])).size == 6
}

test "she quotes the remark that changed her mind" {
  var season = Season.new(7)
  _ = season.fly()
  _ = season.explain(1, :skill)
  _ = season.fly()
  expect write(season, []).paragraphs[1]
    == "I must tell you about the fog at the harbour mouth, where I just got through. "
      + "Nobody did it for me, Dot. It was my own two hands. "
      + "I didn't see it until the albatross said, 'That was skill. You're good at this.'"
}

test "she tells her story again only when it changes" {
  expect all_text(correspondence(:silent, 7)).count("When it goes right") == 1
  expect all_text(correspondence(:taskmaster, 7)).contains("I see it differently now.")
}

test "she only says that she learned a view from a remark that could have taught it" {
  var season = Season.new(7)
  _ = season.fly()
  for at in 0..3 { _ = season.explain(at, :skill) }
  _ = season.fly()
  learned = season.mind.memories[3..].first_where(
    memory => memory.first_thought == :skill and memory.went_well()
  ) else panic("praise didn't take")
  expect provenance(season.mind, learned).contains("I can do its voice myself now.")

  var barely_believed = Mind.new()
  live(edit barely_believed, :fog, :clean, :kind)
  explain_latest(edit barely_believed, :skill)
  expect barely_believed.memories[0].remarks[0].credence == 21
  expect provenance(barely_believed, learned).contains("I can do its voice myself now.")

  var thrown_out = copy season
  for at in 0..3 { _ = thrown_out.explain(at, :luck) }
  var said_later = Season.new(7)
  for _ in 0..2 { _ = said_later.fly() }
  _ = said_later.explain(0, :skill)
  var said_of_a_failure = Mind.new()
  live(edit said_of_a_failure, :fog, :botched)
  explain_latest(edit said_of_a_failure, :skill)
  for mind in [thrown_out.mind, said_later.mind, said_of_a_failure] {
    expect provenance(mind, learned) == "The albatross said nothing about it."
  }
}

test "a letter doesn't credit the bird with a remark that she believed 0%" {
  var sitting = Sitting(
    774,
    "fly; 1 skill; 3 skill; fly; fly; fly; fly; 2 effort; 2 skill; 1.1 luck; 1.3 luck; fly; fly; fly",
  )

  expect sitting.say("log")
    .prose()
    .contains("after flight 4 you said skill, and she believed it 0%")
  expect sitting.say("fly")
    .prose()
    .contains("It was my own two hands. The albatross said nothing about it.")
}

test "each letter that's printed is true to her flights, her beliefs and who she has become" {
  sitting = evenings(each(Coach.all), each(sample_seeds))[each(2, 4, 6, 8, 10, 12)]
  (season, prose) = (sitting.game.season, sitting.ask("fly").prose())
  (mind, voice) = (season.mind, portrait.of(season))
  expect prose.contains(
    "== A letter home, after flight {season.flights.size} == {voices.salutation(voice)}"
  )
  expect prose.contains(voices.signature(voice))

  trips = season.flights.last_items(2).map(flight => {
    is_lost = flight.events.any(event => event.outcome == :mishap)
    "{flight.route.title}{if is_lost { " (or part of it)" } else { "" }}"
  })

  expect prose.contains("My last two trips were {trips[0]} and {trips[1]}.")

  how = [
    "I ended up in the sea (don't tell Mother)",
    "it went badly",
    "I just got through",
    "it went beautifully",
  ]
  expect mind.memories.any(memory => {
    telling = "about {memory.leg.phrase()}, where {how[Int(memory.evidence.outcome)]}."
    memory.id.flight > season.flights.size - 2
      and prose.contains("{telling} {retelling(memory.went_well(), memory.account())}")
  })

  levels = Situation.all.map(situation => mind.confidence(situation))
  for extreme in [levels.min(), levels.max()] {
    expect Situation.all.any(situation => {
      image = self_image(mind.confidence(situation))
      mind.confidence(situation) == extreme
        and (prose.contains("{page.capitalized(situation.noun)}? {image}")
          or prose.contains("it's the same: {image}"))
    })
  }

  for went_well in [true, false] {
    for cause in Cause.all {
      if prose.contains(creed(went_well, cause)) { expect mind.story(went_well) == cause }
    }
  }
}

test "she says where her account of a moment came from" {
  (causes, origin): (List<Cause>, Str) = each(
    ([], "The albatross said nothing about it."),
    ([:luck], "I thought so at the time, and the albatross agrees."),
    ([:skill], "I didn't see it until the albatross said, 'That was skill."),
    ([:effort], "The albatross said, 'That was effort."),
    ([:weather], "The albatross puts it down to weather, but I was there."),
    ([:skill, :luck], "I had to work that out for myself."),
  )

  var mind = Mind.new()
  live(edit mind, :fog, :scraped, :foul)
  for cause in causes { explain_latest(edit mind, cause) }
  expect provenance(mind, mind.memories[0]).starts_with(origin)
}

test "each letter complains of one more contradiction, while there are any" {
  post = post_of(7, (edit season) => {
    if season.flights.size != 2 { return }
    for at in 0..4 {
      for cause in [Cause.skill, Cause.luck] { _ = season.explain(at, cause) }
    }
  })

  for at, letter in post.sent {
    expect (letter.postscript is not none) == (at < 4)
    if letter.postscript is some(text) {
      expect text.contains(post.seasons[at].mind.memories[at].leg.phrase())
    }
  }
}

test "she complains of a contradiction once" {
  var season = Season.new(7)
  for _ in 0..2 { _ = season.fly() }
  for cause in [Cause.skill, Cause.luck] { _ = season.explain(1, cause) }
  first = write(season, [])
  expect first.postscript is some(text) and text.contains("down to skill, and afterward to luck")
  for _ in 0..2 { _ = season.fly() }
  expect write(season, [first]).postscript is none
}

test "a postscript owns an apology for its own moment, and a letter that's written stays so" {
  var sitting = Sitting(1, "fly; 2 skill; 2 luck; fly; 1 effort; 1 luck; sorry 1.2")
  expect sitting.say("fly")
    .prose()
    .contains(
      "P.S. The albatross put the fog at the harbour mouth down to skill, and afterward to luck. "
        + "It can't be both. Still, it has said sorry. Type 'fly'"
    )
  _ = sitting.say("fly; fly")
  expect sitting.say("fly")
    .prose()
    .contains(
      "P.S. The albatross put the navigation across the Inner Firth down to effort, and afterward to luck. "
        + "It can't be both. Do you suppose that it just says things? Type 'fly'"
    )

  written = sitting.say("letters").prose()
  expect sitting.say("sorry 2.1").prose().contains("we all get in a muddle")
  expect sitting.say("letters").prose() == written
  _ = sitting.say("fly; fly")
  expect not sitting.say("fly").prose().contains("P.S.")
}

test "a letter tells of the standing limit on the latest moment, whenever it was said" {
  (talk, told): (Str, Str) = each(
    (
      "limit navigation 20; limit swell landings 10; limit ice 100",
      "10 with swell landings, and no more. I try to remember it.",
    ),
    ("limit ice 100; limit engine 18", "100 with ice, and no more. What does a bird know?"),
    ("limit ice 7; limit ice 8", "9 with fog, and no more. I try to remember it."),
  )

  var sitting = Sitting(1, "fly; {praise}; limit fog 9; fly; {talk}")
  letter = sitting.say("fly").prose()
  expect letter.count("and no more.") == 1 and not letter.contains("P.S.")
  expect letter.contains("because I'm no good. The albatross says that I'm good for {told}")
}

test "a letter doesn't tell of a limit on an earlier letter's flights" {
  var sitting = Sitting(1, "fly; fly; fly; limit swell 50; fly; fly")
  expect sitting.say("beliefs").prose().contains("(Limit 50.)")
  expect not sitting.say("fly").prose().contains("and no more.")
}

test "she tries to remember a limit just when she believed it 60% or more" {
  (backed_remarks, believed, view): (Int, Int, Str) =
    each((4, 59, "What does a bird know?"), (5, 60, "I try to remember it."))
  var mind = Mind.new()
  for _ in 0..backed_remarks {
    live(edit mind, :fog, :clean, :foul)
    explain_latest(edit mind, :skill)
  }

  :weighed(limit) = tell_limit(edit mind, :fog, 50) else panic("it's the first limit")
  expect limit.credence == believed
  expect latest_limit(mind, 0).ends_with("for 50 with fog, and no more. {view}")
}

test "her boast goes by her story of success" {
  weather = "1 skill; 2 weather; 3 weather"
  (seed, script, boast, creed): (Int, Str, Str, Str) = each(
    (
      685,
      "fly; fly; fly; fly; 3.1 skill; fly; fly; fly; 5.1 skill; 1.1 skill; fly; fly; fly; fly; "
        + "8.2 skill; 8.3 skill; 1.3 skill",
      "I was born lucky.",
      "it's a fluke.",
    ),
    (
      45,
      "fly; 2 effort; 3 effort; fly; 1 effort; 2 skill; fly; fly; 1 skill; 2 skill; 3 effort; fly; "
        + "1 skill; 2 effort; 3 effort; fly; fly; 1 effort; 2 effort; 3 effort; fly; 1 skill; 2 effort",
      "I have nothing left to learn.",
      "it's because I worked.",
    ),
    (
      52,
      "fly; {weather}; fly; {weather}; fly; fly; 1 skill; 3 weather; fly; {weather}; fly; "
        + "fly; {weather}; fly; {weather}",
      "the sky is fond of me.",
      "the weather let me.",
    ),
  )

  var sitting = Sitting(seed, script)
  expect sitting.say("fly")
    .prose()
    .contains("Between ourselves, I believe that {boast} The older pilots")
  expect sitting.say("beliefs").prose().contains("When it goes right, {creed}")
}

test "she doesn't say that she has given up the manual when she has just been drilling" {
  evening = "fly; 1 luck; 2 luck; 3 effort; "
  var sitting = Sitting(0, "{evening}{evening}fly; ".repeat(3) + evening)
  expect sitting.say("fly")
    .prose()
    .contains("She has been up since five, drilling for swell landings.")
  _ = sitting.say("1 luck; 2 luck; 3 effort")
  expect sitting.say("fly")
    .prose()
    .contains(
      "do it. I still get up to drill, but only as one touches wood. If your number is up it's up. Fingers crossed"
    )
}

// The facts behind a confession that speaks of her story or her drilling.
type Footing = story(Cause) | mornings(first: Bool, second: Bool)

// Sets each confession beside what's so as she writes it. The bird gives the first moment of every
// flight the first of these causes, and so on, and only speaks of successes unless it's `frank`.
fn check_confessions(seed: Int, causes: [Cause; 3], is_frank: Bool) -> List<Footing> {
  post = post_of(seed, (edit season) => {
    first = start_of_latest_flight(season)
    for at in first..season.mind.memories.size {
      if is_frank or season.mind.memories[at].went_well() {
        _ = season.explain(at, causes[at - first])
      }
    }
  })

  var met = List<Footing>()
  for at, season in post.seasons {
    heart = post.sent[at].paragraphs[3]
    if heart.cut_text("I believe that ").1 is some(belief) {
      story = season.mind.story(true)
      expect belief.starts_with(match story {
        :skill => "I have a gift. "
        :effort => "I have nothing left to learn. "
        :weather => "the sky is fond of me. "
        :luck => "I was born lucky. "
      })

      met.push(:story(story))
    }

    if heart.contains("If your number is up") {
      drilled = season.flights.last_items(2).map(flight => flight.practised is not none)
      expect heart
        == if drilled.has(true) {
          "I still get up to drill, but only as one touches wood. If your number is up it's up."
        } else {
          "I've given up reading the manual. If your number is up it's up, and if it isn't, why spoil your eyes?"
        }

      met.push(:mornings(drilled[0], drilled[1]))
    }
  }

  met
}

test "whatever the bird says, her confessions are true to her story and her drilling" (
  seed: u32,
  causes: [Cause; 3],
  is_frank: Bool,
) {
  _ = check_confessions(seed, causes, is_frank)
}

test "so they are for each story, and whichever of the two mornings she drilled" {
  var met = List<Footing>()
  for seed in 0..640 {
    causes = [Cause.all[seed % 4], Cause.all[seed / 4 % 4], Cause.all[seed / 16 % 4]]
    met.extend(check_confessions(seed, causes, is_frank: seed / 64 % 2 == 0))
  }

  for cause in Cause.all { expect met.has(:story(cause)) }
  for first in [true, false] {
    for second in [true, false] { expect met.has(:mornings(first, second)) }
  }
}
