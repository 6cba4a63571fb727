import ./sittings { a_season }

test "'routes' says that she dares just those that her confidence reaches" {
  for sitting in a_season() {
    mind = sitting.game.season.mind
    screen = sitting.ask("routes")
    for at, route in Route.all {
      is_reached = route.legs().all(leg => mind.confidence(leg.situation) >= leg.difficulty * 10)
      stance = if at < 2 { "duty" } else if is_reached { "dares" } else { "fears" }
      legs = route.legs().map(leg => "{leg.situation.name} {leg.difficulty}").join(", ")
      expect screen.rows[at + 2] == "{stance} {capitalized(route.title)} {legs}"
    }

    expect screen.prose().contains("When the storm cone is up, she needs 10 more for each leg.")
      == plans.heeds_forecast(mind)
  }
}
