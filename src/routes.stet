// The `routes` page: the confidence that each route takes, and whether she has it.
import ./mind { Mind }
import ./page { Page, capitalized }
import ./plans
import ./world { Route }

pub fn show(edit page: Page, mind: Mind) {
  page.heading("The routes")
  page.paragraph("She dares a route when her confidence reaches the number for each of its legs.")
  page.gap()
  for route in Route.all {
    legs = route.legs().map(leg => "{leg.situation.word} {leg.difficulty}").join(", ")
    stance = if route.rank == 0 {
      "duty"
    } else if plans.dares(mind, route, :fair) {
      "dares"
    } else {
      "fears"
    }

    page.line("  {stance.pad_end(7)}{capitalized(route.title).pad_end(19)}{legs}")
  }

  page.paragraph("Apart from the Last Light, each route has mail only every other day.")
  if plans.heeds_forecast(mind) {
    page.paragraph("When the storm cone is up, she needs {plans.storm_margin} more for each leg.")
  }
}
