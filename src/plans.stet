// What she decides to do. Each decision is made from her Mind, which doesn't hold her real skill.
import ./evidence { Cause }
import ./memory { Memory }
import ./mind { Mind }
import ./sky { Board, Forecast }
import ./world { Leg, Route, Situation, likeness }

// She heeds the forecast once she blames the weather for about one whole failure.
pub const blame_to_heed = 100

pub fn heeds_forecast(mind: Mind) -> Bool { mind.weight(:weather, false) >= blame_to_heed }

pub const storm_margin = 10

// The confidence that she needs for a leg, in tenths of a Level.
pub fn nerve_needed(mind: Mind, leg: Leg, forecast: Forecast) -> Int {
  is_wary = forecast == :stormy and heeds_forecast(mind)
  (leg.difficulty + if is_wary { storm_margin } else { 0 }) * 10
}

fn shortfall(mind: Mind, leg: Leg, forecast: Forecast) -> Int {
  nerve_needed(mind, leg, forecast) - mind.confidence(leg.situation)
}

pub fn dares(mind: Mind, route: Route, forecast: Forecast) -> Bool {
  // She never dares a leg that she thinks is beyond her. Unless a storm is forecast, that's all
  // that stops her.
  claim if result { believes_equal_to(mind, route) }
  claim if forecast != :stormy and believes_equal_to(mind, route) { result }

  // The storm cone only stops her if she believes in it, and then she wants 10 Levels in hand.
  claim if forecast == :stormy {
    result == every leg in route.legs() {
      doubt(mind, leg) <= if heeds_forecast(mind) { -100 } else { 0 }
    }
  }

  route.legs().all(leg => shortfall(mind, leg, forecast) <= 0)
}

spec fn believes_equal_to(mind: Mind, route: Route) -> Bool {
  every leg in route.legs() { mind.confidence(leg.situation) >= leg.difficulty * 10 }
}

// The leg of a route that she's furthest from daring.
pub fn worst_fear(mind: Mind, route: Route, forecast: Forecast) -> Leg {
  route.legs().max_by(leg => shortfall(mind, leg, forecast)) else panic("a route has legs")
}

pub fn choose_route(mind: Mind, board: Board, forecast: Forecast) -> Route {
  // She takes the grandest route that she dares.
  claim result == board.duty or (board.offers.has(result) and dares(mind, result, forecast))
  claim every route in board.offers {
    if dares(mind, route, forecast) { route.rank <= result.rank }
  }

  var best = board.duty
  for route in board.offers {
    if route.rank > best.rank and dares(mind, route, forecast) { best = route }
  }

  best
}

// How much one memory tells her that a cause is at work in this situation.
pub fn share_near(memory: Memory, situation: Situation, cause: Cause) -> Int {
  spec weight = memory.weight(cause)
  spec from = memory.leg.situation
  claim result
    == if from == situation { weight } else if from.cousin == situation { weight / 2 } else { 0 }

  memory.weight(cause) * likeness(memory.leg.situation, situation) / 2
}

// How much she puts down to a cause in this situation and its cousin.
pub fn weight_near(mind: Mind, situation: Situation, cause: Cause) -> Int {
  mind.memories.sum(memory => share_near(memory, situation, cause))
}

pub const effort_to_practise = 50

// She practises what she believes that work can change, unless she thinks it's mostly luck.
pub fn thinks_worth_practising(mind: Mind, situation: Situation) -> Bool {
  effort = weight_near(mind, situation, :effort)
  effort >= effort_to_practise and effort * 2 > weight_near(mind, situation, :luck)
}

spec fn doubt(mind: Mind, leg: Leg) -> Int { leg.difficulty * 10 - mind.confidence(leg.situation) }

// What she practises before a flight: the leg that she's least sure of, among those worth the work.
pub fn choose_practice(mind: Mind, route: Route) -> Situation? {
  claim (result is none)
    == every leg in route.legs() { not thinks_worth_practising(mind, leg.situation) }
  claim if result is some(situation) {
    thinks_worth_practising(mind, situation) and any chosen in route.legs() {
      chosen.situation == situation and every leg in route.legs() {
        if thinks_worth_practising(mind, leg.situation) { doubt(mind, leg) <= doubt(mind, chosen) }
      }
    }
  }

  worthwhile = route.legs().filter(leg => thinks_worth_practising(mind, leg.situation))
  worthwhile.max_by(leg => shortfall(mind, leg, :fair))?.situation
}
