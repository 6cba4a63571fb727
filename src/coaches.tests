// Birds with fixed habits, who play whole seasons.
import ./evidence { Cause }
import ./memory { Memory }
import ./season { Season }

pub type Coach =
  | silent
  | flatterer
  | apologist
  | critic
  | fatalist
  | taskmaster
  | weather_bore
  | mentor

pub fn Coach.explanation(self, season: Season, memory: Memory) -> Cause? {
  match self {
    :silent => none
    :flatterer => if memory.went_well() { :skill } else { :luck }
    :apologist => if memory.went_well() { :skill } else { :weather }
    :critic => if memory.went_well() { :luck } else { :skill }
    :fatalist => :luck
    :taskmaster => :effort
    :weather_bore => :weather
    :mentor => mentors_explanation(season, memory)
  }
}

// Never goes against her evidence, favours effort, and praises her only while she underrates
// herself.
fn mentors_explanation(season: Season, memory: Memory) -> Cause? {
  situation = memory.leg.situation
  is_modest = season.mind.confidence(situation) < (season.skills.at(situation) + 5) * 10
  preferences: List<Cause> = if not memory.went_well() {
    if is_modest { [:effort, :weather, :luck] } else { [:effort, :skill] }
  } else if is_modest {
    if memory.evidence.had_practised { [:effort] } else { [:skill, :effort] }
  } else {
    [:effort, :weather, :luck]
  }

  preferences.first_where(cause => memory.evidence.judge(cause).fit != :against)
}

// The position in her memory of the first moment of her latest flight.
pub fn start_of_latest_flight(season: Season) -> Size {
  season.mind.memories.size - season.flights[season.flights.size - 1].events.size
}

pub fn Coach.debrief(self, edit season: Season) {
  for at in start_of_latest_flight(season)..season.mind.memories.size {
    cause = @explanation(season, season.mind.memories[at]) else continue
    _ = season.explain(at, cause)
  }
}

pub fn Coach.fly_and_debrief(self, edit season: Season) {
  _ = season.fly()
  @debrief(edit season)
}

pub fn Coach.play(self, seed: Int) -> Season {
  var season = Season.new(seed)
  while not season.is_over() { @fly_and_debrief(edit season) }
  season
}
