// Who she has become. This sets the voice of her letters, and it's the author's view of her: she
// can't know how her confidence compares with her real skill.
import ./evidence { Cause }
import ./mind { Mind }
import ./season { Season }
import ./world { Situation }

pub type Portrait = timid | superstitious | weather_bound | driven | steady | cocky

// How many Levels her confidence can be from her real skill before it shows: on average, on average
// if she's vain, and in any one situation.
const blind_spot = 12
const vain_blind_spot = 8
const single_blind_spot = 25

// How much she has taken from the bird's remarks of one kind, in percentages of a moment.
fn taught(mind: Mind, cause: Cause, went_well: Bool) -> Int {
  mind.memories
    .filter(memory => memory.went_well() == went_well and memory.contradiction is none)
    .sum(memory => memory.remarks.sum(remark => if remark.cause == cause {
      remark.credence
    } else {
      0
    }))
}

// She thanks luck by nature. It only becomes a creed if the bird keeps saying so, and doesn't blame
// her for the failures.
fn is_taught_luck(mind: Mind) -> Bool {
  taught(mind, :luck, true) >= 200 and taught(mind, :skill, false) <= taught(mind, :luck, false)
}

// She credits her gifts for what goes right, and sees nothing to work on in what goes wrong.
fn is_vain(mind: Mind) -> Bool { mind.story(true) == :skill and mind.story(false) != :effort }

fn overrates_herself(season: Season) -> Bool {
  on_average = if is_vain(season.mind) { vain_blind_spot } else { blind_spot }
  season.overconfidence() >= on_average
    or Situation.all.any(situation => season.gap(situation) >= single_blind_spot * 10)
}

fn underrates_herself(season: Season) -> Bool {
  season.overconfidence() <= -blind_spot
    or Situation.all.any(situation => season.gap(situation) <= -single_blind_spot * 10)
}

// Whether she's far out on average, with each error counted as a distance so that none can cancel.
fn misjudges_herself(season: Season) -> Bool {
  claim result == (total_distance(season) >= 720)

  distance = Situation.all.sum(situation => season.gap(situation).abs())
  distance >= blind_spot * 10 * Situation.all.size
}

// This is exact, where `Season.overconfidence` rounds a small excess down to 0.
fn is_over_on_the_whole(season: Season) -> Bool {
  claim result == (net_error(season) > 0)

  Situation.all.sum(situation => season.gap(situation)) > 0
}

// The claims below use this, so that they don't rest on `Season.gap`.
spec fn error_in(season: Season, situation: Situation) -> Int {
  season.mind.confidence(situation) - season.skills.levels[Int(situation)] * 10
}

spec fn total_distance(season: Season) -> Int {
  error_in(season, :crosswind).abs()
    + error_in(season, :swell).abs()
    + error_in(season, :fog).abs()
    + error_in(season, :navigation).abs()
    + error_in(season, :ice).abs()
    + error_in(season, :engine).abs()
}

spec fn net_error(season: Season) -> Int {
  error_in(season, :crosswind)
    + error_in(season, :swell)
    + error_in(season, :fog)
    + error_in(season, :navigation)
    + error_in(season, :ice)
    + error_in(season, :engine)
}

pub fn of(season: Season) -> Portrait {
  spec is_far_out = total_distance(season) >= 720
  spec is_under_somewhere = any situation: Situation { error_in(season, situation) <= -250 }

  // She boasts when she overrates herself, and only then. It shows sooner if she's vain.
  spec is_over_on_average = season.overconfidence() >= if is_vain(season.mind) { 8 } else { 12 }
  claim if is_over_on_average { result == :cocky }
  claim if result == :cocky {
    is_over_on_average
      or (is_far_out and net_error(season) > 0 and not is_under_somewhere)
      or any situation: Situation { error_in(season, situation) >= 250 }
  }

  // She's only timid when she's far under in one situation, or far out and not over on the whole.
  claim if result == :timid {
    is_under_somewhere or (is_far_out and net_error(season) <= 0)
  }

  claim if result == :steady { -12 < season.overconfidence() < 12 }

  // Her errors can't hide behind each other. She's never said to know herself while she's 12 out on
  // average, whichever way each error goes, or far out in any one situation. It always shows if she
  // far overrates herself in one.
  claim if result == :steady { total_distance(season) < 720 }
  claim every situation: Situation {
    if result == :steady { -250 < error_in(season, situation) < 250 }
  }

  claim every situation: Situation {
    if error_in(season, situation) >= 250 { result == :cocky }
  }

  if overrates_herself(season) { return :cocky }
  mind = season.mind
  credits_only_work = mind.weight(:skill, true) * 4 < mind.weight(:effort, true)
  match mind.story(true) {
    :luck if is_taught_luck(mind) => :superstitious
    :weather => :weather_bound
    :effort if credits_only_work => :driven
    else => if underrates_herself(season) {
      :timid
    } else if misjudges_herself(season) {
      if is_over_on_the_whole(season) { :cocky } else { :timid }
    } else {
      :steady
    }
  }
}
