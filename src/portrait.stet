// Who she has become. This sets the voice of her letters, and it's the author's view of her: she
// can't know how her confidence compares with her real skill.
import ./evidence { Cause }
import ./mind { Mind }
import ./season { Season }
import ./world { Situation }

pub type Portrait = timid | superstitious | weather_bound | driven | steady | cocky

// How far her confidence can be from her real skill before it shows: summed over the six
// situations, summed if she's vain, and in any one. Like every error here, these are in tenths of a
// Level.
const blind_spot = 6 * 120
const vain_blind_spot = 6 * 80
const single_blind_spot = 250

// How much she has taken from the bird's remarks of one kind, in percentages of a moment.
fn taught(mind: Mind, cause: Cause, went_well: Bool) -> Int {
  mind.memories
    .filter(memory => memory.went_well() == went_well and memory.contradiction is none)
    .sum(memory => memory.remarks.sum(remark => if remark.cause == cause {
      remark.credence
    } else {
      0
    }))
}

// She thanks luck by nature. It only becomes a creed if the bird keeps saying so, and doesn't blame
// her for the failures.
fn is_taught_luck(mind: Mind) -> Bool {
  taught(mind, :luck, true) >= 200 and taught(mind, :skill, false) <= taught(mind, :luck, false)
}

// She credits her gifts for what goes right, and sees nothing to work on in what goes wrong.
fn is_vain(mind: Mind) -> Bool { mind.story(true) == :skill and mind.story(false) != :effort }

// The pilot that she becomes if one cause has taken over her story of success.
fn fixation(mind: Mind) -> Portrait? {
  claim result is none | some(:superstitious | :weather_bound | :driven)

  match mind.story(true) {
    :luck if is_taught_luck(mind) => :superstitious
    :weather => :weather_bound
    :effort if mind.weight(:skill, true) * 4 < mind.weight(:effort, true) => :driven
    else => none
  }
}

// How her confidence differs from her real skill, over all the situations.
data Errors {
  net: Int,       // Here an error one way cancels one the other way.
  distance: Int,  // Here none can cancel.
  is_far_over_somewhere: Bool,
  is_far_under_somewhere: Bool,
}

fn Errors.of(season: Season) -> Errors {
  claim result.net == net_error(season) and result.distance == total_distance(season)
  claim result.is_far_over_somewhere
    == any situation: Situation { error_in(season, situation) >= 250 }
  claim result.is_far_under_somewhere
    == any situation: Situation { error_in(season, situation) <= -250 }

  gaps = Situation.all.map(situation => season.gap(situation))
  Errors {
    net: gaps.sum(),
    distance: gaps.sum(gap => gap.abs()),
    is_far_over_somewhere: gaps.any(gap => gap >= single_blind_spot),
    is_far_under_somewhere: gaps.any(gap => gap <= -single_blind_spot),
  }
}

fn Errors.are_large(self) -> Bool { @distance >= blind_spot }

// Plain overconfidence always shows. Errors both ways only make her boast if they lean over, and
// she has neither a fixation nor a great fear to speak of instead.
fn boasts(errors: Errors, mind: Mind) -> Bool {
  allowed = if is_vain(mind) { vain_blind_spot } else { blind_spot }
  if errors.net >= allowed or errors.is_far_over_somewhere { return true }
  errors.are_large()
    and errors.net > 0
    and not errors.is_far_under_somewhere
    and fixation(mind) is none
}

fn knows_herself(errors: Errors) -> Bool {
  not (errors.are_large() or errors.is_far_over_somewhere or errors.is_far_under_somewhere)
}

// The claims below use this, so that they don't rest on `Season.gap`.
spec fn error_in(season: Season, situation: Situation) -> Int {
  season.mind.confidence(situation) - season.skills.levels[Int(situation)] * 10
}

spec fn total_distance(season: Season) -> Int {
  error_in(season, :crosswind).abs()
    + error_in(season, :swell).abs()
    + error_in(season, :fog).abs()
    + error_in(season, :navigation).abs()
    + error_in(season, :ice).abs()
    + error_in(season, :engine).abs()
}

spec fn net_error(season: Season) -> Int {
  error_in(season, :crosswind)
    + error_in(season, :swell)
    + error_in(season, :fog)
    + error_in(season, :navigation)
    + error_in(season, :ice)
    + error_in(season, :engine)
}

pub fn of(season: Season) -> Portrait {
  spec is_far_out = total_distance(season) >= 720
  spec is_under_somewhere = any situation: Situation { error_in(season, situation) <= -250 }

  // She boasts when she overrates herself, and only then. It shows sooner if she's vain.
  spec is_over_on_average = net_error(season) >= if is_vain(season.mind) { 480 } else { 720 }
  claim if is_over_on_average { result == :cocky }
  claim if result == :cocky {
    is_over_on_average
      or (is_far_out and net_error(season) > 0 and not is_under_somewhere)
      or any situation: Situation { error_in(season, situation) >= 250 }
  }

  // She's only timid when she's far under in one situation, or far out and not over on the whole.
  claim if result == :timid {
    is_under_somewhere or (is_far_out and net_error(season) <= 0)
  }

  // Her errors can't hide behind each other. She's never said to know herself while she's 12 out on
  // average, whichever way each error goes, or far out in any one situation. It always shows if she
  // far overrates herself in one.
  claim if result == :steady { total_distance(season) < 720 }
  claim every situation: Situation {
    if result == :steady { -250 < error_in(season, situation) < 250 }
  }

  claim every situation: Situation {
    if error_in(season, situation) >= 250 { result == :cocky }
  }

  errors = Errors.of(season)
  if boasts(errors, season.mind) { return :cocky }
  if fixation(season.mind) is some(portrait) { return portrait }
  if knows_herself(errors) { :steady } else { :timid }
}
