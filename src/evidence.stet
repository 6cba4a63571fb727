// How she weighs an explanation of a moment against what she herself saw and remembers.
import ./flying { Event, Outcome }
import ./sky { Conditions, Luck, Weather }

// `is_hers` says whether the cause lies in her or in the world.
pub table Cause | is_hers: Bool {
  skill         | true
  effort        | true
  weather       | false
  luck          | false
}

// Skill and effort can both be true of a moment, and so can weather and luck. But "it was you" and
// "it wasn't you" can't.
pub fn are_incompatible(a: Cause, b: Cause) -> Bool { a.is_hers != b.is_hers }

// All that she knows about a moment. Her real skill isn't part of it.
pub data Evidence {
  outcome: Outcome,
  weather: Weather = :ordinary,
  luck: Luck = :even,  // A fluke that she missed is `even` here.
  had_practised: Bool = false,
  is_pattern: Bool = false,  // Her last two tries at this sort of thing went the same way.
}

pub fn Evidence.of(event: Event, had_practised: Bool, is_pattern: Bool) -> Evidence {
  Conditions { weather, luck, is_fluke_hidden } = event.conditions
  seen_luck: Luck = if is_fluke_hidden { :even } else { luck }
  Evidence { outcome: event.outcome, weather, luck: seen_luck, had_practised, is_pattern }
}

pub type Fit = against | open | backed

// The one piece of evidence that she thinks of when she hears an explanation.
pub type Ground =
  | weather_agrees   // The weather pushed the way that things went.
  | weather_opposes  // It pushed the other way.
  | fluke_agrees
  | fluke_opposes
  | pattern
  | practised
  | unpractised
  | struggle
  | nothing

pub data Judgment { fit: Fit, ground: Ground }

type Push = agrees | neither | opposes

fn push(help: Int, went_well: Bool) -> Push {
  if help == 0 { :neither } else if (help > 0) == went_well { :agrees } else { :opposes }
}

table judge_skill(weather: Push, fluke: Push, is_pattern: Bool) -> (Fit, Ground) {
  _        | :agrees  | _    => (:against, :fluke_agrees)
  :opposes | _        | _    => (:backed, :weather_opposes)
  _        | :opposes | _    => (:backed, :fluke_opposes)
  _        | _        | true => (:backed, :pattern)
  :agrees  | _        | _    => (:against, :weather_agrees)
  _        | _        | _    => (:open, :nothing)
}

table judge_effort(outcome: Outcome, had_practised: Bool) -> (Fit, Ground) {
  :clean or :scraped  | true  => (:backed, :practised)
  :clean              | false => (:against, :unpractised)
  :scraped            | false => (:open, :struggle)
  :botched or :mishap | true  => (:against, :practised)
  :botched or :mishap | false => (:backed, :unpractised)
}

table judge_weather(weather: Push) -> (Fit, Ground) {
  :agrees  => (:backed, :weather_agrees)
  :neither => (:open, :nothing)
  :opposes => (:against, :weather_opposes)
}

table judge_luck(fluke: Push, is_pattern: Bool) -> (Fit, Ground) {
  :agrees  | _     => (:backed, :fluke_agrees)
  :opposes | _     => (:against, :fluke_opposes)
  :neither | true  => (:against, :pattern)
  :neither | false => (:open, :nothing)
}

pub fn Evidence.judge(self, cause: Cause) -> Judgment {
  // She won't blame fine weather, thank foul weather, or credit herself with a fluke that she saw.
  claim if cause == :weather and @weather == :kind and not @outcome.went_well {
    result.fit == :against
  }

  claim if cause == :weather and @weather == :foul and @outcome.went_well { result.fit == :against }
  claim if cause == :skill and @luck == :good and @outcome.went_well { result.fit == :against }

  // The weather or a fluke is backed when it pushed the way that things went, and ruled out when it
  // pushed the other way. A run of the same result rules out luck too, unless she saw a fluke.
  spec went_well = @outcome.went_well
  spec weather_agrees = @weather == if went_well { :kind } else { :foul }
  spec weather_opposes = @weather == if went_well { :foul } else { :kind }
  spec fluke_agrees = @luck == if went_well { :good } else { :bad }
  spec fluke_opposes = @luck == if went_well { :bad } else { :good }
  claim if cause == :weather {
    (result.fit == :backed) == weather_agrees and (result.fit == :against) == weather_opposes
  }

  claim if cause == :luck {
    (result.fit == :backed) == fluke_agrees
      and (result.fit == :against) == (fluke_opposes or (@is_pattern and not fluke_agrees))
  }

  // Effort is backed by a success after practice, or a failure without any.
  claim if cause == :effort {
    (result.fit == :backed) == (@had_practised == went_well)
      and (result.fit == :against)
        == if @had_practised { not went_well } else { @outcome == :clean }
  }

  // Skill is backed by a result that came in spite of the day, or that keeps coming.
  spec points_to_her = weather_opposes or fluke_opposes or @is_pattern
  claim if cause == :skill {
    (result.fit == :backed) == (points_to_her and not fluke_agrees)
      and (result.fit == :against) == (fluke_agrees or (weather_agrees and not points_to_her))
  }

  weather = push(@weather.help, @outcome.went_well)
  fluke = push(@luck.help, @outcome.went_well)
  (fit, ground) = match cause {
    :skill => judge_skill(weather, fluke, @is_pattern)
    :effort => judge_effort(@outcome, @had_practised)
    :weather => judge_weather(weather)
    :luck => judge_luck(fluke, @is_pattern)
  }

  Judgment { fit, ground }
}

pub type Percent = Int where 0 <= it <= 100

// She is convinced by an explanation that she believes this much or more.
pub const convincing = 60

// Whether she had thought of an explanation herself, before she hears it.
pub type Familiarity =
  | new_to_her
  | her_own   // It was her first thought, and it's still her account.
  | given_up  // It was her first thought, and she has been talked out of it.

// How far she believes an explanation. It's easier to believe what she thought already, but she
// won't go back to that against her evidence.
pub fn credence(fit: Fit, familiarity: Familiarity, trust: Percent) -> Percent {
  claim if fit == :against { result < convincing }
  claim if fit == :backed and trust >= 65 { result >= convincing }

  if fit == :against and familiarity == :given_up { return 0 }
  base = match fit {
    :against => 25
    :open => 65
    :backed => 85
  }

  plausibility = if familiarity == :new_to_her { base } else { base + 15 }
  plausibility * (100 + 3 * trust) / 400
}

pub proof fn evidence_always_counts(familiarity: Familiarity, trust: Percent) {
  claim credence(:against, familiarity, trust) < credence(:open, familiarity, trust)
  claim credence(:open, familiarity, trust) < credence(:backed, familiarity, trust)
}
