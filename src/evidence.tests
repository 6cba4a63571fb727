// Returns how skill, effort, weather and luck each fit.
fn fits(evidence: Evidence) -> List<Fit> { Cause.all.map(cause => evidence.judge(cause).fit) }

test "a success in foul weather speaks for her skill" {
  expect fits(Evidence { outcome: :scraped, weather: :foul }) == [:backed, :open, :against, :open]
}

test "a failure in foul weather isn't held against her, until it keeps happening" {
  once = Evidence { outcome: :botched, weather: :foul }
  expect fits(once) == [:against, :backed, :backed, :open]
  expect fits(Evidence { ..once, is_pattern: true }) == [:backed, :backed, :backed, :against]
}

test "she knows whether she practised" {
  easy = Evidence { outcome: :clean }
  expect easy.judge(:effort) == Judgment { fit: :against, ground: :unpractised }
  expect Evidence { ..easy, had_practised: true }.judge(:effort).fit == :backed
  expect Evidence { outcome: :botched, had_practised: true }.judge(:effort).fit == :against
}

test "a fluke is only evidence if she saw it" (event: Event) {
  is_hidden = each(false, true)
  conditions = Conditions { weather: :ordinary, luck: :good, is_fluke_hidden: is_hidden }
  evidence = Evidence.of(Event { ..event, conditions, outcome: :scraped }, false, false)
  expect evidence.judge(:luck).fit == if is_hidden { :open } else { :backed }
}

test "some explanation is always open to her" (evidence: Evidence) {
  expect fits(evidence).any(fit => fit != :against)
}

test "a bird that she doesn't trust is a quarter as convincing" {
  expect credence(:backed, :her_own, 100) == 100
  expect credence(:backed, :her_own, 0) == 25
}
