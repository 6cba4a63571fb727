// The entries that `why` and `log` give for a moment: its heading, her first thought, and each
// thing that the bird said of it.
import ./evidence { Cause, Fit, Percent }
import ./limits { Limit, LimitContradiction }
import ./memory { Apology, ExplanationContradiction, Memory, MomentId, Remark }
import ./page { Page, width }
import ./scenes
import ./trust { TrustChange }
import ./world { Level, Situation }

pub fn moment_line(edit page: Page, memory: Memory) {
  page.hang("{memory.id}".pad_start(5) + " ", scenes.headline(memory.leg, memory.evidence.outcome))
}

pub fn first_thought(memory: Memory) -> Text { "she put it down to {memory.first_thought.name}" }

type Saying = cause(Cause) | limit(Situation, Level) | sorry

// What she made of it. A contradiction holds what had been said before.
type Reception =
  | weighed(Fit, Percent)
  | threw_out_explanations(Cause)
  | threw_out_limits(Level)
  | accepted

// Any one thing that the bird said, and that went on her record.
pub type Statement {
  evening: Int,
  saying: Saying,
  reception: Reception,
  pub readonly trust_change: TrustChange,
}

pub fn Statement.of_remark(remark: Remark) -> Statement {
  Remark { evening, cause, judgment, credence, trust_change } = remark
  reception = Reception.weighed(judgment.fit, credence)
  Statement { evening, saying: :cause(cause), reception, trust_change }
}

pub fn Statement.of_contradiction(clash: ExplanationContradiction) -> Statement {
  ExplanationContradiction { evening, cause, earlier, trust_change, .. } = clash
  reception = Reception.threw_out_explanations(earlier.cause)
  Statement { evening, saying: :cause(cause), reception, trust_change }
}

pub fn Statement.of_limit(situation: Situation, limit: Limit) -> Statement {
  Limit { evening, level, fit, credence, trust_change, .. } = limit
  reception = Reception.weighed(fit, credence)
  Statement { evening, saying: :limit(situation, level), reception, trust_change }
}

// All that the bird said of a moment: its explanations, then its apology, and then its limits.
pub fn statements(memory: Memory) -> List<Statement> {
  // Nothing that moved her trust is left out.
  claim result.sum(statement => statement.trust_change) == memory.trust_change()

  var found = memory.remarks.map(remark => Statement.of_remark(remark))
  if memory.contradiction is some(clash) {
    found.push(Statement.of_contradiction(clash))
    if clash.apology is some(Apology { evening, trust_change }) {
      found.push(Statement { evening, saying: :sorry, reception: :accepted, trust_change })
    }
  }

  if memory.limit is some(limit) {
    found.push(Statement.of_limit(memory.leg.situation, limit))
    if limit.contradiction is some(LimitContradiction { evening, level, trust_change }) {
      saying = Saying.limit(memory.leg.situation, level)
      reception = Reception.threw_out_limits(limit.level)
      found.push(Statement { evening, saying, reception, trust_change })
    }
  }

  found
}

// An entry is put together a piece at a time, and this saves growing it for each.
fn room_for_a_line() -> Text {
  var text = ""
  text.reserve(width)
  text
}

fn Statement.add_saying(self, edit text: Text) {
  match @saying {
    :cause(cause) => text.add("you said {cause.name}")
    :limit(situation, level) => text.add("you said {situation.word} limit {level}")
    :sorry => text.add("you said sorry")
  }
}

// Tells when it was said, and what she made of it.
pub fn Statement.history(self) -> Text {
  var text = room_for_a_line()
  text.add("after flight {@evening} ")
  @add_saying(edit text)
  match @reception {
    :weighed(_, credence) => text.add(", and she believed it {credence}%")
    :threw_out_explanations(_) => text.add(", and she threw it all out")
    :threw_out_limits(_) => text.add(", and she threw both out")
    :accepted => {}
  }

  text
}

table fit_words(fit: Fit) -> Str {
  :against => "against her evidence"
  :open    => "which she couldn't check"
  :backed  => "which her evidence backed"
}

// Tells when it was said of this moment, and why it did what it did to her trust.
pub fn Statement.trust_entry(self, moment: MomentId) -> Text {
  var text = room_for_a_line()
  text.add("Of {moment}, after flight {@evening}, ")
  @add_saying(edit text)
  match @reception {
    :weighed(fit, _) => text.add(", {fit_words(fit)}")
    :threw_out_explanations(earlier) => text.add(", having said {earlier.name}")
    :threw_out_limits(earlier) => text.add(", having said {earlier}")
    :accepted => {}
  }

  text + "."
}
