// How she hears an apology for the explanations of a moment that she threw out.
part of memory

// The first time that the bird said sorry for a contradiction.
pub data Apology { evening: Int, trust_change: TrustChange }

const apology_gain = 10

// Each case holds the first apology that the moment was given.
pub type ApologyResponse = accepted(Apology) | heard_before(Apology)

// Whether this is `before` with one apology heard, and nothing else changed.
pub spec fn Memory.has_heard_apology(self, before: Memory, evening: Int, trust: Percent) -> Bool {
  clash = before.contradiction else return false
  if clash.apology is not none { return self == before }
  apology = @contradiction?.apology else return false
  @is_same_moment(before)
    and @remarks == before.remarks
    and @limit == before.limit
    and @contradiction == ExplanationContradiction { ..clash, apology }
    and apology.evening == evening
    and trust + apology.trust_change == min(trust + min(10, -clash.trust_change), 100)
}

// Only the first apology counts, since repeating itself gains the bird nothing.
pub fn Memory.hear_apology(edit self, evening: Int, trust: Percent) -> ApologyResponse {
  require @contradiction is not none

  claim @has_heard_apology(old self, evening, trust)

  clash = @contradiction else panic("she has thrown its explanations out")
  if clash.apology is some(earlier) { return :heard_before(earlier) }
  owed = min(apology_gain, -clash.trust_change)
  apology = Apology { evening, trust_change: possible_change(trust, owed) }
  @contradiction = ExplanationContradiction { ..clash, apology }
  :accepted(apology)
}
