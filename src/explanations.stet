// How she hears an explanation of a moment, and notices when it contradicts an earlier one.
part of memory

// An explanation that she has weighed.
pub data Remark {
  evening: Int,  // The number of the flight after which it was made.
  cause: Cause,
  judgment: Judgment,
  credence: Percent,
  trust_change: TrustChange,
}

// A remark that couldn't be true along with an earlier one.
pub data ExplanationContradiction {
  evening: Int,
  cause: Cause,
  earlier: Remark,
  trust_change: TrustChange,
  apology: Apology? = none,
}

pub fn Memory.familiarity(self, cause: Cause) -> Familiarity {
  claim (result == :new_to_her) == (cause != @first_thought)

  if cause != @first_thought { return :new_to_her }
  if cause == @account() { :her_own } else { :given_up }
}

pub type ExplanationResponse =
  | weighed(Remark)
  | heard_before(Remark)  // This holds the earlier remark.
  | contradicted(ExplanationContradiction)
  | still_in_doubt(ExplanationContradiction)  // The bird had contradicted itself already.

pub spec fn Memory.was_told(self, cause: Cause) -> Bool {
  @remarks.any(remark => remark.cause == cause)
    or (@contradiction is some(clash) and clash.cause == cause)
}

// The claims below spell out the two sides, so that they don't rest on `are_incompatible`.
pub spec fn Memory.was_told_otherwise(self, cause: Cause) -> Bool {
  match cause {
    :skill | :effort => @was_told(:weather) or @was_told(:luck)
    :weather | :luck => @was_told(:skill) or @was_told(:effort)
  }
}

// Whether this is `before` with one explanation added to its record, and nothing else changed.
pub spec fn Memory.has_heard_explanation(self, before: Memory, cause: Cause, evening: Int) -> Bool {
  if before.contradiction is not none or before.was_told(cause) { return self == before }
  @is_same_moment(before)
    and @limit == before.limit
    and if before.was_told_otherwise(cause) {
      @remarks == before.remarks
        and @contradiction is some(clash)
        and clash.cause == cause
        and clash.evening == evening
        and clash.apology is none
    } else {
      @contradiction is none
        and @remarks.last() is some(remark)
        and @remarks == before.remarks + [remark]
        and remark.cause == cause
        and remark.evening == evening
    }
}

pub fn Memory.hear_explanation(
  edit self,
  cause: Cause,
  evening: Int,
  trust: Percent,
) -> ExplanationResponse {
  claim @has_heard_explanation(old self, cause, evening)

  // She notices every contradiction, imagines none, and falls back on her own view.
  claim (result is :contradicted(_) | :still_in_doubt(_)) == (old self).was_told_otherwise(cause)
  claim if (old self).was_told_otherwise(cause) { @lesson() == (old self).own_lesson() }

  // She never comes even halfway to believing what her evidence is against.
  claim if result is :weighed(remark) and @evidence.judge(cause).fit == :against {
    remark.credence < 50
  }

  // Nor does it become her account, even if it once was.
  claim if @evidence.judge(cause).fit == :against and @contradiction is none {
    @account() != cause or (old self).account() == cause
  }

  // How far she believes it comes from her evidence, her own view and her trust.
  claim if result is :weighed(remark) {
    @remarks.last() == remark
      and remark.judgment == @evidence.judge(cause)
      and remark.credence == credence(remark.judgment.fit, (old self).familiarity(cause), trust)
  }

  // She forgets nothing that she's told, up to the contradiction.
  claim every said: Cause {
    if (old self).was_told(said) { @was_told(said) }
  }

  claim @was_told(cause) or result is :still_in_doubt(_)

  // Saying the same thing again changes nothing.
  claim if (old self).was_told(cause) { self == old self }

  if @contradiction is some(clash) { return :still_in_doubt(clash) }
  if @remarks.first_where(remark => are_incompatible(remark.cause, cause)) is some(earlier) {
    trust_change = possible_change(trust, -contradiction_cost)
    clash = ExplanationContradiction { evening, cause, earlier, trust_change }
    @contradiction = clash
    return :contradicted(clash)
  }

  if @remarks.first_where(remark => remark.cause == cause) is some(earlier) {
    return :heard_before(earlier)
  }

  judgment = @evidence.judge(cause)
  believed = credence(judgment.fit, @familiarity(cause), trust)
  trust_change = possible_change(trust, trust_earned(judgment.fit))
  remark = Remark { evening, cause, judgment, credence: believed, trust_change }
  @remarks.push(remark)
  :weighed(remark)
}
