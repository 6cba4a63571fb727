// What the bird's talk does to her trust in it. Explanations and limits go by the same rules.
import ./evidence { Fit, Percent }

pub const first_trust = 80

// What something that the bird said did to her trust.
pub type TrustChange = Int where -100 <= it <= 100

pub table trust_earned(fit: Fit) -> TrustChange {
  :against => -4
  :open    => 0
  :backed  => 2
}

pub const contradiction_cost = 15

// Trust can't rise above the whole of it, or fall below none.
pub fn possible_change(trust: Percent, earned: TrustChange) -> TrustChange {
  earned.clamp(-trust, 100 - trust)
}
