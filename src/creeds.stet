// Her beliefs in her own words, as `beliefs`, `why` and her letters quote them.
import ./evidence { Cause }
import ./mind { Mind }
import ./plans
import ./world { Situation }

pub table self_image(confidence: Int) -> Str {
  ..=-1     => "I'm a danger to the public."
  0..=99    => "I can't really do it."
  100..=199 => "I might manage, close to home."
  200..=299 => "I can do it."
  300..=449 => "I'm good at it."
  else      => "There's nobody better."
}

pub table creed(went_well: Bool, cause: Cause) -> Str {
  true  | :skill   => "When it goes right, it's because I'm good."
  true  | :effort  => "When it goes right, it's because I worked."
  true  | :weather => "When it goes right, the weather let me."
  true  | :luck    => "When it goes right, it's a fluke."
  false | :skill   => "When it goes wrong, it's because I'm no good."
  false | :effort  => "When it goes wrong, I haven't practised enough."
  false | :weather => "When it goes wrong, it's the weather."
  false | :luck    => "When it goes wrong, it's bad luck."
}

pub table opinion_of_bird(trust: Int) -> Str {
  90..    => "I'd take the bird's word over the barometer's."
  65..=89 => "The bird is worth listening to."
  40..=64 => "I take the bird with a pinch of salt."
  else    => "The bird will say anything."
}

pub const storm_creed = "A storm cone means what it says."

pub fn drilling_creed(mind: Mind) -> Text? {
  worthwhile = Situation.all.filter(situation => plans.thinks_worth_practising(mind, situation))
  if worthwhile.is_empty() { return none }
  "It's worth drilling: {worthwhile.map(situation => situation.word).join(", ")}."
}
