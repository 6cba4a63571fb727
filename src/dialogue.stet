// What the bird says in an explanation, an apology or a limit, and what she says back.
import ./evidence { Cause, Fit, Ground, convincing }
import ./limits { LimitResponse }
import ./memory { ApologyResponse, Memory, Remark, ExplanationResponse }
import ./page { capitalized }
import ./scenes
import ./world { Level, Situation }

// Each of these can stand beside one other, so none may say that it's the only cause.
pub table birds_words(went_well: Bool, cause: Cause) -> Str {
  true  | :skill   => "That was skill. You're good at this."
  true  | :effort  => "That was effort. You worked for it."
  true  | :weather => "That was the weather. The day was kind."
  true  | :luck    => "That was luck. It fell your way."
  false | :skill   => "That was you. You haven't the skill for it."
  false | :effort  => "That was want of effort. You weren't prepared."
  false | :weather => "That was the weather. It would beat anyone."
  false | :luck    => "That was bad luck. It fell against you."
}

pub fn birds_explanation(memory: Memory, cause: Cause) -> Text {
  "{scenes.title(memory.leg)}? {birds_words(memory.went_well(), cause)}"
}

table evidence_words(ground: Ground, went_well: Bool) -> Str {
  :weather_agrees  | true  => "It was very gentle weather."
  :weather_agrees  | false => "The weather was filthy."
  :weather_opposes | true  => "The weather was doing its best to stop me."
  :weather_opposes | false => "It was such a gentle day, too."
  :fluke_agrees    | true  => "I saw for myself what a break I got."
  :fluke_agrees    | false => "I saw for myself what a mean trick I was played."
  :fluke_opposes   | true  => "The only luck that I saw was bad."
  :fluke_opposes   | false => "I even had a stroke of luck, and wasted it."
  :pattern         | true  => "It does keep going right."
  :pattern         | false => "It does keep going wrong."
  :practised       | _     => "I'd been drilling exactly that since five."
  :unpractised     | _     => "I hadn't drilled for it that morning."
  :struggle        | _     => "I did have to fight for it."
  :nothing         | _     => "I saw nothing to say either way."
}

fn recollection(memory: Memory, ground: Ground) -> Text {
  words = evidence_words(ground, memory.went_well())
  if ground != :pattern { return words }
  "That's three running, with {memory.leg.situation.noun} or the like. {words}"
}

// What she concludes when she's convinced, and how she carries it over to the cousin situation. The
// three moments of a flight each get a different wording.
fn conclusion(memory: Memory, cause: Cause) -> Text {
  (this, that) = (memory.leg.situation.noun, memory.leg.situation.cousin.noun)
  wordings: [Text; 3] = match (memory.went_well(), cause) {
    (true, :skill) => [
      "So it was me. And if I can manage {this}, why not {that}?",
      "Good at {this}. Me! It makes {that} look a size smaller.",
      "All right, I'll have that one. I dare say it would serve for {that}, too.",
    ]
    (true, :effort) => [
      "So it comes if I work at it. I expect that goes for {that} too.",
      "I did earn it, didn't I? Then I could learn {that} the same way.",
      "No gift required, only elbow grease. Next, {that}.",
    ]
    (true, :weather) => [
      "Yes. I oughtn't to think I've mastered {this}, or {that} either.",
      "So I was let off. I'll remember that when it comes to {that}.",
      "Then I've still to meet {this} in earnest. And {that}.",
    ]
    (true, :luck) => [
      "Yes. It proves nothing about me and {this}, then. Or {that}.",
      "A present, then. I shan't count on another with {that}.",
      "I knew it felt too easy. I expect it's all like that, {that} and everything.",
    ]
    (false, :skill) => [
      "Then I can't do {this}. I suppose I'm no better with {that}.",
      "Thank you for being frank. I'd better steer clear of {that} as well.",
      "Oh. Yes. And I had been feeling hopeful about {that}.",
    ]
    (false, :effort) => [
      "Then it can be mended. I'll work at {this}, and at {that} while I'm about it.",
      "That stings, but I'd rather be lazy than hopeless. Where's the chapter on {that}?",
      "Early mornings, then, for {this} and {that} both.",
    ]
    (false, :weather) => [
      "Then it wasn't me. I'll keep an eye on the sky, for {that} as well.",
      "That's a weight off. On a decent day I might manage {this}, and {that} too.",
      "So the fault was in going at all. I must respect the forecast, with {that} most of all.",
    ]
    (false, :luck) => [
      "Then it says nothing about me and {this}. Or {that}, thank goodness.",
      "One of those things. No need to lie awake over {that}, then.",
      "Well, I can't practise for that. Nor for {that}, if it's all a lottery.",
    ]
  }

  wordings[(memory.id.flight + memory.id.number) % 3]
}

table objection(went_well: Bool, cause: Cause) -> Str {
  true  | :skill   => "You're being kind. I can't take the credit."
  true  | :effort  => "I can't honestly say that I worked for it."
  true  | :weather => "You can hardly thank the weather."
  true  | :luck    => "I don't believe that was luck, you know."
  false | :skill   => "That's not fair, and I think you know it."
  false | :effort  => "Don't tell me that I didn't try."
  false | :weather => "I can't blame the weather."
  false | :luck    => "I can't call that bad luck."
}

fn own_view(memory: Memory) -> Str {
  match memory.first_thought {
    :skill => if memory.went_well() { "my own good flying" } else { "my own bad flying" }
    :effort => if memory.went_well() { "hard work" } else { "want of practice" }
    :weather => "the weather"
    :luck => "luck"
  }
}

fn verdict(memory: Memory, remark: Remark) -> Text {
  is_her_own_view = remark.cause == memory.first_thought
  if remark.judgment.fit == :against {
    if is_her_own_view {
      return "I said so myself, I know, but it sounds thin coming from you."
    }

    return objection(memory.went_well(), remark.cause)
  }

  if remark.credence >= convincing { return conclusion(memory, remark.cause) }
  if remark.credence < 45 { return "It may be so. But you say all sorts of things." }
  if is_her_own_view { return "I thought as much, for what your word is worth." }
  "I had thought it was {own_view(memory)}. But perhaps you're right."
}

fn said_already(evening: Int) -> Text {
  "You said so after flight {evening}. Saying it twice doesn't make it truer."
}

// `memory` is as it stands after the remark.
pub fn explanation_reply(memory: Memory, response: ExplanationResponse) -> Text {
  match response {
    :weighed(remark) => {
      allows_all = memory.remarks.all(each => each.judgment.fit != :against)
      also = if memory.remarks.size > 1 and allows_all {
        "As well as {memory.remarks[0].cause.name}? It could be both. "
      } else {
        ""
      }

      "{also}{recollection(memory, remark.judgment.ground)} {verdict(memory, remark)}"
    }
    :heard_before(earlier) => said_already(earlier.evening)
    :contradicted(clash) => {
      when = if clash.earlier.evening == clash.evening {
        "Only just now"
      } else {
        "After flight {clash.earlier.evening}"
      }

      "Wait. {when} you told me, '{birds_words(memory.went_well(), clash.earlier.cause)}' Now it's {clash.cause.name}? Either it was me or it wasn't. I'll make up my own mind about that one."
    }
    :still_in_doubt(clash) => {
      "You've called that {clash.earlier.cause.name}, and you've called it {clash.cause.name}. I've stopped listening to you about it."
    }
  }
}

pub fn birds_apology(memory: Memory) -> Text {
  "{scenes.title(memory.leg)}? I told you two different things. I'm sorry."
}

pub fn apology_reply(response: ApologyResponse) -> Text {
  match response {
    :accepted(_) => "So you did. Well, we all get in a muddle."
    :heard_before(earlier) => said_already(earlier.evening)
  }
}

pub fn birds_limit(situation: Situation, level: Level) -> Text {
  "{capitalized(situation.noun)}? You're good for {level}, and no more."
}

table limit_verdict(fit: Fit) -> Str {
  :against => "I'm better than you think."
  :open    => "You may be right."
  :backed  => "That sounds about right."
}

pub fn limit_reply(response: LimitResponse) -> Text {
  match response {
    :weighed(limit) => if limit.best == 0 {
      "I've done nothing there unaided. {limit_verdict(limit.fit)}"
    } else {
      "The best I've done unaided is {limit.best}. {limit_verdict(limit.fit)}"
    }
    :heard_before(earlier) => said_already(earlier.evening)
    :contradicted(earlier, _) => {
      "Wait. You said {earlier.level}, and I haven't flown it since. I'll make up my own mind."
    }
    :still_in_doubt(earlier, clash) => {
      "You've said {earlier.level}, and you've said {clash.level}. Wait until I've flown it again."
    }
  }
}
