// What the page calls things.
import ../rules/gazelles { Gazelle }
import ../rules/heat { Heat }
import ../rules/reel { Quarry }
import ../rules/score { Score }
import ../rules/sight { Signal }
import ../rules/ticks { time_text }
import ../rules/wiring { Motor, Wire }

pub fn name_of(quarry: Quarry) -> Text {
  if quarry is :heat(gazelle) { gazelle.label } else { "The herd" }
}

// Such as "Dash, Hook and Whirl".
pub fn names_text(gazelles: [Gazelle]) -> Text {
  names = gazelles.map(it => it.label)
  if names.size < 2 { return names.join("") }
  "{names[..names.size - 1].join(", ")} and {names[names.size - 1]}"
}

// Each of these follows the gazelle's name.
pub table habit_of(gazelle: Gazelle) -> Str {
  :dash   => "never swerves. She bolts when the cheetah gets near."
  :ziggy  => "cuts back as soon as the cheetah follows her turn."
  :hook   => "times one square turn by how fast the cheetah is closing."
  :whirl  => "slows down, and circles inside the cheetah's turn."
  :dusty  => "holds her turn until the cheetah is on dust, or at her heels."
  :fibber => "fakes one way, and goes the other if the cheetah believes her."
}

pub table style_of(quarry: Quarry) -> Str {
  :heat(:dash)   => "Bolts"
  :heat(:ziggy)  => "Zigzags"
  :heat(:hook)   => "Turns square"
  :heat(:whirl)  => "Circles"
  :heat(:dusty)  => "Uses the dust"
  :heat(:fibber) => "Feints"
  :herd          => "All at once"
}

// A miss is rounded up, so that it never reads as a miss by nothing.
pub fn result_text(heat: Heat) -> Text {
  if heat.ending() == :tagged { return "Tagged in {time_text(heat.last_tick())}" }
  "Missed by {((heat.shortfall() * 10.0).ceil() / 10.0).to_fixed(1)} m"
}

pub fn herd_result_text(score: Score) -> Text {
  if score.tags == 0 {
    "No tags"
  } else {
    "{score.tags.with_noun("tag", "tags")} in {time_text(score.ticks)}"
  }
}

pub fn signed_percent(percent: Int) -> Text {
  if percent > 0 { "+{percent}%" } else if percent < 0 { "−{-percent}%" } else { "0%" }
}

// What a wire does, in a sentence.
pub fn effect_of(wire: Wire) -> Text {
  if wire.strength == 0 { return "At no strength, this wire does nothing." }
  response = response_of(wire.route.motor, wire.strength > 0)
  mirror = if wire.route.signal is :bearing | :drift { ", and vice versa" } else { "" }
  "When {cause_of(wire.route.signal)}, {response}{mirror}."
}

table cause_of(signal: Signal) -> Str {
  :bearing    => "she's to the right"
  :drift      => "she slides right"
  :size       => "she looks big"
  :looming    => "she's growing fast"
  :off_center => "she's off to either side"
}

table response_of(motor: Motor, is_positive: Bool) -> Str {
  :steering | true  => "steer right"
  :steering | false => "steer left"
  :tail     | true  => "swing the tail right"
  :tail     | false => "swing the tail left"
  :speed    | true  => "speed up"
  :speed    | false => "slow down"
}
