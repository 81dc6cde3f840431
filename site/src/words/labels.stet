// What the page calls things.
import ../rules/chase { Chase }
import ../rules/gazelles { Gazelle }
import ../rules/ticks { time_text }

// Each of these follows the gazelle's name.
pub table habit_of(gazelle: Gazelle) -> Str {
  :dash   => "never swerves. She bolts when the cheetah gets near."
  :ziggy  => "cuts back as soon as the cheetah follows her turn."
  :hook   => "times one square turn by how fast the cheetah is closing."
  :whirl  => "slows down, and circles inside the cheetah's turn."
  :dusty  => "holds her turn until the cheetah's paws are on dust."
  :fibber => "fakes one way, and goes the other if the cheetah believes her."
}

pub table style_of(gazelle: Gazelle) -> Str {
  :dash   => "Bolts"
  :ziggy  => "Zigzags"
  :hook   => "Turns square"
  :whirl  => "Circles"
  :dusty  => "Uses the dust"
  :fibber => "Feints"
}

// A miss is rounded up, so that it never reads as a miss by nothing.
pub fn result_text(chase: Chase) -> Text {
  if chase.ending() == :tagged { return "Tagged in {time_text(chase.last_tick())}" }
  "Missed by {((chase.shortfall() * 10.0).ceil() / 10.0).to_fixed(1)} m"
}
