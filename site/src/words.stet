// Puts the rules' numbers and verdicts into words.
import ./rules/tower { Tower }

// The time on the kitchen clock, this many minutes after the climber sets out.
pub fn clock(tower: Tower, minute: Int) -> Text {
  since_midnight = 12 * 60 - tower.noon + minute
  "{since_midnight / 60}:{(since_midnight % 60).zero_pad(2)}"
}

// Just the end of that time, as in ":47".
pub fn minute_hand(tower: Tower, minute: Int) -> Text {
  ":{(minute - tower.noon).floor_mod(60).zero_pad(2)}"
}
