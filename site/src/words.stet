// Puts the rules' numbers and verdicts into words.
import ./guests
import ./made/changes { Refusal }
import ./made/design
import ./made/ways
import ./rules/climb { Outcome }
import ./rules/path { Spot }
import ./rules/solver { Hint }
import ./rules/tower { Balcony, Tower }

// The time on the kitchen clock, this many minutes after the climber sets out.
pub fn clock(tower: Tower, minute: Int) -> Text {
  since_midnight = 12 * 60 - tower.noon + minute
  "{since_midnight / 60}:{(since_midnight % 60).zero_pad(2)}"
}

// Just the end of that time, as in ":47".
pub fn minute_hand(tower: Tower, minute: Int) -> Text {
  ":{(minute - tower.noon).floor_mod(60).zero_pad(2)}"
}

pub fn past_eleven(minutes: Int) -> Text { "11:{minutes}" }

pub data Report { title: Text, detail: Text }

pub const bad_address = Report {
  title: "This address doesn't work",
  detail: "The page can't open that tower, so here's the last one that was played.",
}

pub const no_hint = "There's no way up this tower, however the clouds are threaded."

pub fn refusal(reason: Refusal, tower: Tower) -> Report {
  detail: Text = match reason {
    :bad_name => "A name has 1 to {design.longest_name} characters, and can't be all spaces."
    :bad_advice => "Advice is one line of up to {design.longest_advice} characters."
    :too_many_clouds => "A tower has at most {design.most_clouds} clouds."
    :last_cloud => "A tower needs at least one cloud."
    :tint_taken(tint) => "Another cloud is {tint.label}, and each needs its own tint."
    :too_many_balconies => "A tower has at most {design.most_balconies} balconies."
    :last_balcony => "A tower needs at least one balcony."
    :too_high => "No balcony can be higher than {design.highest_balcony}."
    :level_with(balcony) =>
      "{guests.living_on(tower, balcony).label} is at height {balcony.height}, "
        + "and no two balconies can be level."
  }

  Report { title: "That change wasn't made", detail }
}

pub fn ways_up(count: Size) -> Text {
  if count == 0 { return "No way up" }
  if count > ways.most_counted { return "More than {ways.most_counted} ways up" }
  "{count.with_noun("way", "ways")} up"
}

pub fn report(tower: Tower, spots: [Spot], outcome: Outcome) -> Report {
  match outcome {
    :delivered(last) => Report {
      title: "Breakfast is served!",
      detail: "The last plate arrived at {clock(tower, last)}, "
        + "{(tower.noon - last).with_noun("minute", "minutes")} before noon.",
    }
    :stopped(_, :missed(balcony, blamed)) => Report {
      title: "{guests.living_on(tower, balcony).label}'s balcony is missed",
      detail: why_missed(balcony, blamed),
    }
    :stopped(stop, :melted) => Report {
      title: "{name(spots[stop])} has melted",
      detail: why_melted(tower, spots[stop], stop),
    }
    :stopped(stop, :low_ceiling(overhead)) => Report {
      title: "The ceiling is too low",
      detail: why_too_low(tower, spots[stop], overhead),
    }
    :stopped(stop, :late) => Report {
      title: "Noon has struck",
      detail: "Pip only gets to {place(spots[stop])} at {clock(tower, stop)}, which is too late.",
    }
    :stopped(stop, :too_short(balcony)) => Report {
      title: "The stair runs out",
      detail: "It ends at {place(spots[stop - 1])}. {guests.living_on(tower, balcony).label} "
        + "is still waiting at height {balcony.height}, {balcony.direction.label}.",
    }
  }
}

fn name(spot: Spot) -> Str {
  cloud = spot.cloud else return "the doorstep"
  cloud.tint.label
}

fn place(spot: Spot) -> Text { "height {spot.height}, {spot.direction().label}" }

fn why_missed(balcony: Balcony, blamed: Spot) -> Text {
  if blamed.height == balcony.height {
    "{name(blamed)} is level with it at height {balcony.height}, "
      + "but doesn't pass {balcony.direction.label}."
  } else {
    "It's at height {balcony.height}, "
      + "but {name(blamed)} goes straight from {blamed.underside()} to {blamed.height}."
  }
}

fn why_melted(tower: Tower, spot: Spot, minute: Int) -> Text {
  cloud = spot.cloud else panic("the doorstep doesn't melt")
  "It lasts till {clock(tower, cloud.lasts_past_start)}, "
    + "but Pip needs it at {clock(tower, minute)}."
}

fn why_too_low(tower: Tower, spot: Spot, overhead: Spot) -> Text {
  gap = overhead.underside() - spot.height
  position = if gap == 0 { "lies right on top of" } else { "is only {gap} above" }
  "In the {spot.direction().label}, {name(overhead)} {position} {name(spot)}. "
    + "Pip needs a gap of {tower.headroom}."
}

pub fn hint(given: Hint) -> Text {
  match given {
    :ready => "This stair will do. Send Pip up!"
    :thread(step) if step.is_flipped => "Thread {step.cloud.tint.label} next, and flip it."
    :thread(step) => "Thread {step.cloud.tint.label} next."
    :flip(cloud) => "{cloud.tint.label} is in a good place, but needs flipping."
    :take_off(cloud) =>
      "The stair goes wrong at {cloud.tint.label}. Take off everything from there up."
  }
}
