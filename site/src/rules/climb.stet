// The climber walks a path, and either delivers every breakfast or stops at the first fault.
import ./path { Spot }
import ./tower { Balcony, Tower }

// If several things are wrong with one spot, the one that's listed first here is reported.
// A balcony is missed by the step that's level with it, or that goes straight past its height.
pub type Fault =
  | missed(Balcony, blamed: Spot)
  | melted
  | low_ceiling(overhead: Spot)
  | late
  | too_short(Balcony)

// A climb that's stopped at some minute never gets to stand on that minute's spot.
pub type Outcome = delivered(minute: Size) | stopped(minute: Size, fault: Fault)

// The rules, as the claims below use them. They're kept apart from the code that they check.

pub spec fn is_served(balcony: Balcony, walked: [Spot]) -> Bool {
  any spot in walked {
    spot.height == balcony.height and spot.bearing.floor_mod(8) == Int(balcony.direction)
  }
}

pub spec fn are_all_served(tower: Tower, walked: [Spot]) -> Bool {
  every balcony in tower.balconies { is_served(balcony, walked) }
}

spec fn hangs_too_low(over: Spot, spot: Spot, headroom: Int) -> Bool {
  cloud = over.cloud else return false
  over.bearing.floor_mod(8) == spot.bearing.floor_mod(8)
    and spot.height < over.height < spot.height + headroom + cloud.thickness
}

pub spec fn is_gone(spot: Spot, minute: Int) -> Bool {
  spot.cloud is some(cloud) and minute > cloud.lasts_past_start
}

spec fn has_missed_none(tower: Tower, spot: Spot, walked: [Spot]) -> Bool {
  every balcony in tower.balconies { balcony.height >= spot.height or is_served(balcony, walked) }
}

spec fn has_headroom(tower: Tower, spot: Spot, spots: [Spot]) -> Bool {
  every over in spots { not hangs_too_low(over, spot, tower.headroom) }
}

pub spec fn is_roomy(spots: [Spot], headroom: Int) -> Bool {
  every spot in spots {
    every over in spots { not hangs_too_low(over, spot, headroom) }
  }
}

spec fn is_safe(tower: Tower, spots: [Spot], minute: Size) -> Bool {
  minute < spots.size
    and minute < tower.noon
    and not is_gone(spots[minute], minute)
    and has_headroom(tower, spots[minute], spots)
    and has_missed_none(tower, spots[minute], spots[..minute])
}

// The fault is really there, and none that's listed before it in Fault is.
spec fn is_true_of(fault: Fault, tower: Tower, spots: [Spot], minute: Size) -> Bool {
  spot = spots.get(minute) else return minute == spots.size and is_true_at_top(fault, tower, spots)
  walked = spots[..minute]
  match fault {
    :missed(balcony, blamed) => spot.height > balcony.height
      and is_next_to_serve(balcony, tower, walked)
      and is_first_as_high(blamed, balcony, spots)
    :melted => is_gone(spot, minute) and has_missed_none(tower, spot, walked)
    :low_ceiling(over) => spots.has(over)
      and hangs_too_low(over, spot, tower.headroom)
      and not is_gone(spot, minute)
      and has_missed_none(tower, spot, walked)
    :late => minute >= tower.noon
      and has_headroom(tower, spot, spots)
      and not is_gone(spot, minute)
      and has_missed_none(tower, spot, walked)
    :too_short(_) => false
  }
}

// Pip has walked the whole path safely, and a balcony is still waiting.
spec fn is_true_at_top(fault: Fault, tower: Tower, spots: [Spot]) -> Bool {
  top = spots.last() else return false
  match fault {
    :missed(balcony, blamed) => top.height == balcony.height
      and is_next_to_serve(balcony, tower, spots)
      and is_first_as_high(blamed, balcony, spots)
    :too_short(balcony) => is_next_to_serve(balcony, tower, spots)
    :melted | :low_ceiling(_) | :late => false
  }
}

// Every balcony below this one has had its breakfast, so this is the first that goes without.
spec fn is_next_to_serve(balcony: Balcony, tower: Tower, walked: [Spot]) -> Bool {
  tower.balconies.has(balcony)
    and not is_served(balcony, walked)
    and every other in tower.balconies {
      other.height >= balcony.height or is_served(other, walked)
    }
}

// The path is below the balcony until this spot, and no longer.
spec fn is_first_as_high(spot: Spot, balcony: Balcony, spots: [Spot]) -> Bool {
  spot.height >= balcony.height and any minute in 0..spots.size {
    spots[minute] == spot and every earlier in 0..minute { spots[earlier].height < balcony.height }
  }
}

// The climb could end well at this minute.
spec fn wins_at(tower: Tower, spots: [Spot], last: Size) -> Bool {
  last < spots.size
    and are_all_served(tower, spots[..last + 1])
    and every minute in 0..=last { is_safe(tower, spots, minute) }
}

pub spec fn wins(tower: Tower, spots: [Spot]) -> Bool {
  any last in 0..spots.size { wins_at(tower, spots, last) }
}

pub fn judge(tower: Tower, spots: [Spot]) -> Outcome {
  require not spots.is_empty()
  claim never panics
  claim if result is :delivered(last) {
    wins_at(tower, spots, last) and (last == 0 or not are_all_served(tower, spots[..last]))
  }

  // A failed climb names a real fault, and nothing was wrong before it.
  claim if result is :stopped(stop, fault) {
    stop <= spots.size
      and is_true_of(fault, tower, spots, stop)
      and not is_safe(tower, spots, stop)
      and every minute in 0..stop { is_safe(tower, spots, minute) }
  }

  // Of several steps that hang too low, the nearest is named. Every stair's path rises.
  claim if path.rises(spots) and result is :stopped(stop, :low_ceiling(over)) {
    every other in spots {
      if hangs_too_low(other, spots[stop], tower.headroom) { over.height <= other.height }
    }
  }

  // Nobody is sent looking for another step unless the stair ends below the balcony.
  claim if result is :stopped(_, :too_short(balcony)) {
    spots[spots.size - 1].height < balcony.height
  }

  // A player who has built a good stair is never told that it fails.
  claim (result is :delivered(_)) == wins(tower, spots)

  for minute in 0..spots.size {
    invariant minute == 0 or not are_all_served(tower, spots[..minute])

    if fault_at(tower, spots, minute) is some(fault) { return :stopped(minute, fault) }
    if first_waiting(tower, spots[..minute + 1]) is none { return :delivered(minute) }
  }

  waiting = first_waiting(tower, spots) else panic("the last spot would have ended the climb")

  // If the top step is level with the balcony, any further one would be too high.
  is_level = spots[spots.size - 1].height == waiting.height
  :stopped(spots.size, if is_level { missed(waiting, spots) } else { :too_short(waiting) })
}

// Only a path that was too short can be mended by going on higher.
pub proof fn longer_fails_too(tower: Tower, spots: [Spot], longer: [Spot]) {
  require 0 < spots.size <= longer.size, longer[..spots.size] == spots
  require every minute in spots.size..longer.size {
    longer[minute].height > spots[spots.size - 1].height
  }

  claim if judge(tower, spots) is :stopped(_, fault) and fault is not :too_short(_) {
    not wins(tower, longer)
  }
}

// Pip gets safely as far as each balcony, so nothing has melted, struck or hung too low by then.
pub proof fn is_safe_until_served(tower: Tower, spots: [Spot], balcony: Balcony) {
  require wins(tower, spots), tower.balconies.has(balcony)
  claim any met in 0..spots.size {
    spots[met].height == balcony.height
      and spots[met].bearing.floor_mod(8) == Int(balcony.direction)
      and is_safe_until(tower, spots, met)
  }
}

pub spec fn is_safe_until(tower: Tower, spots: [Spot], last: Int) -> Bool {
  last < spots.size and every minute in 0..=last { is_safe(tower, spots, minute) }
}

// A path that rises and meets every balcony has met each one before it's past it.
pub proof fn wins_by_the_top(tower: Tower, spots: [Spot]) {
  require 0 < spots.size <= tower.noon,
    spots.size <= 1 << 48,
    path.rises(spots),
    is_roomy(spots, tower.headroom)
  require are_all_served(tower, spots), every minute, spot in spots { not is_gone(spot, minute) }
  claim wins(tower, spots)

  // The climb may end sooner, but it has surely ended well by the last spot.
  prove wins_at(tower, spots, spots.size - 1)
}

fn fault_at(tower: Tower, spots: [Spot], minute: Size) -> Fault? {
  spot = spots[minute]
  passed = tower.balconies.first_where(
    balcony => balcony.height < spot.height and meeting(balcony, spots[..minute]) is none
  )
  if passed is some(balcony) { return missed(balcony, spots) }
  if spot.cloud is some(cloud) and cloud.lasts_past_start < minute { return :melted }
  if low_ceiling(spot, spots, tower.headroom) is some(overhead) { return :low_ceiling(overhead) }
  if minute >= tower.noon { return :late }
  none
}

fn missed(balcony: Balcony, spots: [Spot]) -> Fault {
  blamed = spots.first_where(spot => spot.height >= balcony.height)
    else panic("a balcony can't be missed from below")
  :missed(balcony, blamed)
}

// Every step of the stair counts, however far along it is, and even if it would have melted.
fn low_ceiling(spot: Spot, spots: [Spot], headroom: Int) -> Spot? {
  spots.first_where(
    over => over.cloud is not none
      and over.height > spot.height
      and over.underside() - spot.height < headroom
      and over.direction() == spot.direction()
  )
}

fn first_waiting(tower: Tower, walked: [Spot]) -> Balcony? {
  tower.balconies.first_where(balcony => meeting(balcony, walked) is none)
}

// The first minute at which the path meets this balcony.
pub fn meeting(balcony: Balcony, spots: [Spot]) -> Size? {
  claim (result is not none) == is_served(balcony, spots)
  claim if result is some(minute) {
    minute < spots.size
      and not is_served(balcony, spots[..minute])
      and spots[minute].height == balcony.height
      and spots[minute].bearing.floor_mod(8) == Int(balcony.direction)
  }

  spots.find_where(spot => spot.height == balcony.height and spot.direction() == balcony.direction)
}
