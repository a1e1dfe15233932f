// Plays a climb out in time. The rules have already decided how it ends.
import ./chimes
import ./game/game
import ./game/preview
import ./motion
import ./notice
import ./progress
import ./rules/climb { Outcome }
import ./rules/tower { Balcony, Cloud, Direction }

const ms_per_minute = 480.0
const serving_time = 600ms

pub type Phase = building | climbing | finished

pub var actual_phase = Phase.building

// While a step is held elsewhere, a finished climb is set aside, and the page shows none of it.
pub live is_set_aside = @actual_phase == :finished and preview.is_mid_move
pub live shown_phase: Phase = if @is_set_aside { :building } else { @actual_phase }

// Pip only ever climbs the stair that's on the pole, and never one that a drop would make.
tested claim @shown_phase == :building or preview.shown == game.stair

// How long it is since Pip set out, by the tower's clock.
var elapsed = 0.0
pub live minutes = if @is_set_aside { 0.0 } else { @elapsed }

live outcome = climb.judge(game.tower, preview.spots)
pub live verdict: Outcome? = if @shown_phase == :finished { @outcome } else { none }
pub live minute = @minutes.floor().to_int_clamped()

// The last spot that Pip gets to stand on.
pub live furthest = match @outcome {
  :delivered(last) => last
  :stopped(stop, _) => max(stop - 1, 0)
}

// The clock runs on to the minute of the fault, so that a cloud is seen to melt or noon to strike.
live final_minute = match @outcome {
  :stopped(stop, :melted) | :stopped(stop, :late) => stop
  else => @furthest
}

pub live reached = min(@minute, @furthest)

pub data Position { bearing: F64, height: F64 }

// Pip hops from one spot to the next, and higher if it's a step up.
pub live position = {
  (from, to) = (preview.spots[@reached], preview.spots[min(@reached + 1, @furthest)])
  share = if from == to { 0.0 } else { @minutes - F64(@reached) }
  rise = F64(to.height - from.height)
  Position {
    bearing: F64(from.bearing) + F64(to.bearing - from.bearing) * share,
    height: F64(from.height) + rise * share + (0.8 + rise) * share * (1.0 - share),
  }
}

pub data Place { height: Int, direction: Direction }

// Where a failed climb went wrong: the balcony that went without, or the spot that wasn't safe.
pub live trouble: Place? = match @verdict {
  some(:stopped(_, :missed(balcony, _))) | some(:stopped(_, :too_short(balcony))) => Place {
    height: balcony.height,
    direction: balcony.direction,
  }
  some(:stopped(stop, _)) => Place {
    height: preview.spots[stop].height,
    direction: preview.spots[stop].direction(),
  }
  else => none
}

// The step that the verdict blames. A stair that runs out has none.
pub live culprit: Cloud? = match @verdict {
  some(:stopped(_, :missed(_, blamed) | :low_ceiling(blamed))) => blamed.cloud
  some(:stopped(stop, :melted | :late)) => preview.spots[stop].cloud
  some(:stopped(_, :too_short(_))) | some(:delivered(_)) | none => none
}

pub fn is_served(balcony: Balcony) -> Bool {
  climb.meeting(balcony, preview.spots) is some(met) and met <= @reached
}

pub fn is_gone(cloud: Cloud) -> Bool { cloud.lasts_past_start < @minute }

pub fn reset() {
  walk.stop()
  @actual_phase = :building
  @elapsed = 0.0
}

pub fn start_or_skip() {
  if preview.is_mid_move { return }
  notice.tell(:move(:climb))
  if @shown_phase == :climbing { skip() } else { start() }
}

fn start() {
  reset()
  if motion.is_reduced() { finish() } else { walk() }
}

fn skip() {
  walk.stop()
  finish()
}

fn finish() {
  @elapsed = F64(@final_minute)
  @actual_phase = :finished
  if @outcome is :delivered(_) {
    if game.id is some(id) { progress.mark_solved(id) }
    chimes.won()
  } else {
    chimes.lost()
  }
}

action walk() {
  restart if running

  @actual_phase = :climbing
  for next in 1..=@final_minute {
    await walk_to(F64(next))
    if next > @furthest { break }
    chimes.footstep(preview.spots[next].height)
    if game.tower.balconies.any(balcony => climb.meeting(balcony, preview.spots) == next) {
      chimes.served()
      await sleep(serving_time)
    }
  }

  finish()
}

fn walk_to(goal: F64) {
  var last_frame = await Window.next_frame()
  while @elapsed < goal {
    now = await Window.next_frame()

    // A hidden tab gets no frames, so a long gap counts as a short one.
    @elapsed = min(@elapsed + min(now - last_frame, 100.0) / ms_per_minute, goal)
    last_frame = now
  }
}
