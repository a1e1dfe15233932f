// The stair that the pictures show, which runs ahead of the pole's while a move is being chosen.
import ../ascent
import ../rules/path { Span }
import ../rules/stair { Stair, Step }
import ../rules/tower { Cloud }
import ./game

// The loose cloud that the player is pointing at.
var considered: Cloud? = none

// While a step is being dragged, the pictures show the stair that dropping it would make.
var proposal: Stair? = none

// A verdict or a hint would be about a stair that isn't on the screen, so neither can be asked for.
pub live is_mid_move = @proposal is not none

pub live shown = @proposal else game.stair
pub live spots = path.along(@shown.steps)
pub live spans = path.spans(@shown.steps)

// Where the cloud that's pointed at would go if it were threaded next.
pub live ghost: Span? = if @proposal is none and @considered is some(cloud) {
  path.spans(game.stair.steps + [Step { cloud }])[game.stair.steps.size]
} else {
  none
}

pub fn propose(proposed: Stair?) {
  @proposal = if proposed == game.stair { none } else { proposed }
  if @proposal is not none and ascent.actual_phase == :climbing { ascent.reset() }
}

pub fn consider(cloud: Cloud?) { @considered = cloud }

pub fn clear() { (@proposal, @considered) = (none, none) }
