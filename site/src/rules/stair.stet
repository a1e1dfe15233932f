// The clouds that the player has threaded on the pole, and the ways to change them.
import ./tower { Cloud }

pub data Step { cloud: Cloud, is_flipped: Bool = false }

// `clouds` has all of the tower's clouds, and `steps` has the threaded ones from the bottom up.
pub type Stair { pub readonly clouds: List<Cloud>, pub readonly steps: List<Step> }
  // Only the tower's own clouds are used, and only lopsided ones are flipped.
  claim every step in @steps { @clouds.has(step.cloud) }
  claim every step in @steps { step.cloud.is_lopsided or not step.is_flipped }
  // No cloud is used twice.
  claim every upper in 0..@steps.size {
    every lower in 0..upper { @steps[lower].cloud != @steps[upper].cloud }
  }
  // No change adds a cloud to the tower, or loses one.
  claim every method { @clouds == old @clouds }

pub fn Stair.new(clouds: [Cloud]) -> Stair {
  claim result.clouds == clouds and result.steps.is_empty()

  Stair { clouds, steps: [] }
}

// Any steps that keep a Stair's claims are the steps of some Stair.
pub proof fn can_be_built(clouds: List<Cloud>, steps: List<Step>) {
  require every step in steps {
    clouds.has(step.cloud) and (step.cloud.is_lopsided or not step.is_flipped)
  }

  require clouds.size <= 1 << 48, steps.size <= 1 << 48
  require steps.all_distinct(step => step.cloud)
  claim any stair: Stair { stair.clouds == clouds and stair.steps == steps }

  built = Stair { clouds, steps }
  prove built.clouds == clouds and built.steps == steps
}

// How many steps are below this cloud, or none if it isn't on the pole.
pub fn Stair.position(self, cloud: Cloud) -> Size? {
  claim match result {
    some(below) => below < @steps.size and @steps[below].cloud == cloud
    none => every step in @steps { step.cloud != cloud }
  }

  @steps.find_where(step => step.cloud == cloud)
}

// Each cloud is either loose or on the pole, and never both.
pub fn Stair.loose(self) -> List<Cloud> {
  claim result == @clouds.filter(cloud => not @steps.any(step => step.cloud == cloud))

  @clouds.filter(cloud => @position(cloud) is none)
}

// The step is made from one of the loose clouds, and is only flipped if that's lopsided.
pub spec fn Stair.can_take(self, step: Step) -> Bool {
  @clouds.has(step.cloud)
    and (step.cloud.is_lopsided or not step.is_flipped)
    and every other in @steps { other.cloud != step.cloud }
}

// Threads a loose cloud so that it has `position` steps below it. Anything else is refused.
pub fn Stair.insert(edit self, position: Int, step: Step) -> ignorable Bool {
  claim result == (0 <= position <= (old @steps).size and (old self).can_take(step))
  claim if result {
    @steps == (old @steps)[..position] + [step] + (old @steps)[position..]
  }

  claim if not result { @steps == old @steps }

  is_loose = @clouds.has(step.cloud) and @position(step.cloud) is none
  if not is_loose or position < 0 or position > @steps.size { return false }
  if step.is_flipped and not step.cloud.is_lopsided { return false }
  @steps.insert(position, step)
  true
}

pub fn Stair.thread(edit self, step: Step) {
  claim @steps == if (old self).can_take(step) { old @steps + [step] } else { old @steps }

  @insert(@steps.size, step)
}

pub fn Stair.take_off(edit self, cloud: Cloud) {
  claim every step in @steps { step.cloud != cloud }
  claim every at, step in old @steps {
    if step.cloud == cloud { @steps == (old @steps)[..at] + (old @steps)[at + 1..] }
  }

  claim if every step in old @steps { step.cloud != cloud } { @steps == old @steps }

  position = @position(cloud) else return
  _ = @steps.remove(position)
}

// Puts a cloud at this position, wherever it was before. A flipped step stays flipped.
pub fn Stair.move(edit self, cloud: Cloud, position: Int) {
  spec others = (old @steps).filter(step => step.cloud != cloud)
  spec was_flipped = (old @steps).has(Step { cloud, is_flipped: true })
  spec below = max(0, min(position, others.size))
  claim if @clouds.has(cloud) {
    @steps == others[..below] + [Step { cloud, is_flipped: was_flipped }] + others[below..]
  } else {
    @steps == old @steps
  }

  // A drag never knocks a step off the pole.
  claim every step in old @steps { @steps.has(step) }

  step = @steps.first_where(step => step.cloud == cloud) else Step { cloud }
  @take_off(cloud)
  @insert(position.clamp(0, @steps.size), step)
}

pub fn Stair.flip(edit self, cloud: Cloud) {
  claim @steps.size == (old @steps).size
  claim every at, step in old @steps {
    turns_over = step.cloud == cloud and cloud.is_lopsided
    @steps[at] == Step { cloud: step.cloud, is_flipped: step.is_flipped != turns_over }
  }

  position = @position(cloud) else return
  if cloud.is_lopsided {
    @steps[position].is_flipped = not @steps[position].is_flipped
  }
}

pub fn Stair.keep_lowest(edit self, count: Size) {
  claim @steps == (old @steps)[..min(count, (old @steps).size)]

  @steps.truncate(count)
}
