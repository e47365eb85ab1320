// Limits the work of a search whose cost could otherwise grow without bound.
//
// Each label has some free steps, so a document isn't refused just for being long. They can't be
// saved up, or a long and easy beginning would pay for filling the memory later.

must only panic explicitly

pub data OutOfSteps {}

// `spare` is what's left for all of the labels to share, or none if there's no limit.
pub type Budget { spare: Size?, free: Int = 0 } where free >= 0

pub fn Budget.new(spare: Size?) -> Budget {
  claim result.is_limited() == (spare is not none)

  Budget { spare }
}

// Replaces whatever is left of the last label's free steps.
pub fn Budget.start_label(edit self, free: Int) {
  require free >= 0
  claim @is_limited() == (old self).is_limited()

  @free = free
}

pub fn Budget.spend(edit self, steps: Size) fails OutOfSteps {
  claim @is_limited() == (old self).is_limited()
  claim if fails { @is_limited() }

  covered = min(steps, @free)
  @free -= covered
  if @spare is some(spare) {
    @spare = Size.of(spare - (steps - covered)) else fail OutOfSteps {}
  }
}

pub spec fn Budget.is_limited(self) -> Bool { @spare is not none }
