// Recovery's limit on steps: what a step is, and how many are free.
//
// Steps measure the work on the sets in diagrams.stet, which could otherwise grow without bound.
// The Pool there reports each branch that it looks at and each thing that it keeps, and nothing
// else takes steps. Each pass over a label has some free ones, so a document isn't refused just for
// being long or deep. The rest come out of max_steps, which the whole document shares.
//
// Changing any number here changes which documents give up, and README.md quotes them.

must only panic explicitly

// Looking at a branch is one step. Keeping a branch or an answer takes memory too, so it counts
// more.
const steps_to_keep = 4

// An ordinary label takes a few steps for each open level, and for each style or start that fits
// it. These leave it plenty, along with a step for each form.
const free_steps_per_label = 1000
const free_steps_per_level = 32

pub data OutOfSteps {}

// `spare` is what's left of max_steps, and `free` is what's left for the current label.
pub type Budget { pub readonly is_limited: Bool, spare: Size, free: Int = 0 } where free >= 0
  claim every method { @is_limited == old @is_limited }

pub fn Budget.limited(max_steps: Size) -> Budget {
  claim result.is_limited

  Budget { is_limited: true, spare: max_steps }
}

pub fn Budget.unlimited() -> Budget {
  claim not result.is_limited

  Budget { is_limited: false, spare: 0 }
}

// Replaces whatever is left of the last label's free steps. They can't be saved up, or a long and
// easy beginning would pay for filling the memory later.
pub fn Budget.renew_free_steps(edit self, open_levels: Size, form_count: Size) {
  @free = free_steps_per_label + open_levels * free_steps_per_level + form_count
}

pub fn Budget.charge_for_looking(edit self, branch_count: Size) fails OutOfSteps {
  claim if fails { @is_limited }

  @spend(branch_count)
}

pub fn Budget.charge_for_keeping(edit self) fails OutOfSteps {
  claim if fails { @is_limited }

  @spend(steps_to_keep)
}

fn Budget.spend(edit self, steps: Size) fails OutOfSteps {
  claim if fails { @is_limited }

  if not @is_limited { return }

  covered = min(steps, @free)
  @free -= covered
  @spare = Size.of(@spare - (steps - covered)) else fail OutOfSteps {}
}
