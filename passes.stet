// Recovery's three passes over a document's labels. recovering.stet has the plan.
//
// Only the claims use `styles`, which are the ones that the search's forms came from.

part of counters

// The first pass. Returns, for each label, the states after it of the nestings that fit the labels
// up to it.
fn Search.follow_labels(edit self, labels: [Str], styles: [Style]) -> List<States>
    fails RecoveryError | ReadError | OutOfSteps {
  require labels.size > 0
  proved require are_forms_of(@forms, styles)
  proved require every form in @forms { form.level.style.is_offered(styles) }
  claim @extends(old self)
  claim if succeeds {
    result.size == labels.size and @keeps_nestings(result, labels, styles)
  }

  claim if fails RecoveryError(problem) {
    problem is :no_nesting(index) and 0 <= index < labels.size and every nesting: Nesting {
      every count in index + 1..=labels.size { not nesting.fits(labels, count, styles) }
    }
  }

  claim if fails ReadError(problem) {
    problem is :too_many_splits and any style in styles { style.has_shared_spelling() }
  }

  @start_label(no_states)
  var states = @pool.singles(outermost_slots(@forms, labels[0]))
  proof first_item_is_kept(self, states, labels, styles)

  var reached = List<States>()
  for index, label in labels {
    invariant @extends(old self) and reached.size == index
    invariant @keeps_item(states, labels, styles, max(index - 1, 0))

    // No earlier label lost a nesting either.
    invariant every i, each in reached { @keeps_item(each, labels, styles, i) }

    if index > 0 {
      spec before = states
      @start_label(states)
      states = @follow(states, label)
      proof next_item_is_kept(self, before, states, labels, styles, index)
    }

    if states == no_states { fail RecoveryError.no_nesting(index) }
    reached.push(states)
  }

  reached
}

// The second pass. Of the states that each label reached, returns those that lead on to the end of
// the document.
fn Search.trace_labels(
  edit self,
  labels: [Str],
  styles: [Style],
  take reached: List<States>,
) -> List<States> {
  require reached.size == labels.size
  proved require are_forms_of(@forms, styles), @keeps_nestings(reached, labels, styles)
  claim @extends(old self)
  claim if succeeds {
    result.size == labels.size and @keeps_nestings(result, labels, styles)
  }

  var fitting = reached
  for index in reverse 1..labels.size {
    // Dropping the states that lead nowhere loses no nesting that fits to the end.
    invariant @extends(old self) and @keeps_nestings(fitting, labels, styles)

    (before, after) = (fitting[index - 1], fitting[index])
    @start_label(before)
    kept = @trace(before, labels[index], after)
    proof earlier_item_is_kept(self, before, after, kept, labels, styles, index)
    fitting[index - 1] = kept
  }

  fitting
}

data Choice { depth: Size, is_doubtful: Bool }

// A choice for each label, and the states after the last label of the nestings with those depths.
data ChosenDepths { choices: List<Choice>, last_states: States }

// The third pass. Given each label's fitting states, returns the depths that are preferred.
fn Search.choose_depths(edit self, labels: [Str], fitting: [States]) -> ChosenDepths {
  require labels.size == fitting.size
  proved require every states in fitting { @pool.holds(states) }
  claim @extends(old self) and if succeeds { result.choices.size == labels.size }
  claim if succeeds {
    every i, choice in result.choices { choice.is_agreed(@pool.tree(fitting[i])) }
  }

  var choices = List<Choice>(), chosen = no_states
  for index, states in fitting {
    invariant @extends(old self) and @pool.holds(chosen) and choices.size == index

    @start_label(states)

    // Until a choice has left some nestings out, all of the next states are still possible.
    possible = if index == 0 or chosen == fitting[index - 1] {
      states
    } else {
      @pool.shared(@follow(chosen, labels[index]), states)
    }

    choice = match @only_depth(states) {
      some(depth) => Choice { depth, is_doubtful: false }
      none => Choice {
        depth: @likeliest_depth(possible, choices.last()?.depth else 0),
        is_doubtful: true,
      }
    }

    chosen = @pool.with_open(possible, choice.depth + 1)
    choices.push(choice)
  }

  ChosenDepths { choices, last_states: chosen }
}

// Returns the depth of the latest item, if it's the same in all of the states.
fn Search.only_depth(self, states: States) -> Size? {
  claim if result is some(depth) {
    Choice { depth, is_doubtful: false }.is_agreed(@pool.tree(states))
  }

  span = try @pool.span(states)
  if span.fewest == span.most { Size.of(span.most - 1) } else { none }
}

// Continuing a deeper level beats continuing a shallower one, and either beats opening one.
fn Search.likeliest_depth(edit self, states: States, last: Size) -> Size {
  claim @extends(old self)

  for depth in reverse 0..last + 1 {
    if @pool.with_open(states, depth + 1) != no_states { return depth }
  }

  Size.of(last + 1) else panic("a depth is less than the number of labels")
}
