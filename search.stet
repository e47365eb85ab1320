// Follows every way of nesting a document at once, a label at a time. recovering.stet has the plan.

part of counters

type Search {
  forms: List<Form>,
  pool: Pool,
  // What has been worked out so far for the current label.
  followed: Map<(States, Outside), States> = Map(),
  traced: Map<(States, States, Outside), States> = Map(),
}
  // The search never changes whether there's a limit, and only runs out of steps if there is one.
  claim every method { @pool.is_limited() == (old @pool).is_limited() }
  claim every method except [start_label] {
    if fails OutOfSteps(_) { @pool.is_limited() }
  }

fn Search.form(self, slot: Slot) -> read Form {
  claim slot.form < @forms.size and result == @forms[slot.form]

  @forms.get(slot.form) else panic("a slot's form is one of the search's")
}

// Each pass calls this before it works on a label with these states.
fn Search.start_label(edit self, states: States) {
  claim @extends(old self)

  @pool.allow_steps_for(states, @forms.size)
  @pool.forget_open_branches_if_many()
}

// Returns the states that the label could lead to from these.
fn Search.follow(edit self, states: States, label: Str) -> States {
  proved require @pool.holds(states)
  claim @extends(old self) and if succeeds { @pool.holds(result) }
  claim if succeeds {
    every outside: Outside {
      if is_way_to_take(@forms, label, outside) {
        has_followed(@forms, @pool.tree(result), @pool.tree(states), label, outside)
      }
    }
  }

  @followed.clear()

  var next = no_states
  ways = ways_to_take(@forms, label)
  for done, outside in ways {
    invariant @extends(old self) and @pool.holds(next)
    invariant every i in 0..done {
      has_followed(@forms, @pool.tree(next), @pool.tree(states), label, ways[i])
    }

    next = @pool.union(next, @follow_inside(states, label, outside))
  }

  next
}

// Here the states are what's inside some open levels. Where they have no slots left, the label can
// only open a new level.
// allow(may-not-terminate): each call is on a part of a set, so a state's size limits the depth.
fn Search.follow_inside(edit self, states: States, label: Str, outside: Outside) -> States {
  proved require @pool.holds(states), are_followed(@followed, @forms, @pool, label)
  claim @extends(old self) and if succeeds { @pool.holds(result) }
  claim are_followed(@followed, @forms, @pool, label)
  claim if succeeds {
    has_followed(@forms, @pool.tree(result), @pool.tree(states), label, outside)
  }

  if states == no_states { return no_states }
  if @followed.get((states, outside)) is some(known) { return known }

  tails = @pool.tails(states)
  var next = no_states
  for at, tail in reverse tails {
    invariant @extends(old self) and @pool.holds(next) and @pool.are_tails(tails)
    invariant are_followed(@followed, @forms, @pool, label)
    invariant has_followed(@forms, @pool.tree(next), @pool.tree_at(tails, at), label, outside)

    if @pool.branch(tail) is some(branch) {
      next = @follow_branch(branch, label, outside, next)
    } else if tail == no_slots {
      next = @pool.singles(new_slots(@forms, label, outside))
    }
  }

  prove has_followed(@forms, @pool.tree(next), @pool.tree(states), label, outside)
  @followed[(states, outside)] = next
  next
}

// The label is either the next one of the branch's slot, or belongs inside that slot. `found` is
// where it leads from the branch's others.
fn Search.follow_branch(
  edit self,
  branch: Branch,
  label: Str,
  outside: Outside,
  found: States,
) -> States {
  proved require @pool.holds(branch.inner), @pool.holds(branch.others), @pool.holds(found)
  proved require has_followed(@forms, @pool.tree(found), @pool.tree(branch.others), label, outside)
  proved require are_followed(@followed, @forms, @pool, label)
  spec states =
    Tree.branch(branch.slot, (old @pool).tree(branch.inner), (old @pool).tree(branch.others))
  claim @extends(old self) and if succeeds { @pool.holds(result) }
  claim are_followed(@followed, @forms, @pool, label)
  claim if succeeds {
    has_followed(@forms, @pool.tree(result), states, label, outside)
  }

  Branch { slot, inner, .. } = branch
  var next = found
  if @form(slot).counted(slot, label, outside) is some(counted) {
    next = @pool.add(next, counted, @pool.closed(inner))
  }

  spec before = @pool.tree(next)
  if @form(slot).entered(slot, label, outside) is some(deeper) {
    next = @pool.add(next, slot, @follow_inside(inner, label, deeper))
  }

  prove has_entered(@forms, @pool.tree(next), slot, @pool.tree(inner), label, outside)
  proof followed_branch(
    @forms,
    @pool.tree(next),
    before,
    slot,
    @pool.tree(inner),
    @pool.tree(branch.others),
    label,
    outside,
  )
  next
}

// Returns those of the states from which the label could lead to one that's wanted.
fn Search.trace(edit self, states: States, label: Str, wanted: States) -> States {
  proved require @pool.holds(states), @pool.holds(wanted)
  claim @extends(old self) and if succeeds { @pool.holds(result) }
  claim if succeeds {
    every outside: Outside {
      if is_way_to_take(@forms, label, outside) {
        has_traced(
          @forms,
          @pool.tree(result),
          @pool.tree(states),
          label,
          @pool.tree(wanted),
          outside,
        )
      }
    }
  }

  @traced.clear()

  var kept = no_states
  ways = ways_to_take(@forms, label)
  for done, outside in ways {
    invariant every i in 0..done {
      has_traced(@forms, @pool.tree(kept), @pool.tree(states), label, @pool.tree(wanted), ways[i])
    }

    kept = @pool.union(kept, @trace_inside(states, label, wanted, outside))
  }

  kept
}

// This goes through the same cases as follow_inside.
// allow(may-not-terminate): each call is on a part of a set, so a state's size limits the depth.
fn Search.trace_inside(
  edit self,
  states: States,
  label: Str,
  wanted: States,
  outside: Outside,
) -> States {
  proved require @pool.holds(states), @pool.holds(wanted), are_traced(@traced, @forms, @pool, label)
  claim @extends(old self) and if succeeds { @pool.holds(result) }
  claim are_traced(@traced, @forms, @pool, label)
  claim if succeeds {
    has_traced(@forms, @pool.tree(result), @pool.tree(states), label, @pool.tree(wanted), outside)
  }

  if states == no_states or wanted == no_states { return no_states }
  if @traced.get((states, wanted, outside)) is some(known) { return known }

  tails = @pool.tails(states)
  wanted_tails = @pool.tails(wanted)
  var kept = no_states
  for at, tail in reverse tails {
    invariant @extends(old self)
      and @pool.holds(kept)
      and @pool.are_tails(tails)
      and @pool.are_tails(wanted_tails)
    invariant are_traced(@traced, @forms, @pool, label)
    invariant has_traced(
      @forms,
      @pool.tree(kept),
      @pool.tree_at(tails, at),
      label,
      @pool.tree(wanted),
      outside,
    )

    if @pool.branch(tail) is some(branch) {
      spec others = @pool.tree(kept)
      inner = @trace_branch(branch, label, wanted_tails, outside)
      kept = @pool.rebuilt(tail, inner, kept)
      proof traced_branch(
        @forms,
        @pool.tree(kept),
        @pool.tree(inner),
        others,
        branch.slot,
        @pool.tree(branch.inner),
        @pool.tree(branch.others),
        label,
        @pool.tree(wanted),
        outside,
      )
    } else if tail == no_slots and @can_open(label, wanted_tails, outside) {
      kept = no_slots
    }
  }

  @traced[(states, wanted, outside)] = kept
  kept
}

// Whether the label could open a new level, whose slot by itself is a state that's wanted.
fn Search.can_open(edit self, label: Str, wanted_tails: [States], outside: Outside) -> Bool {
  proved require @pool.are_tails(wanted_tails)
  claim @extends(old self) and identical(@traced, old @traced)
  claim if succeeds and not result {
    lacks_new_slots(@forms, @pool.tree(wanted_tails[0]), label, outside)
  }

  for at, tail in wanted_tails {
    invariant @extends(old self) and @pool.are_tails(wanted_tails)
    invariant if lacks_new_slots(@forms, @pool.tree_at(wanted_tails, at), label, outside) {
      lacks_new_slots(@forms, @pool.tree(wanted_tails[0]), label, outside)
    }

    Branch { slot, inner, .. } = @pool.branch(tail) else continue
    if @form(slot).opened(slot.form, label, outside) == slot and @pool.has_no_slots(inner) {
      return true
    }
  }

  false
}

// Returns what to keep of the states that follow the branch's slot.
fn Search.trace_branch(
  edit self,
  branch: Branch,
  label: Str,
  wanted_tails: [States],
  outside: Outside,
) -> States {
  proved require @pool.holds(branch.inner), @pool.are_tails(wanted_tails)
  proved require are_traced(@traced, @forms, @pool, label)
  spec wanted = wanted_tails[0]
  claim @extends(old self) and if succeeds { @pool.holds(result) }
  claim are_traced(@traced, @forms, @pool, label)
  claim if succeeds {
    has_traced_after(
      @forms,
      @pool.tree(result),
      branch.slot,
      @pool.tree(branch.inner),
      label,
      @pool.tree(wanted),
      outside,
    )
  }

  Branch { slot, inner, .. } = branch
  entering = match @form(slot).entered(slot, label, outside) {
    some(deeper) => @trace_inside(inner, label, @pool.after(wanted_tails, slot), deeper)
    none => no_states
  }

  prove every deeper: Outside {
    every rest: State {
      every next: State {
        if @forms[slot.form].enters(slot, label, outside, deeper)
            and @pool.tree(inner).has(rest)
            and leads_to(@forms, rest, next, label, deeper)
            and @pool.tree(wanted).has(:slot(slot, next)) {
          @pool.tree(entering).has(rest)
        }
      }
    }
  }

  counted = @form(slot).counted(slot, label, outside) else return entering
  counting = @pool.shared(inner, @pool.after(wanted_tails, counted), once_closed: true)
  prove every rest: State {
    if @pool.tree(inner).has(rest) and @pool.tree(wanted).has(:slot(counted, rest.closed())) {
      @pool.tree(counting).has(rest)
    }
  }

  @pool.union(entering, counting)
}
