// What it means for the search to miss no move from one state to the next.

part of counters

spec fn Search.extends(self, earlier: Search) -> Bool {
  @forms == earlier.forms and @pool.extends(earlier.pool)
}

// Whether the label takes one state to the other.
spec fn leads_to(forms: [Form], state: State, next: State, label: [u8], outside: Outside) -> Bool {
  :slot(next_slot, next_rest) = next else return false
  :slot(slot, rest) =
    state else return next_rest is :end and is_new(forms, next_slot, label, outside)
  form = forms.get(slot.form) else return false
  (form.counts(slot, next_slot, label, outside) and next_rest == rest.closed())
    or (next_slot == slot and any deeper: Outside {
      form.enters(slot, label, outside, deeper) and leads_to(forms, rest, next_rest, label, deeper)
    })
}

spec fn has_followed(
  forms: [Form],
  found: Tree,
  states: Tree,
  label: [u8],
  outside: Outside,
) -> Bool {
  every state: State {
    every next: State {
      if states.has(state) and leads_to(forms, state, next, label, outside) { found.has(next) }
    }
  }
}

spec fn has_traced(
  forms: [Form],
  kept: Tree,
  states: Tree,
  label: [u8],
  wanted: Tree,
  outside: Outside,
) -> Bool {
  every state: State {
    every next: State {
      if states.has(state) and leads_to(forms, state, next, label, outside) and wanted.has(next) {
        kept.has(state)
      }
    }
  }
}

spec fn are_followed(
  followed: Map<(States, Outside), States>,
  forms: [Form],
  pool: Pool,
  label: [u8],
) -> Bool {
  every (states, outside), found in followed {
    pool.holds(states)
      and pool.holds(found)
      and has_followed(forms, pool.tree(found), pool.tree(states), label, outside)
  }
}

spec fn are_traced(
  traced: Map<(States, States, Outside), States>,
  forms: [Form],
  pool: Pool,
  label: [u8],
) -> Bool {
  every (states, wanted, outside), kept in traced {
    pool.holds(states)
      and pool.holds(wanted)
      and pool.holds(kept)
      and has_traced(forms, pool.tree(kept), pool.tree(states), label, pool.tree(wanted), outside)
  }
}

// Whether nothing is missed where the label belongs inside the slot.
spec fn has_entered(
  forms: [Form],
  found: Tree,
  slot: Slot,
  inner: Tree,
  label: [u8],
  outside: Outside,
) -> Bool {
  form = forms.get(slot.form) else return false
  every deeper: Outside {
    every rest: State {
      every next: State {
        if form.enters(slot, label, outside, deeper)
            and inner.has(rest)
            and leads_to(forms, rest, next, label, deeper) {
          found.has(:slot(slot, next))
        }
      }
    }
  }
}

proof fn followed_branch(
  forms: [Form],
  found: Tree,
  unentered: Tree,
  slot: Slot,
  inner: Tree,
  others: Tree,
  label: [u8],
  outside: Outside,
) {
  require has_followed(forms, unentered, others, label, outside)
  require has_entered(forms, found, slot, inner, label, outside), found.includes(unentered)
  require every counted: Slot {
    every rest: State {
      if forms[slot.form].counts(slot, counted, label, outside) and inner.has(rest) {
        unentered.has(:slot(counted, rest.closed()))
      }
    }
  }

  claim has_followed(forms, found, :branch(slot, inner, others), label, outside)
}

// Whether the label can't open a new level whose slot by itself is one of the states.
spec fn lacks_new_slots(forms: [Form], states: Tree, label: [u8], outside: Outside) -> Bool {
  every slot: Slot {
    if is_new(forms, slot, label, outside) { not states.has(:slot(slot, :end)) }
  }
}

// This is has_traced for the states that follow one slot.
spec fn has_traced_after(
  forms: [Form],
  kept: Tree,
  slot: Slot,
  inner: Tree,
  label: [u8],
  wanted: Tree,
  outside: Outside,
) -> Bool {
  every rest: State {
    every next: State {
      if inner.has(rest)
          and leads_to(forms, :slot(slot, rest), next, label, outside)
          and wanted.has(next) {
        kept.has(rest)
      }
    }
  }
}

proof fn traced_branch(
  forms: [Form],
  kept: Tree,
  kept_inner: Tree,
  kept_others: Tree,
  slot: Slot,
  inner: Tree,
  others: Tree,
  label: [u8],
  wanted: Tree,
  outside: Outside,
) {
  require has_traced_after(forms, kept_inner, slot, inner, label, wanted, outside)
  require has_traced(forms, kept_others, others, label, wanted, outside), kept.includes(kept_others)
  require every rest: State {
    if kept_inner.has(rest) { kept.has(:slot(slot, rest)) }
  }

  claim has_traced(forms, kept, :branch(slot, inner, others), label, wanted, outside)
}
