// Why a nesting that fits is one of those that the search follows.

part of counters

// The state that a nesting is in after an item.
spec fn Nesting.state(self, forms: [Form], item: Int) -> State {
  state_from(forms, @layout, @layout.numbers_of(@depths, item), levels_used(@depths, item), 0)
}

spec fn levels_used(depths: [Size], item: Int) -> Int {
  decreases item

  depth = depths.get(item) else return 0
  max(levels_used(depths, item - 1), depth + 1)
}

// The slots from this depth in, after an item with these numbers.
spec fn state_from(forms: [Form], layout: Layout, numbers: [Int], used: Int, depth: Int) -> State {
  decreases used - depth

  if depth >= used { return :end }
  :slot(slot_at(forms, layout, numbers, depth), state_from(forms, layout, numbers, used, depth + 1))
}

spec fn slot_at(forms: [Form], layout: Layout, numbers: [Int], depth: Int) -> Slot {
  form = form_of(forms, layout.level(depth))
  number = numbers.get(depth) else return Slot { form }
  Slot { form, is_open: true, number: Int.of(number) else 0 }
}

spec fn form_of(forms: [Form], level: Level) -> Size {
  claim if forms.size <= 1 << 56 and any form in forms { form.level == level } {
    forms.get(result) is some(form) and form.level == level
  }

  Size.of(forms.find_where(form => form.level == level) else 0) else 0
}

proof fn state_has_depth(forms: [Form], nesting: Nesting, item: Int) {
  require 0 <= item < nesting.depths.size
  claim nesting.state(forms, item).open_count() == nesting.depths[item] + 1

  numbers = nesting.layout.numbers_of(nesting.depths, item)
  open_slots(forms, nesting.layout, numbers, levels_used(nesting.depths, item), 0)
}

proof fn open_slots(forms: [Form], layout: Layout, numbers: [Int], used: Int, depth: Int) {
  require depth >= 0, numbers.size <= used
  decreases used - depth
  claim state_from(forms, layout, numbers, used, depth).open_count() == max(0, numbers.size - depth)

  if depth < used { open_slots(forms, layout, numbers, used, depth + 1) }
}

proof fn first_state(forms: [Form], nesting: Nesting, labels: [Str], count: Int, styles: [Style]) {
  require are_forms_of(forms, styles), nesting.fits(labels, count, styles)

  spec slot = slot_at(forms, nesting.layout, [nesting.layout.start], 0)
  claim nesting.state(forms, 0) == :slot(slot, :end) and is_outermost(forms, slot, labels[0])
}

// Whether the label takes one state to the other, in one of the ways that it can be taken.
spec fn is_move(forms: [Form], state: State, next: State, label: [u8]) -> Bool {
  any outside: Outside {
    is_way_to_take(forms, label, outside) and leads_to(forms, state, next, label, outside)
  }
}

proof fn next_state(
  forms: [Form],
  nesting: Nesting,
  labels: [Str],
  count: Int,
  styles: [Style],
  item: Int,
) {
  require are_forms_of(forms, styles), nesting.fits(labels, count, styles), 0 < item < count
  claim is_move(forms, nesting.state(forms, item - 1), nesting.state(forms, item), labels[item])

  layout = nesting.layout
  before = layout.numbers_of(nesting.depths, item - 1)
  after = layout.numbers_of(nesting.depths, item)
  used = levels_used(nesting.depths, item - 1)
  own = layout.level(after.size - 1)
  start = Size.of(own.style.prefix.size) else 0
  outside: Outside = if own.shows is :path {
    :path(start, start)
  } else {
    :counter(is_taken: false)
  }

  prove labels[item] == layout.label_for(after)
  prove is_next(before, after)
  label_leads_on(forms, layout, styles, before, after, used, labels[item], 0, outside)
}

// Whether the second numbers continue one of the first's levels, or open the one inside them.
spec fn is_next(before: [Int], after: [Int]) -> Bool {
  depth = after.size - 1
  before.size > 0
    and 0 <= depth <= before.size
    and (every outer in 0..depth { after[outer] == before[outer] })
    and after[depth] == (before.get(depth) else 0) + 1
    and (every number in before { Int.min_value() <= number <= Int.max_value() })
    and after[depth] <= Int.max_value()
}

// What the search knows of the levels outside this depth, on its way in to the item's own.
spec fn is_outside(layout: Layout, after: [Int], used: Int, depth: Int, outside: Outside) -> Bool {
  own = layout.level(after.size - 1)
  match outside {
    :counter(is_taken) => own.shows is :counter and (after.size <= used or not is_taken)
    :path(from, to) => own.shows is :path
      and from == own.style.prefix.size
      and to == from + layout.path_above(after, depth).size
  }
}

proof fn label_leads_on(
  forms: [Form],
  layout: Layout,
  styles: [Style],
  before: [Int],
  after: [Int],
  used: Int,
  label: Str,
  depth: Int,
  outside: Outside,
) {
  require are_forms_of(forms, styles), layout.is_recoverable(styles)
  require is_next(before, after), before.size <= used, after.size <= layout.levels.size
  require label == layout.label_for(after)
  require 0 <= depth < after.size, is_outside(layout, after, used, depth, outside)
  decreases after.size - depth
  claim leads_to(
    forms,
    state_from(forms, layout, before, used, depth),
    state_from(forms, layout, after, max(used, after.size), depth),
    label,
    outside,
  )

  slot = slot_at(forms, layout, before, depth)
  next = slot_at(forms, layout, after, depth)
  form = forms[slot.form]
  if depth == after.size - 1 {
    // The label is this level's next one, and the levels inside it close.
    own_level_counts(form, layout, after, used, slot, next, label, outside)
    inner_levels_close(forms, layout, before, after, used, depth + 1)
  } else {
    deeper = outside_after(form, slot, label, outside)
    outer_level_is_entered(form, layout, styles, after, used, slot, label, depth, outside)
    label_leads_on(forms, layout, styles, before, after, used, label, depth + 1, deeper)
  }
}

proof fn own_level_counts(
  form: Form,
  layout: Layout,
  after: [Int],
  used: Int,
  slot: Slot,
  next: Slot,
  label: Str,
  outside: Outside,
) {
  require after.size > 0, form.level == layout.level(after.size - 1)
  require label == layout.label_for(after), is_outside(layout, after, used, after.size - 1, outside)
  require next.form == slot.form, next.is_open, next.number == slot.number + 1
  require next.number == after[after.size - 1]
  claim form.counts(slot, next, label, outside)
}

spec fn outside_after(form: Form, slot: Slot, label: [u8], outside: Outside) -> Outside {
  style = form.level.style
  match outside {
    :counter(is_taken) =>
      :counter(is_taken or (form.level.shows is :counter and style.label_of(1) == label))
    :path(from, to) => :path(from, Size.of(to + style.bare_label_of(slot.number).size + 1) else 0)
  }
}

proof fn outer_level_is_entered(
  form: Form,
  layout: Layout,
  styles: [Style],
  after: [Int],
  used: Int,
  slot: Slot,
  label: Str,
  depth: Int,
  outside: Outside,
) {
  require layout.is_recoverable(styles),
    0 <= depth < after.size - 1,
    after.size <= layout.levels.size
  require form.level == layout.level(depth), slot.is_open, slot.number == after[depth]
  require after.size <= used or after[after.size - 1] == 1
  require label == layout.label_for(after), is_outside(layout, after, used, depth, outside)

  spec deeper = outside_after(form, slot, label, outside)
  claim form.enters(slot, label, outside, deeper)
  claim is_outside(layout, after, used, depth + 1, deeper)

  path_grows(layout, after, depth + 1, after.size - 1)
}

proof fn path_grows(layout: Layout, numbers: [Int], depth: Int, deeper: Int) {
  require 0 <= depth <= deeper <= numbers.size
  decreases deeper
  claim layout.path_above(numbers, deeper).starts_with(layout.path_above(numbers, depth))

  if depth < deeper { path_grows(layout, numbers, depth, deeper - 1) }
}

proof fn inner_levels_close(
  forms: [Form],
  layout: Layout,
  before: [Int],
  after: [Int],
  used: Int,
  depth: Int,
) {
  require depth >= after.size
  decreases used - depth
  claim state_from(forms, layout, before, used, depth).closed()
    == state_from(forms, layout, after, max(used, after.size), depth)

  if depth < used {
    inner_levels_close(forms, layout, before, after, used, depth + 1)
  }
}

// Whether a set has the state, after this item, of each nesting that fits at least that far.
spec fn Search.keeps_item(self, states: States, labels: [Str], styles: [Style], item: Int) -> Bool {
  @pool.holds(states) and has_nestings(@forms, @pool.tree(states), labels, styles, item, item + 1)
}

// Whether each set has its item's state in every nesting that fits the whole document.
spec fn Search.keeps_nestings(self, fitting: [States], labels: [Str], styles: [Style]) -> Bool {
  every item, states in fitting {
    @pool.holds(states)
      and has_nestings(@forms, @pool.tree(states), labels, styles, item, labels.size)
  }
}

spec fn has_nestings(
  forms: [Form],
  tree: Tree,
  labels: [Str],
  styles: [Style],
  item: Int,
  least: Int,
) -> Bool {
  every nesting: Nesting {
    every count in least..=labels.size {
      if nesting.fits(labels, count, styles) { tree.has(nesting.state(forms, item)) }
    }
  }
}

// Whether the choice is either doubtful, or the depth of each of these states.
spec fn Choice.is_agreed(self, tree: Tree) -> Bool {
  @is_doubtful or every state: State {
    if tree.has(state) { state.open_count() == @depth + 1 }
  }
}

// The search kept each nesting's states, and those have the nesting's depths.
proof fn choices_are_agreed(
  search: Search,
  fitting: [States],
  choices: [Choice],
  labels: [Str],
  styles: [Style],
) {
  require fitting.size == labels.size, choices.size == labels.size
  require search.keeps_nestings(fitting, labels, styles)
  require every i, choice in choices { choice.is_agreed(search.pool.tree(fitting[i])) }
  claim every nesting: Nesting {
    if nesting.fits(labels, labels.size, styles) {
      every i, choice in choices { choice.is_doubtful or choice.depth == nesting.depths[i] }
    }
  }

  prove every nesting: Nesting {
    every i in 0..labels.size {
      if nesting.fits(labels, labels.size, styles) {
        choices[i].is_doubtful or choices[i].depth == nesting.depths[i]
      }
    }
  } by {
    state_has_depth(search.forms, nesting, i)
  }
}

proof fn first_item_is_kept(search: Search, states: States, labels: [Str], styles: [Style]) {
  require are_forms_of(search.forms, styles), labels.size > 0, search.pool.holds(states)
  require every slot: Slot {
    if is_outermost(search.forms, slot, labels[0]) {
      search.pool.tree(states).has(:slot(slot, :end))
    }
  }

  claim search.keeps_item(states, labels, styles, 0)

  prove every nesting: Nesting {
    every count in 1..=labels.size {
      if nesting.fits(labels, count, styles) {
        search.pool.tree(states).has(nesting.state(search.forms, 0))
      }
    }
  } by {
    if nesting.fits(labels, count, styles) {
      first_state(search.forms, nesting, labels, count, styles)
    }
  }
}

proof fn next_item_is_kept(
  search: Search,
  before: States,
  after: States,
  labels: [Str],
  styles: [Style],
  item: Int,
) {
  require are_forms_of(search.forms, styles), 0 < item < labels.size, search.pool.holds(after)
  require search.keeps_item(before, labels, styles, item - 1)
  require every outside: Outside {
    if is_way_to_take(search.forms, labels[item], outside) {
      has_followed(
        search.forms,
        search.pool.tree(after),
        search.pool.tree(before),
        labels[item],
        outside,
      )
    }
  }

  claim search.keeps_item(after, labels, styles, item)

  prove every nesting: Nesting {
    every count in item + 1..=labels.size {
      if nesting.fits(labels, count, styles) {
        search.pool.tree(after).has(nesting.state(search.forms, item))
      }
    }
  } by {
    if nesting.fits(labels, count, styles) {
      next_state(search.forms, nesting, labels, count, styles, item)
    }
  }
}

proof fn earlier_item_is_kept(
  search: Search,
  before: States,
  after: States,
  kept: States,
  labels: [Str],
  styles: [Style],
  item: Int,
) {
  require are_forms_of(search.forms, styles), 0 < item < labels.size
  require has_nestings(
    search.forms,
    search.pool.tree(before),
    labels,
    styles,
    item - 1,
    labels.size,
  )
  require has_nestings(search.forms, search.pool.tree(after), labels, styles, item, labels.size)
  require every outside: Outside {
    if is_way_to_take(search.forms, labels[item], outside) {
      has_traced(
        search.forms,
        search.pool.tree(kept),
        search.pool.tree(before),
        labels[item],
        search.pool.tree(after),
        outside,
      )
    }
  }

  claim has_nestings(search.forms, search.pool.tree(kept), labels, styles, item - 1, labels.size)

  prove every nesting: Nesting {
    if nesting.fits(labels, labels.size, styles) {
      search.pool.tree(kept).has(nesting.state(search.forms, item - 1))
    }
  } by {
    next_state(search.forms, nesting, labels, labels.size, styles, item)
  }
}
