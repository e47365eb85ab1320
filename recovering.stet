// Works out how an existing document is nested, from its labels alone.

part of counters

pub data Recovery {
  layout: Layout,
  items: List<Item>,
  // If the outermost level's style gives the first label to several numbers, these are the others
  // that the whole document could start at.
  other_starts: List<Int>,
}

pub data Item {
  depth: Size,
  // The item's number at each level, from the outermost down to its own.
  numbers: List<Int>,
  // Whether another nesting that fits the whole document gives the item a different depth.
  is_doubtful: Bool,
}

pub type RecoveryError =
  | empty
  // The labels before this index have a nesting, but they have none with this one after them.
  | no_nesting(Int)
  // So many nestings or starts fit that following them all takes more than max_steps.
  | too_many_steps

RecoveryError is Shown {
  fn text(self) -> Text {
    match self {
      :empty => "there are no labels"
      :no_nesting(index) => "the label at index {index} doesn't follow from those before it"
      :too_many_steps => "the labels can be taken in more ways than max_steps allows"
    }
  }
}

// Returns a layout that writes these labels, and where each item is in it. README.md says which
// nestings fit, and which of them is taken. The only ReadError is :too_many_splits.
//
// It gives up after max_steps steps more than an ordinary document of this size could need, unless
// all of the styles are default ones.
pub fn recover(
  labels: [Str],
  styles: [Style] = common_styles,
  max_steps: Size = 40_000_000,
) -> Recovery fails RecoveryError | ReadError {
  // The layout gives back every label.
  claim if succeeds {
    result.layout.label_items(result.depths()) returns written and written == labels
  }

  // A document is only refused for the reason that's given.
  claim (fails RecoveryError.empty) == labels.is_empty()
  claim if fails RecoveryError.no_nesting(index) {
    0 <= index < labels.size and every nesting: Nesting {
      every count in index + 1..=labels.size { not nesting.fits(labels, count, styles) }
    }
  }

  claim if fails ReadError(problem) {
    problem is :too_many_splits and any style in styles { style.has_shared_spelling() }
  }

  claim if fails RecoveryError.too_many_steps {
    any style in styles { not common_styles.has(style) }
  }

  // An item that isn't doubtful has the same depth in every nesting that fits.
  claim if succeeds {
    result.items.size == labels.size and every nesting: Nesting {
      if nesting.fits(labels, labels.size, styles) {
        every i, item in result.items { item.is_doubtful or item.depth == nesting.depths[i] }
      }
    }
  }

  if labels.is_empty() { fail RecoveryError.empty }

  budget = budget_for(styles, max_steps)
  var (search, fitting) = search_nestings(labels, styles, budget) catch OutOfSteps(_) {
    fail RecoveryError.too_many_steps
  }

  (choices, chosen) = search.likeliest_depths(labels, fitting) catch OutOfSteps(_) {
    fail RecoveryError.too_many_steps
  }

  (layout, form) = search.likeliest_layout(chosen, choices.count(choice => choice.depth == 0))
  items = layout.items_of(choices)

  // The search kept each nesting's states, and those have the nesting's depths.
  prove every nesting: Nesting {
    every i in 0..labels.size {
      if nesting.fits(labels, labels.size, styles) {
        items[i].is_doubtful or items[i].depth == nesting.depths[i]
      }
    }
  } by {
    state_has_depth(search.forms, nesting, i)
  }

  other_starts = search.pool.first_branches(fitting[0])
    .map(branch => branch.slot)
    .filter(slot => slot.form == form and slot.number != layout.start)
    .map(slot => slot.number)
  found = Recovery { layout, items, other_starts }
  if not found.gives_back(labels) { panic("a recovered layout writes the labels that it's from") }
  found
}

// The default styles have no limit, so that no document in them is too long or too deep.
fn budget_for(styles: [Style], max_steps: Size) -> Budget {
  claim result.is_limited == any style in styles { not common_styles.has(style) }

  are_default = styles.all(style => common_styles.has(style))
  if are_default { Budget.unlimited() } else { Budget.limited(max_steps) }
}

// Returns each item's depth, which is what `label_items` takes.
pub fn Recovery.depths(self) -> List<Size> { @items.map(item => item.depth) }

fn Recovery.gives_back(self, labels: [Str]) -> Bool {
  written = @layout.label_items(@depths()) catch _ { return false }
  written == labels.map(label => copy label)
}

// Returns, for each label, the states after it of the nestings that fit the whole document.
fn search_nestings(labels: [Str], styles: [Style], budget: Budget) -> (Search, List<States>)
    fails RecoveryError | ReadError | OutOfSteps {
  require labels.size > 0
  claim if succeeds {
    result.1.size == labels.size and result.0.keeps_nestings(result.1, labels, styles)
  }

  claim if fails RecoveryError(problem) {
    problem is :no_nesting(index) and 0 <= index < labels.size and every nesting: Nesting {
      every count in index + 1..=labels.size { not nesting.fits(labels, count, styles) }
    }
  }

  claim if fails ReadError(problem) {
    problem is :too_many_splits and any style in styles { style.has_shared_spelling() }
  }

  claim if succeeds { result.0.pool.is_limited() == budget.is_limited }
  claim if fails OutOfSteps(_) { budget.is_limited }

  var search = Search { forms: forms_of(styles), pool: Pool(budget) }
  search.start_label(no_states)
  var states = search.pool.singles(outermost_slots(search.forms, labels[0]))
  proof first_item_is_kept(search, states, labels, styles)

  var fitting = List<States>()
  for index, label in labels {
    invariant are_forms_of(search.forms, styles) and fitting.size == index
    invariant search.pool.is_limited() == budget.is_limited
    invariant search.keeps_item(states, labels, styles, max(index - 1, 0))
    invariant every i, each in fitting { search.keeps_item(each, labels, styles, i) }

    if index > 0 {
      spec before = states
      search.start_label(states)
      states = search.follow(states, label)
      proof next_item_is_kept(search, before, states, labels, styles, index)
    }

    if states == no_states { fail RecoveryError.no_nesting(index) }
    fitting.push(states)
  }

  // So far, those only fit the labels up to their own.
  for index in reverse 1..labels.size {
    // Dropping the states that lead nowhere loses no nesting that fits to the end.
    invariant search.keeps_nestings(fitting, labels, styles)
    invariant search.pool.is_limited() == budget.is_limited

    (before, after) = (fitting[index - 1], fitting[index])
    search.start_label(before)
    kept = search.trace(before, labels[index], after)
    proof earlier_item_is_kept(search, before, after, kept, labels, styles, index)
    fitting[index - 1] = kept
  }

  (search, fitting)
}

data Choice { depth: Size, is_doubtful: Bool }

// Returns the depths that are preferred, and the last states of the nestings that have them.
fn Search.likeliest_depths(edit self, labels: [Str], fitting: [States]) -> (List<Choice>, States) {
  require labels.size == fitting.size
  proved require every states in fitting { @pool.holds(states) }
  claim @extends(old self) and if succeeds { result.0.size == labels.size }
  claim if succeeds {
    every i, choice in result.0 { choice.is_agreed(@pool.tree(fitting[i])) }
  }

  var choices = List<Choice>(), chosen = no_states
  for index, states in fitting {
    invariant @extends(old self) and @pool.holds(chosen) and choices.size == index

    @start_label(states)

    // Until a choice has left some nestings out, all of the next states are still possible.
    possible = if index == 0 or chosen == fitting[index - 1] {
      states
    } else {
      @pool.shared(@follow(chosen, labels[index]), states)
    }

    choice = match @only_depth(states) {
      some(depth) => Choice { depth, is_doubtful: false }
      none => Choice {
        depth: @likeliest_depth(possible, choices.last()?.depth else 0),
        is_doubtful: true,
      }
    }

    chosen = @pool.with_open(possible, choice.depth + 1)
    choices.push(choice)
  }

  (choices, chosen)
}

// Returns the depth of the latest item, if it's the same in all of the states.
fn Search.only_depth(self, states: States) -> Size? {
  claim if result is some(depth) {
    Choice { depth, is_doubtful: false }.is_agreed(@pool.tree(states))
  }

  span = try @pool.span(states)
  if span.fewest == span.most { Size.of(span.most - 1) } else { none }
}

// Continuing a deeper level beats continuing a shallower one, and either beats opening one.
fn Search.likeliest_depth(edit self, states: States, last: Size) -> Size {
  claim @extends(old self)

  for depth in reverse 0..last + 1 {
    if @pool.with_open(states, depth + 1) != no_states { return depth }
  }

  Size.of(last + 1) else panic("a depth is less than the number of labels")
}

// Returns the layout of one of a document's last states, and the form of its outermost level, which
// has `count` items.
fn Search.likeliest_layout(self, states: States, count: Size) -> (Layout, Size) {
  outermost = @pool.first_branches(states).min_by(branch => {
    farthest = farthest_from_zero([start_of(branch.slot, count), branch.slot.number])
    (farthest, @lowest_state(branch).map(slot => @form(slot).rank))
  }) else panic("a nesting fits")

  levels = @lowest_state(outermost).map(slot => @form(slot).level)
  (Layout { levels, start: start_of(outermost.slot, count) }, outermost.slot.form)
}

fn start_of(slot: Slot, count: Size) -> Int {
  slot.number.checked_sub(count - 1) else panic("the count began at an Int")
}

// Forms are in the order of their styles, so the lowest slot at each level has the earliest style.
fn Search.lowest_state(self, outermost: Branch) -> List<Slot> {
  var slots: List<Slot> = [outermost.slot], left = outermost.inner
  while @pool.branch(left) is some(branch) {
    slots.push(branch.slot)
    left = branch.inner
  }

  slots
}

fn Layout.items_of(self, choices: [Choice]) -> List<Item> {
  claim result.size == choices.size and every i, item in result {
    item.depth == choices[i].depth and item.is_doubtful == choices[i].is_doubtful
  }

  var items = List<Item>(), numbers = List<Int>()
  for choice in choices {
    @count_item(edit numbers, choice.depth)
    items.push(Item { depth: choice.depth, numbers, is_doubtful: choice.is_doubtful })
  }

  items
}

// The claims are written in terms of these definitions, which are never compiled.

// A way to account for a document. The layout may have levels that it doesn't use.
data Nesting { layout: Layout, depths: List<Size> }

// Whether the nesting fits the first `count` labels.
spec fn Nesting.fits(self, labels: [Str], count: Int, styles: [Style]) -> Bool {
  0 < count <= min(labels.size, @depths.size)
    and @layout.is_recoverable(styles)
    and @depths[0] == 0
    and (every i in 1..count { @depths[i] <= @depths[i - 1] + 1 })
    and (every i in 0..count { @depths[i] < @layout.levels.size })
    and @layout.can_count(@depths, count)
    and every i in 0..count { @layout.label_of(@depths, i) == labels[i] }
}

// Whether each level has an offered style that expresses its first number, the outermost shows its
// counter, and no two that show their counters write 1 alike.
spec fn Layout.is_recoverable(self, styles: [Style]) -> Bool {
  @levels[0].shows is :counter
    and (every depth, level in @levels {
      level.style.is_offered(styles)
        and level.style.own.expresses(if depth == 0 { @start } else { 1 })
    })
    and every depth, level in @levels {
      every outer in 0..depth {
        level.shows is :path
          or @levels[outer].shows is :path
          or @levels[outer].style.label_of(1) != level.style.label_of(1)
      }
    }
}
