// Works out how an existing document is nested, from its labels alone.
//
// A label can often be taken in several ways, and only later labels settle which. So recovery
// follows every nesting at once. After each label, a nesting is in a *state*, which has a *slot*
// for each level that it has used: the level's *form*, such as "(a)", and the number that it's at.
//
// It makes three passes over the labels, which are in passes.stet:
// 1. `follow_labels` goes forward, and finds the states that each label can reach. If one reaches
//    none, the document is refused there.
// 2. `trace_labels` goes backward, and drops the states that don't lead on to the last label. Those
//    that are left are the states of the nestings that fit the whole document.
// 3. `choose_depths` goes forward, and takes the preferred depth for each label. An item is
//    doubtful if its states have different depths.
// Then `recovery_of`, below, picks a layout that has those depths, and numbers the items.
//
// The passes rest on these:
// - search.stet takes a whole set of states across one label, forward or backward.
// - forms.stet lists the forms, and says what a label does to one slot.
// - diagrams.stet stores the sets, so that states share their common parts. It never sees a label.
// - budget.stet counts the work on those sets, and stops it at max_steps.

part of counters

pub data Recovery {
  layout: Layout,
  items: List<Item>,
  // If the outermost level's style gives the first label to several numbers, these are the others
  // that the whole document could start at.
  other_starts: List<Int>,
}

pub data Item {
  depth: Size,
  // The item's number at each level, from the outermost down to its own.
  numbers: List<Int>,
  // Whether another nesting that fits the whole document gives the item a different depth.
  is_doubtful: Bool,
}

pub type RecoveryError =
  | empty
  // The labels before this index have a nesting, but they have none with this one after them.
  | no_nesting(Int)
  // So many nestings or starts fit that following them all takes more than max_steps.
  | too_many_steps

RecoveryError is Shown {
  fn text(self) -> Text {
    match self {
      :empty => "there are no labels"
      :no_nesting(index) => "the label at index {index} doesn't follow from those before it"
      :too_many_steps => "the labels can be taken in more ways than max_steps allows"
    }
  }
}

// Returns a layout that writes these labels, and where each item is in it. README.md says which
// nestings fit, and which of them is taken. The only ReadError is :too_many_splits.
//
// It gives up after max_steps steps more than an ordinary document of this size could need, unless
// all of the styles are default ones.
pub fn recover(
  labels: [Str],
  styles: [Style] = common_styles,
  max_steps: Size = 40_000_000,
) -> Recovery fails RecoveryError | ReadError {
  // The layout gives back every label.
  claim if succeeds {
    result.layout.label_items(result.depths()) returns written and written == labels
  }

  // A document is only refused for the reason that's given.
  claim (fails RecoveryError.empty) == labels.is_empty()
  claim if fails RecoveryError.no_nesting(index) {
    0 <= index < labels.size and every nesting: Nesting {
      every count in index + 1..=labels.size { not nesting.fits(labels, count, styles) }
    }
  }

  claim if fails ReadError(problem) {
    problem is :too_many_splits and any style in styles { style.has_shared_spelling() }
  }

  claim if fails RecoveryError.too_many_steps {
    any style in styles { not common_styles.has(style) }
  }

  // An item that isn't doubtful has the same depth in every nesting that fits.
  claim if succeeds {
    result.items.size == labels.size and every nesting: Nesting {
      if nesting.fits(labels, labels.size, styles) {
        every i, item in result.items { item.is_doubtful or item.depth == nesting.depths[i] }
      }
    }
  }

  if labels.is_empty() { fail RecoveryError.empty }

  var search = Search { forms: forms_of(styles), pool: Pool(budget_for(styles, max_steps)) }
  found = {
    reached = search.follow_labels(labels, styles)
    fitting = search.trace_labels(labels, styles, reached)
    chosen = search.choose_depths(labels, fitting)
    proof choices_are_agreed(search, fitting, chosen.choices, labels, styles)
    search.recovery_of(chosen, first_states: fitting[0])
  } catch OutOfSteps(_) {
    fail RecoveryError.too_many_steps
  }

  if not found.gives_back(labels) { panic("a recovered layout writes the labels that it's from") }
  found
}

// The default styles have no limit, so that no document in them is too long or too deep.
fn budget_for(styles: [Style], max_steps: Size) -> Budget {
  claim result.is_limited == any style in styles { not common_styles.has(style) }

  are_default = styles.all(style => common_styles.has(style))
  if are_default { Budget.unlimited() } else { Budget.limited(max_steps) }
}

// Returns each item's depth, which is what `label_items` takes.
pub fn Recovery.depths(self) -> List<Size> { @items.map(item => item.depth) }

fn Recovery.gives_back(self, labels: [Str]) -> Bool {
  written = @layout.label_items(@depths()) catch _ { return false }
  written == labels.map(label => copy label)
}

// Reads the answer out of a finished search. `first_states` are the first label's fitting states.
fn Search.recovery_of(self, chosen: ChosenDepths, first_states: States) -> Recovery {
  claim are_items_of(result.items, chosen.choices)

  count = chosen.choices.count(choice => choice.depth == 0)
  outermost = @likeliest_outermost(chosen.last_states, count)
  levels = @lowest_state(outermost).map(slot => @form(slot).level)
  layout = Layout { levels, start: start_of(outermost.slot, count) }
  items = layout.items_of(chosen.choices)
  other_starts = @starts_like(outermost.slot, first_states).filter(start => start != layout.start)
  Recovery { layout, items, other_starts }
}

// Picks the outermost level, which has `count` items, from a document's last states. The numbers
// that stay nearest zero win, and then the earliest styles.
fn Search.likeliest_outermost(self, last_states: States, count: Size) -> Branch {
  @pool.first_branches(last_states).min_by(branch => {
    farthest = farthest_from_zero([start_of(branch.slot, count), branch.slot.number])
    (farthest, @lowest_state(branch).map(slot => @form(slot).rank))
  }) else panic("a nesting fits")
}

// Returns each number that the document could start at, in this slot's form.
fn Search.starts_like(self, outermost: Slot, first_states: States) -> List<Int> {
  @pool.first_branches(first_states).filter_map(branch => {
    if branch.slot.form == outermost.form { branch.slot.number } else { none }
  })
}

fn start_of(slot: Slot, count: Size) -> Int {
  slot.number.checked_sub(count - 1) else panic("the count began at an Int")
}

// Forms are in the order of their styles, so the lowest slot at each level has the earliest style.
fn Search.lowest_state(self, outermost: Branch) -> List<Slot> {
  var slots: List<Slot> = [outermost.slot], left = outermost.inner
  while @pool.branch(left) is some(branch) {
    slots.push(branch.slot)
    left = branch.inner
  }

  slots
}

fn Layout.items_of(self, choices: [Choice]) -> List<Item> {
  claim are_items_of(result, choices)

  var items = List<Item>(), numbers = List<Int>()
  for choice in choices {
    count_item(edit numbers, choice.depth, @start)
    items.push(Item { depth: choice.depth, numbers, is_doubtful: choice.is_doubtful })
  }

  items
}

// The claims are written in terms of these definitions, which are never compiled.

spec fn are_items_of(items: [Item], choices: [Choice]) -> Bool {
  items.size == choices.size and every i, item in items {
    item.depth == choices[i].depth and item.is_doubtful == choices[i].is_doubtful
  }
}

// A way to account for a document. The layout may have levels that it doesn't use.
data Nesting { layout: Layout, depths: List<Size> }

// Whether the nesting fits the first `count` labels.
spec fn Nesting.fits(self, labels: [Str], count: Int, styles: [Style]) -> Bool {
  0 < count <= min(labels.size, @depths.size)
    and @layout.is_recoverable(styles)
    and @depths[0] == 0
    and (every i in 1..count { @depths[i] <= @depths[i - 1] + 1 })
    and (every i in 0..count { @depths[i] < @layout.levels.size })
    and @layout.can_count(@depths, count)
    and every i in 0..count { @layout.label_of(@depths, i) == labels[i] }
}

// Whether each level has an offered style that expresses its first number, the outermost shows its
// counter, and no two that show their counters write 1 alike.
spec fn Layout.is_recoverable(self, styles: [Style]) -> Bool {
  @levels[0].shows is :counter
    and (every depth, level in @levels {
      level.style.is_offered(styles)
        and level.style.own.expresses(if depth == 0 { @start } else { 1 })
    })
    and every depth, level in @levels {
      every outer in 0..depth {
        level.shows is :path
          or @levels[outer].shows is :path
          or @levels[outer].style.label_of(1) != level.style.label_of(1)
      }
    }
}
