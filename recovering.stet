// Works out how an existing document is nested, from its labels alone.

part of counters

pub data Recovery {
  layout: Layout,
  items: List<Item>,
  // If the outermost level's style gives the first label to several numbers, these are the others
  // that the whole document could start at.
  other_starts: List<Int>,
}

pub data Item {
  depth: Size,
  // The item's number at each level, from the outermost down to its own.
  numbers: List<Int>,
  // Whether another nesting that fits the whole document gives the item a different depth.
  is_doubtful: Bool,
}

pub type RecoveryError =
  | empty
  // The labels before this index have a nesting, but they have none with this one after them.
  | no_nesting(Int)

RecoveryError is Shown {
  fn text(self) -> Text {
    match self {
      :empty => "there are no labels"
      :no_nesting(index) => "the label at index {index} doesn't follow from those before it"
    }
  }
}

// Returns a layout that writes these labels, and where each item is in it. README.md says which
// nestings fit, and which of them is taken. The only ReadError is :too_many_splits.
pub fn recover(labels: [Str], styles: [Style] = common_styles) -> Recovery
    fails RecoveryError | ReadError {
  // The layout gives back every label.
  claim if succeeds {
    result.layout.label_items(result.depths()) returns written and written == labels
  }

  if labels.is_empty() { fail RecoveryError.empty }

  var search = Search { forms: forms_of(styles) }
  fitting = search.fitting_states(labels)
  (depths, chosen) = search.likeliest_depths(labels, fitting)
  (layout, form) = search.likeliest_layout(chosen, depths.count(depth => depth == 0))

  var items = List<Item>(), numbers = List<Int>()
  for index, depth in depths {
    layout.count_item(edit numbers, depth)
    is_doubtful = search.pool.span(fitting[index]) is some(span) and span.fewest != span.most
    items.push(Item { depth, numbers, is_doubtful })
  }

  other_starts = search.pool.first_slots(fitting[0])
    .filter(slot => slot.form == form and slot.number != layout.start)
    .map(slot => slot.number)
  found = Recovery { layout, items, other_starts }
  if not found.gives_back(labels) { panic("a recovered layout writes the labels that it's from") }
  found
}

// Returns each item's depth, which is what `label_items` takes.
pub fn Recovery.depths(self) -> List<Size> { @items.map(item => item.depth) }

fn Recovery.gives_back(self, labels: [Str]) -> Bool {
  written = @layout.label_items(@depths()) catch _ { return false }
  written == labels.map(label => copy label)
}

// Returns, for each label, the states after it of the nestings that fit the whole document.
fn Search.fitting_states(edit self, labels: [Str]) -> List<States> fails RecoveryError | ReadError {
  var fitting = List<States>()
  for index, label in labels {
    states = if fitting.last() is some(last) {
      @follow(last, label)
    } else {
      @pool.singles(outermost_slots(@forms, label))
    }

    if states == no_states { fail RecoveryError.no_nesting(index) }
    fitting.push(states)
  }

  // So far, those only fit the labels up to their own.
  for index in reverse 1..labels.size {
    fitting[index - 1] = @trace(fitting[index - 1], labels[index], fitting[index])
  }

  fitting
}

// Returns the depths that are preferred, and the last states of the nestings that have them.
fn Search.likeliest_depths(edit self, labels: [Str], fitting: [States]) -> (List<Size>, States) {
  require labels.size == fitting.size, labels.size > 0

  var depths: List<Size> = [0], chosen = fitting[0], last: Size = 0
  for index in 1..labels.size {
    next = if chosen == fitting[index - 1] {
      fitting[index]
    } else {
      @pool.shared(@follow(chosen, labels[index]), fitting[index])
    }

    last = @likeliest_depth(next, last)
    chosen = @pool.with_open(next, last + 1)
    depths.push(last)
  }

  (depths, chosen)
}

// Continuing a deeper level beats continuing a shallower one, and either beats opening one.
fn Search.likeliest_depth(edit self, states: States, last: Size) -> Size {
  for depth in reverse 0..last + 1 {
    if @pool.with_open(states, depth + 1) != no_states { return depth }
  }

  Size.of(last + 1) else panic("a depth is less than the number of labels")
}

// Returns the layout of one of a document's last states, and the form of its outermost level, which
// has `count` items.
fn Search.likeliest_layout(self, states: States, count: Size) -> (Layout, Size) {
  options = @pool.first_slots(states).map(slot => {
    start = slot.number.checked_sub(count - 1) else panic("the count began at an Int")
    (start, slot, @lowest_state(slot, @pool.after(states, slot)))
  })

  (start, outermost, slots) = options.min_by(((start, outermost, slots)) => {
    (farthest_from_zero([start, outermost.number]), slots.map(slot => @form(slot).rank))
  }) else panic("a nesting fits")

  (Layout { levels: slots.map(slot => @form(slot).level), start }, outermost.form)
}

// Forms are in the order of their styles, so the lowest slot at each level has the earliest style.
fn Search.lowest_state(self, outermost: Slot, inner: States) -> List<Slot> {
  var slots: List<Slot> = [outermost], left = inner
  while @pool.branch(left) is some(branch) {
    slots.push(branch.slot)
    left = branch.inner
  }

  slots
}

// The claims are written in terms of these definitions, which are never compiled.

// A way to account for a document. The layout may have levels that it doesn't use.
pub spec data Nesting { layout: Layout, depths: List<Size> }

// Whether the nesting fits the first `count` labels.
pub spec fn Nesting.fits(self, labels: [Str], count: Int, styles: [Style]) -> Bool {
  0 < count <= min(labels.size, @depths.size)
    and @layout.is_recoverable(styles)
    and @depths[0] == 0
    and (every i in 1..count { @depths[i] <= @depths[i - 1] + 1 })
    and (every i in 0..count { @depths[i] < @layout.levels.size })
    and @layout.can_count(@depths, count)
    and every i in 0..count { @layout.label_of(@depths, i) == labels[i] }
}

// Whether each level has an offered style that expresses its first number, the outermost shows its
// counter, and no two that show their counters write 1 alike.
pub spec fn Layout.is_recoverable(self, styles: [Style]) -> Bool {
  @levels[0].shows is :counter
    and (every depth, level in @levels {
      level.style.is_offered(styles)
        and level.style.own.expresses(if depth == 0 { @start } else { 1 })
    })
    and every depth, level in @levels {
      every outer in 0..depth {
        level.shows is :path
          or @levels[outer].shows is :path
          or @levels[outer].style.label_of(1) != level.style.label_of(1)
      }
    }
}
