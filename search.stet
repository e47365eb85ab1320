// Follows every way of nesting a document at once, a label at a time.

part of counters

// One way in which a level could be written.
data Form {
  level: Level,
  // The position of its style among those that were offered.
  rank: Size,
  // Its style without the wrapping, and with the wrapping its label for 1.
  bare: Style,
  first_label: Text,
}

// What the levels outside a slot have to do with a label.
type Outside =
  // The label is taken to be a counter alone. This says whether one of them writes 1 like that.
  | counter(Bool)
  // It's taken to be a path, and their counters fill these bytes of it.
  | path(Size, Size)

type Search {
  forms: List<Form>,
  pool: Pool = Pool(),
  // What has been worked out so far for the current label.
  followed: Map<(States, Outside), States> = Map(),
  traced: Map<(States, States, Outside), States> = Map(),
}

fn Search.new(styles: [Style]) -> Search {
  var forms = List<Form>()
  for rank, plain in styles {
    for (before, after) in punctuation {
      style = plain.wrapped(before + plain.prefix, plain.suffix + after)
      for shows in Shows.all {
        forms.push(Form {
          level: Level { style, shows },
          rank,
          bare: plain.wrapped("", ""),
          first_label: style.write(1),
        })
      }
    }
  }

  Search { forms }
}

fn Search.form(self, slot: Slot) -> read Form {
  @forms.get(slot.form) else panic("a slot's form is one of the search's")
}

// Returns the states that a document could be in after its first label.
fn Search.begin(edit self, label: Str) -> States fails ReadError {
  var states = no_states
  for index in reverse 0..@forms.size {
    level = @forms[index].level
    if level.shows is :path { continue }
    for number in level.style.readings(label).filter(number => level.style.can_express(number)) {
      states = @pool.add(states, Slot { form: index, is_open: true, number }, no_slots)
    }
  }

  states
}

// Returns the states that the label could lead to from these.
fn Search.follow(edit self, states: States, label: Str) -> States {
  var next = no_states
  for outside in @start_label(label) {
    next = @pool.union(next, @follow_inside(states, label, outside))
  }

  next
}

// Returns those of the states from which the label could lead to one that's wanted.
fn Search.trace(edit self, states: States, label: Str, wanted: States) -> States {
  var kept = no_states
  for outside in @start_label(label) {
    kept = @pool.union(kept, @trace_inside(states, label, wanted, outside))
  }

  kept
}

// Forgets the last label, and returns the ways to take this one. A path could start after any of
// the prefixes that the label has.
fn Search.start_label(edit self, label: Str) -> List<Outside> {
  @followed.clear()
  @traced.clear()
  @pool.forget_answers()

  var ways: List<Outside> = [:counter(false)]
  for form in @forms {
    prefix = form.level.style.prefix
    if label.starts_with(prefix) { ways.push_unique(:path(prefix.size, prefix.size)) }
  }

  ways
}

// Here the states are what's inside some open levels. The label is the next one of their first
// slot, or belongs inside that slot, or else opens a new level where they have no slots left.
fn Search.follow_inside(edit self, states: States, label: Str, outside: Outside) -> States {
  if states == no_states { return no_states }
  if @followed.get((states, outside)) is some(known) { return known }

  var next = no_states
  if @pool.branch(states) is some(branch) {
    next = @follow_inside(branch.others, label, outside)
    if @counted(branch.slot, label, outside) is some(slot) {
      next = @pool.add(next, slot, @pool.closed(branch.inner))
    }

    if @entered(branch.slot, label, outside) is some(deeper) {
      next = @pool.add(next, branch.slot, @follow_inside(branch.inner, label, deeper))
    }
  } else {
    for slot in reverse @new_levels(label, outside) { next = @pool.add(next, slot, no_slots) }
  }

  @followed[(states, outside)] = next
  next
}

// This goes through the same three cases as follow_inside.
fn Search.trace_inside(
  edit self,
  states: States,
  label: Str,
  wanted: States,
  outside: Outside,
) -> States {
  if states == no_states or wanted == no_states { return no_states }
  if @traced.get((states, wanted, outside)) is some(known) { return known }

  var kept = no_states
  if @pool.branch(states) is some(branch) {
    var inner = no_states
    if @counted(branch.slot, label, outside) is some(slot) {
      inner = @pool.shared(branch.inner, @pool.after(wanted, slot), once_closed: true)
    }

    if @entered(branch.slot, label, outside) is some(deeper) {
      wanted_inside = @pool.after(wanted, branch.slot)
      inner = @pool.union(inner, @trace_inside(branch.inner, label, wanted_inside, deeper))
    }

    kept = @pool.add(@trace_inside(branch.others, label, wanted, outside), branch.slot, inner)
  } else if @new_levels(label, outside).any(slot => @pool.has_no_slots(@pool.after(wanted, slot))) {
    kept = no_slots
  }

  @traced[(states, wanted, outside)] = kept
  kept
}

// Returns the slot with its next number, if that's written as the label. A closed one opens at 1.
fn Search.counted(self, slot: Slot, label: Str, outside: Outside) -> Slot? {
  form = @form(slot)
  style = form.level.style
  start = match outside {
    :counter(_) if form.level.shows is :counter => style.prefix.size
    :path(from, to) if form.level.shows is :path and from == style.prefix.size => to
    else => return none
  }

  if not label.starts_with(style.prefix) { return none }
  counter = try (try label.slice(start, label.size)).strip_suffix(style.suffix)
  number = try slot.number.checked_add(1)
  if form.bare.is_written_as(number, counter) {
    Slot { ..slot, is_open: true, number }
  } else {
    none
  }
}

// Returns what's outside the slots that follow this one, or none if the label can't be theirs.
fn Search.entered(self, slot: Slot, label: Str, outside: Outside) -> Outside? {
  if not slot.is_open { return none }
  form = @form(slot)
  match outside {
    :counter(is_taken) =>
      :counter(is_taken or (form.level.shows is :counter and form.first_label == label))
    :path(from, to) => {
      rest = try label.bytes.slice(to, label.size)
      inside = try (try rest.strip_prefix(form.bare.write(slot.number))).strip_prefix(".")
      :path(from, label.size - inside.size)
    }
  }
}

// Returns a slot for each form in which the label could be the first of a level not used before.
fn Search.new_levels(self, label: Str, outside: Outside) -> List<Slot> {
  var slots = List<Slot>()
  if outside == :counter(true) { return slots }
  for index, form in @forms {
    if @counted(Slot { form: index }, label, outside) is some(slot) and form.bare.can_express(1) {
      slots.push(slot)
    }
  }

  slots
}
