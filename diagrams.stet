// Sets of the states that a partly read document could be in.
//
// A state has a slot for each level that the document has used, from the outermost in. Doubts at
// different levels multiply: each "(h) (i)" doubles the states, and so does each "a" that could be
// in either alphabet. So a set is kept as a decision diagram, in which states share their common
// parts, and its size grows with the sum of those doubts and not their product.

must only panic explicitly

// A level's form and number. It's open if the latest item is at or inside it. Otherwise it has
// counted no items yet, and nor have those inside it.
pub data Slot { form: Size, is_open: Bool = false, number: Int = 0 }

Slot is Ordered

pub fn Slot.closed(self) -> Slot { Slot { form: @form } }

// A set is one of these two constants, or else the position of a Branch in its Pool.
pub type States = Int

pub const no_states: States = -2

// The set whose only state has no slots.
pub const no_slots: States = -1

// The states that are `slot` and then one of `inner`, along with `others`, whose first slots are
// all higher. `inner` is never `no_states`, so each set can be made in only one way.
pub data Branch { slot: Slot, inner: States, others: States }

// The fewest and the most slots that are open in any of a set's states.
pub data Span { fewest: Size, most: Size }

type Question =
  | union(States, States)
  | closed(States)
  | shared(States, States, Bool)
  | with_open(States, Int)

// Holds the sets. They never change, and two of them are equal only if they have the same states.
pub type Pool {
  branches: Map<Branch, Span> = Map(),
  // Without these, a part that's shared would be visited once for each way of reaching it.
  answers: Map<Question, States> = Map(),
}

pub fn Pool.new() -> Pool { Pool {} }

pub fn Pool.branch(self, states: States) -> Branch? {
  if 0 <= states < @branches.size { @branches.key_at(states) } else { none }
}

// Returns none for `no_states`.
pub fn Pool.span(self, states: States) -> Span? {
  if states == no_slots { return Span { fewest: 0, most: 0 } }
  if 0 <= states < @branches.size { @branches.value_at(states) } else { none }
}

// Returns each first slot that the states have, from the lowest up.
pub fn Pool.first_slots(self, states: States) -> List<Slot> {
  var slots = List<Slot>(), left = states
  while @branch(left) is some(branch) {
    slots.push(branch.slot)
    left = branch.others
  }

  slots
}

// Returns what follows this slot in the states that start with it.
pub fn Pool.after(self, states: States, slot: Slot) -> States {
  var left = states
  while @branch(left) is some(branch) {
    if branch.slot == slot { return branch.inner }
    left = branch.others
  }

  no_states
}

// Returns `states`, along with each of `inner` with the slot put before it.
pub fn Pool.add(edit self, states: States, slot: Slot, inner: States) -> States {
  if inner == no_states { return states }
  if @branch(states) is some(first) {
    if first.slot == slot { return @make(slot, @union(first.inner, inner), first.others) }
    if first.slot < slot {
      return @make(first.slot, first.inner, @add(first.others, slot, inner))
    }
  }

  @make(slot, inner, states)
}

fn Pool.make(edit self, slot: Slot, inner: States, others: States) -> States {
  below = @span(inner) else return others
  var span = if not slot.is_open {
    Span { fewest: 0, most: 0 }
  } else {
    Span { fewest: below.fewest + 1, most: below.most + 1 }
  }

  if @span(others) is some(beside) {
    span = Span { fewest: min(span.fewest, beside.fewest), most: max(span.most, beside.most) }
  }

  @branches.position_or_insert(Branch { slot, inner, others }, span)
}

pub fn Pool.union(edit self, one: States, other: States) -> States {
  if one == other or one == no_states { return other }
  if other == no_states { return one }
  branch = @branch(one) else return @union(other, one)
  if @answers.get(:union(one, other)) is some(known) { return known }

  both = @add(@union(branch.others, other), branch.slot, branch.inner)
  @answers[:union(one, other)] = both
  both
}

// Returns the states with all of their slots closed.
pub fn Pool.closed(edit self, states: States) -> States {
  branch = @branch(states) else return states
  if @span(states)?.most == 0 { return states }
  if @answers.get(:closed(states)) is some(known) { return known }

  closed = @add(@closed(branch.others), branch.slot.closed(), @closed(branch.inner))
  @answers[:closed(states)] = closed
  closed
}

// Returns those of the states that are in `wanted`, either as they are or once they're closed.
pub fn Pool.shared(edit self, states: States, wanted: States, once_closed: Bool = false) -> States {
  if wanted == no_states or states == no_states { return no_states }
  branch = @branch(states) else return if @has_no_slots(wanted) { states } else { no_states }
  if states == wanted and (not once_closed or @span(states)?.most == 0) { return states }
  if @answers.get(:shared(states, wanted, once_closed)) is some(known) { return known }

  slot = if once_closed { branch.slot.closed() } else { branch.slot }
  inner = @shared(branch.inner, @after(wanted, slot), once_closed)
  shared = @make(branch.slot, inner, @shared(branch.others, wanted, once_closed))
  @answers[:shared(states, wanted, once_closed)] = shared
  shared
}

// Returns those of the states that have this many open slots.
pub fn Pool.with_open(edit self, states: States, count: Int) -> States {
  span = @span(states) else return no_states
  if count < span.fewest or count > span.most { return no_states }
  if span.fewest == span.most { return states }
  branch = @branch(states) else return states
  if @answers.get(:with_open(states, count)) is some(known) { return known }

  inner = @with_open(branch.inner, if branch.slot.is_open { count - 1 } else { count })
  kept = @make(branch.slot, inner, @with_open(branch.others, count))
  @answers[:with_open(states, count)] = kept
  kept
}

// Whether one of the states is the one with no slots.
pub fn Pool.has_no_slots(self, states: States) -> Bool {
  var left = states
  while @branch(left) is some(branch) { left = branch.others }
  left == no_slots
}

// Frees what was remembered of earlier calls. The sets stay as they are.
pub fn Pool.forget_answers(edit self) { @answers.clear() }
