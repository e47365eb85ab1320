// Sets of the states that a partly read document could be in.
//
// A state has a slot for each level that the document has used, from the outermost in. Doubts at
// different levels multiply: each "(h) (i)" doubles the states, and so does each "a" that could be
// in either alphabet. So a set is kept as a decision diagram, in which states share their common
// parts, and its size grows with the sum of those doubts and not their product. That isn't so when
// a doubt at one level decides what's possible at a much deeper one, so budget.stet limits the
// work.
//
// One level can have any number of slots, such as one for each reading of the first label. So code
// loops over a level's branches, and only recurses to go a level in.

must only panic explicitly

import ./budget { Budget, OutOfSteps }

part proofs/diagrams

// A level's form and number. It's open if the latest item is at or inside it. Otherwise it has
// counted no items yet, and nor have those inside it.
pub data Slot { form: Size, is_open: Bool = false, number: Int = 0 } where is_open or number == 0

Slot is Ordered

pub fn Slot.closed(self) -> Slot { Slot { form: @form } }

// A set is one of these two constants, or else the position of a Branch in its Pool.
pub type States = Int

pub const no_states: States = -2

// The set whose only state has no slots.
pub const no_slots: States = -1

// The states that are `slot` and then one of `inner`, along with `others`, whose first slots are
// all higher. `inner` is never `no_states`, so that's the only set that's empty.
pub data Branch { slot: Slot, inner: States, others: States }

// The fewest and the most slots that are open in any of a set's states.
pub data Span { fewest: Size, most: Size }

// A table of branches that outgrows the processor's cache makes a large document twice as slow.
const recent_limit = 20_000

type Question =
  | union(States, States)
  | closed(States)
  | shared(states: States, wanted: States, once_closed: Bool)
  | with_open(states: States, count: Int)

// Holds the sets. They never change, so the same position always has the same states.
pub type Pool {
  budget: Budget,
  branches: List<(Branch, Span)> = [],
  // These find a branch, so that it's shared and not made again. Each label replaces the open ones,
  // so those can be forgotten, but a closed one may last to the end of the document.
  recent_open: Map<Branch, States> = Map(),
  all_closed: Map<Branch, States> = Map(),
  // Without these, a part that's shared would be visited once for each way of reaching it.
  answers: Map<Question, States> = Map(),
  trees: ProofOnly<List<Tree>> = proof_only([]),
}
  claim @trees.size == @branches.size
  claim every states in 0..@branches.size { is_sound(@branches, @trees, states) }
  claim every branch, states in @recent_open { @branches.get(states)?.0 == branch }
  claim every branch, states in @all_closed { @branches.get(states)?.0 == branch }
  claim every question, answer in @answers { question.is_answered_by(answer, @trees) }
  // Work only runs out of steps if there's a limit, and never changes whether there is one.
  claim every method {
    @is_limited() == (old self).is_limited() and (succeeds or @is_limited())
  }

pub fn Pool.new(budget: Budget) -> Pool {
  claim result.is_limited() == budget.is_limited

  Pool { budget }
}

pub fn Pool.branch(self, states: States) -> Branch? {
  claim (result is not none) == (states >= 0 and @holds(states))
  claim if result is some(branch) {
    no_states < branch.inner < states
      and no_states <= branch.others < states
      and @tree(states) == :branch(branch.slot, @tree(branch.inner), @tree(branch.others))
      and @tree(branch.others).is_above(branch.slot)
  }

  if 0 <= states < @branches.size { @branches[states].0 } else { none }
}

// Returns none for `no_states`.
pub fn Pool.span(self, states: States) -> Span? {
  claim (result is not none) == (states != no_states and @holds(states))
  claim if result is some(span) { span.covers(@tree(states)) }
  claim if result is some(span) { span.fewest <= span.most <= states + 1 }

  if states == no_slots { return Span { fewest: 0, most: 0 } }
  if 0 <= states < @branches.size { @branches[states].1 } else { none }
}

// Returns a branch for each first slot that the states have, from the lowest up. This takes no
// steps, since it's only for reading out the answer once the search is over. That walks two sets
// once each, and their branches were charged for when they were made.
pub fn Pool.first_branches(self, states: States) -> List<Branch> {
  tails = @uncharged_tails(states)
  var branches = List<Branch>()
  branches.reserve(tails.size)
  for tail in tails {
    if @branch(tail) is some(branch) { branches.push(branch) }
  }

  branches
}

// Returns the set, its `others`, their `others` and so on, down to `no_slots` or `no_states`.
pub fn Pool.tails(edit self, states: States) -> List<States> {
  claim @extends(old self)
  claim if succeeds and (old self).holds(states) { @are_tails(result) and result[0] == states }

  tails = @uncharged_tails(states)
  @budget.charge_for_looking(tails.size - 1)
  tails
}

inline fn Pool.uncharged_tails(self, states: States) -> List<States> {
  claim result.size > 0
  claim if @holds(states) { @are_tails(result) and result[0] == states }

  var tails: List<States> = [states], left = states
  while @branch(left) is some(branch) {
    decreases left
    invariant tails.size > 0 and tails[0] == states and tails[tails.size - 1] == left
    invariant every i in 1..tails.size { @has_others(tails[i - 1], tails[i]) }

    left = branch.others
    tails.push(left)
  }

  tails
}

// Returns what follows this slot in a set's states that start with it, given the set's tails.
pub fn Pool.after(self, tails: [States], slot: Slot) -> States {
  proved require @are_tails(tails)
  claim @holds(result)
  claim every rest: State {
    if @tree(tails[0]).has(:slot(slot, rest)) { @tree(result).has(rest) }
  }

  at = tails.partition_point(tail => @branch(tail) is some(branch) and branch.slot < slot)
  proof lower_slots_are_skipped(self, tails, slot, at)
  branch = @branch(tails[at]) else return no_states
  prove branch.slot == slot or @tree(tails[at]).is_above(slot)
  if branch.slot == slot { branch.inner } else { no_states }
}

// Whether one of the states is the one with no slots.
pub fn Pool.has_no_slots(edit self, states: States) -> Bool {
  proved require @holds(states)
  claim @extends(old self)
  claim if succeeds { result == @tree(states).has(:end) }

  tails = @tails(states)
  proof end_is_in_every_tail(self, tails, tails.size - 1)
  tails.last() == no_slots
}

// Returns the set that has each of these slots as a state by itself.
pub fn Pool.singles(edit self, slots: [Slot]) -> States {
  claim @extends(old self) and if succeeds { @holds(result) }
  claim if succeeds {
    every slot in slots { @tree(result).has(:slot(slot, :end)) }
  }

  var states = no_states
  for slot in reverse slots { states = @add(states, slot, no_slots) }

  states
}

// Returns `states`, along with each of `inner` with the slot put before it. This is quick unless
// they have a lower first slot, so build a set from its highest slot down, as `union` does.
// allow(may-not-terminate): a call from `union` only leads back to it for sets a level further in.
pub fn Pool.add(edit self, states: States, slot: Slot, inner: States) -> States {
  proved require @holds(states), @holds(inner)
  claim @extends(old self) and if succeeds { @holds(result) }
  claim if succeeds and result == no_states { states == no_states and inner == no_states }
  claim if succeeds { @tree(result).includes(@tree(states)) }
  claim if succeeds {
    every rest: State {
      if @tree(inner).has(rest) { @tree(result).has(:slot(slot, rest)) }
    }
  }

  if inner == no_states { return states }
  if @branch(states) is some(first) {
    if first.slot == slot { return @make(slot, @union(first.inner, inner), first.others) }
    if first.slot < slot { return @union(states, @make(slot, inner, no_states)) }
  }

  @make(slot, inner, states)
}

// Returns the branch with other parts. They're usually the same ones, and then nothing is made.
pub fn Pool.rebuilt(edit self, states: States, inner: States, others: States) -> States {
  proved require @holds(states), @holds(inner), @holds(others)
  claim @extends(old self) and if succeeds { @holds(result) }
  claim if succeeds { @tree(result).includes(@tree(others)) }
  claim if succeeds {
    every rest: State {
      if @tree(states) is :branch(slot, _, _) and @tree(inner).has(rest) {
        @tree(result).has(:slot(slot, rest))
      }
    }
  }

  branch = @branch(states) else return others
  if inner == branch.inner and others == branch.others { return states }
  @add(others, branch.slot, inner)
}

fn Pool.make(edit self, slot: Slot, inner: States, others: States) -> States {
  proved require @holds(inner), @holds(others), inner != no_states, @tree(others).is_above(slot)
  claim @extends(old self) and if succeeds { @holds(result) }
  claim if succeeds { @tree(result) == :branch(slot, @tree(inner), @tree(others)) }

  branch = Branch { slot, inner, others }
  made = if slot.is_open { @recent_open.get(branch) } else { @all_closed.get(branch) }
  if made is some(known) { return known }

  @budget.charge_for_keeping()
  below = @span(inner) else panic("only no_states has no span")
  own = if slot.is_open { 1 } else { 0 }
  var span = Span { fewest: below.fewest + own, most: below.most + own }
  if @span(others) is some(beside) {
    span = Span { fewest: min(span.fewest, beside.fewest), most: max(span.most, beside.most) }
  }

  states = @branches.size
  spec tree = Tree.branch(slot, @tree(inner), @tree(others))
  @branches.push((branch, span))
  @trees = proof_only(@trees + [tree])
  if slot.is_open { @recent_open[branch] = states } else { @all_closed[branch] = states }
  states
}

pub fn Pool.union(edit self, one: States, other: States) -> States {
  proved require @holds(one), @holds(other)
  claim @extends(old self) and if succeeds { @holds(result) }
  claim if succeeds {
    @tree(result).includes(@tree(one)) and @tree(result).includes(@tree(other))
  }

  claim if succeeds and result == no_states { one == no_states and other == no_states }

  if one == other or one == no_states { return other }
  if other == no_states { return one }
  if @answers.get(:union(one, other)) is some(known) { return known }

  // Take the lowest branch off either set, until there's only one set left.
  var taken = List<Branch>(), lower = one, higher = other
  while lower != higher and lower != no_states {
    decreases lower + higher + 4
    invariant @holds(lower) and @holds(higher) and higher != no_states
    invariant every branch in taken { @holds(branch.inner) }
    invariant every state: State {
      if @tree(one).has(state) or @tree(other).has(state) {
        @tree(lower).has(state)
          or @tree(higher).has(state)
          or any branch in taken { @is_first_in(branch, state) }
      }
    }

    if @starts_below(higher, lower) { swap(edit lower, edit higher) }
    branch = @branch(lower) else panic("two sets that differ can't both be no_slots")
    taken.push(branch)
    lower = branch.others
  }

  @budget.charge_for_looking(taken.size)
  var both = higher
  for at, branch in reverse taken {
    invariant @extends(old self) and @holds(both) and both != no_states
    invariant @tree(both).includes(@tree(higher))
    invariant every i in at..taken.size {
      every state: State {
        if (old self).is_first_in(taken[i], state) { @tree(both).has(state) }
      }
    }

    both = @add(both, branch.slot, branch.inner)
  }

  @remember(:union(one, other), both)
}

fn Pool.starts_below(self, one: States, other: States) -> Bool {
  first = @branch(one) else return false
  second = @branch(other) else return true
  first.slot < second.slot
}

// Returns the states with all of their slots closed.
// allow(may-not-terminate): each call is on a part of a set, so a state's size limits the depth.
pub fn Pool.closed(edit self, states: States) -> States {
  proved require @holds(states)
  claim @extends(old self) and if succeeds { @holds(result) }
  claim if succeeds { @tree(result).includes_closed(@tree(states)) }

  if states == no_states or @is_closed(states) { return states }
  if @answers.get(:closed(states)) is some(known) { return known }

  tails = @tails(states)
  var closed = no_states
  for at, tail in reverse tails {
    invariant @extends(old self) and @holds(closed)
    invariant @tree(closed).includes_closed(@tree_at(tails, at))

    closed = match @branch(tail) {
      some(branch) => @add(closed, branch.slot.closed(), @closed(branch.inner))
      none => tail
    }
  }

  @remember(:closed(states), closed)
}

fn Pool.is_closed(self, states: States) -> Bool {
  claim every state: State {
    if result and @tree(states).has(state) { state.closed() == state }
  }

  @span(states)?.most == 0
}

// Returns those of the states that are in `wanted`, either as they are or once they're closed.
// allow(may-not-terminate): each call is on a part of a set, so a state's size limits the depth.
pub fn Pool.shared(edit self, states: States, wanted: States, once_closed: Bool = false) -> States {
  proved require @holds(states), @holds(wanted)
  claim @extends(old self) and if succeeds { @holds(result) }
  claim if succeeds {
    @tree(result).includes_shared(@tree(states), @tree(wanted), once_closed)
  }

  if wanted == no_states or states == no_states { return no_states }
  if states == no_slots {
    return if @has_no_slots(wanted) { no_slots } else { no_states }
  }

  if states == wanted and (not once_closed or @is_closed(states)) { return states }
  if @answers.get(:shared(states, wanted, once_closed)) is some(known) { return known }

  tails = @tails(states)
  wanted_tails = @tails(wanted)
  var shared = no_states
  for at, tail in reverse tails {
    invariant @extends(old self)
      and @holds(shared)
      and @are_tails(tails)
      and @are_tails(wanted_tails)
    invariant @tree(shared).includes_shared(@tree_at(tails, at), @tree(wanted), once_closed)

    branch = @branch(tail) else {
      shared = @shared(tail, wanted, once_closed)
      continue
    }

    slot = if once_closed { branch.slot.closed() } else { branch.slot }
    inner = @shared(branch.inner, @after(wanted_tails, slot), once_closed)
    shared = @rebuilt(tail, inner, shared)
    proof shared_branch(
      @tree(shared),
      branch.slot,
      @tree(branch.inner),
      @tree(branch.others),
      @tree(wanted),
      once_closed,
    )
  }

  @remember(:shared(states, wanted, once_closed), shared)
}

// Returns those of the states that have this many open slots.
// allow(may-not-terminate): each call is on a part of a set, so a state's size limits the depth.
pub fn Pool.with_open(edit self, states: States, count: Int) -> States {
  claim @extends(old self) and if succeeds { @holds(result) }

  span = @span(states) else return no_states
  if count < span.fewest or count > span.most { return no_states }
  if span.fewest == span.most { return states }
  if @answers.get(:with_open(states, count)) is some(known) { return known }

  var kept = no_states
  for tail in reverse @tails(states) {
    branch = @branch(tail) else {
      kept = @with_open(tail, count)
      continue
    }

    inner = @with_open(branch.inner, if branch.slot.is_open { count - 1 } else { count })
    kept = @rebuilt(tail, inner, kept)
  }

  @remember(:with_open(states, count), kept)
}

fn Pool.remember(edit self, question: Question, answer: States) -> States {
  proved require question.is_answered_by(answer, @trees)
  claim @extends(old self) and @trees == old @trees
  claim if succeeds { result == answer }

  @budget.charge_for_keeping()
  @answers[question] = answer
  answer
}

// Gives the work on a label its free steps. These are the states that the work starts from.
pub fn Pool.allow_steps_for(edit self, states: States, form_count: Size) {
  claim @extends(old self)

  @budget.renew_free_steps(@span(states)?.most else 0, form_count)
}

// Empties the table of open branches if it has grown large. The sets stay as they are, but a branch
// that's needed again is then made again, which takes steps.
pub fn Pool.forget_open_branches_if_many(edit self) {
  claim @extends(old self)

  if @recent_open.size > recent_limit { @recent_open.clear() }
}

// The claims are written in terms of these definitions, which are never compiled. They say that no
// call loses a state. That none gains one is only tested.

pub spec type State = end | slot(Slot, State)

pub spec fn State.open_count(self) -> Int {
  claim result >= 0

  :slot(slot, rest) = self else return 0
  rest.open_count() + if slot.is_open { 1 } else { 0 }
}

pub spec fn State.closed(self) -> State {
  claim if @open_count() == 0 { result == self }

  :slot(slot, rest) = self else return :end
  :slot(slot.closed(), rest.closed())
}

// A set with none of its parts shared, which means the same whatever is added to the pool.
pub spec type Tree = no_states | no_slots | branch(Slot, Tree, Tree)

pub spec fn Tree.has(self, state: State) -> Bool {
  match self {
    :no_states => false
    :no_slots => state is :end
    :branch(first, inner, others) => if state is :slot(slot, rest) and slot == first {
      inner.has(rest)
    } else {
      others.has(state)
    }
  }
}

pub spec fn Tree.includes(self, other: Tree) -> Bool {
  every state: State {
    if other.has(state) { @has(state) }
  }
}

pub spec fn Tree.includes_closed(self, other: Tree) -> Bool {
  every state: State {
    if other.has(state) { @has(state.closed()) }
  }
}

pub spec fn Tree.includes_shared(self, other: Tree, wanted: Tree, once_closed: Bool) -> Bool {
  every state: State {
    if other.has(state) and wanted.has(if once_closed { state.closed() } else { state }) {
      @has(state)
    }
  }
}

// Whether each first slot is higher than this one.
pub spec fn Tree.is_above(self, slot: Slot) -> Bool {
  :branch(first, _, others) = self else return true
  slot < first and others.is_above(slot)
}

pub spec fn Span.covers(self, tree: Tree) -> Bool {
  every state: State {
    if tree.has(state) { @fewest <= state.open_count() <= @most }
  }
}

pub spec fn Pool.holds(self, states: States) -> Bool { no_states <= states < @trees.size }

pub spec fn Pool.tree(self, states: States) -> Tree { tree_of(@trees, states) }

pub spec fn Pool.is_limited(self) -> Bool { @budget.is_limited }

// Whether each of the earlier pool's sets is still here, with the same states.
pub spec fn Pool.extends(self, earlier: Pool) -> Bool { earlier.trees.is_prefix_of(@trees) }

// Whether each set is the `others` of the one before it, and the last has no branches.
pub spec fn Pool.are_tails(self, tails: [States]) -> Bool {
  tails.size > 0
    and no_states <= tails[tails.size - 1] < 0
    and every i in 1..tails.size { @has_others(tails[i - 1], tails[i]) }
}

pub spec fn Pool.has_others(self, states: States, others: States) -> Bool {
  @holds(others)
    and @tree(states) is :branch(slot, _, rest)
    and rest == @tree(others)
    and rest.is_above(slot)
}

// There are no states after the last tail.
pub spec fn Pool.tree_at(self, tails: [States], at: Int) -> Tree {
  @tree(tails.get(at) else no_states)
}

// Whether the branch has the state, and not just among its `others`.
spec fn Pool.is_first_in(self, branch: Branch, state: State) -> Bool {
  state is :slot(slot, rest) and slot == branch.slot and @tree(branch.inner).has(rest)
}
