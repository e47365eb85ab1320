// What a pool keeps true of its branches and its remembered answers.

part of diagrams

spec fn tree_of(trees: [Tree], states: States) -> Tree {
  trees.get(states) else if states == no_slots { :no_slots } else { :no_states }
}

spec fn is_sound(branches: [(Branch, Span)], trees: [Tree], states: States) -> Bool {
  0 <= states < branches.size and {
    (branch, span) = branches[states]
    tree = tree_of(trees, states)
    others = tree_of(trees, branch.others)
    no_states < branch.inner < states
      and no_states <= branch.others < states
      and tree == :branch(branch.slot, tree_of(trees, branch.inner), others)
      and others.is_above(branch.slot)
      and span.covers(tree)
      and span.fewest <= span.most <= states + 1
  }
}

spec fn Question.is_answered_by(self, answer: States, trees: [Tree]) -> Bool {
  tree = tree_of(trees, answer)
  no_states <= answer < trees.size and match self {
    :union(one, other) => max(one, other) < trees.size
      and answer != no_states
      and tree.includes(tree_of(trees, one))
      and tree.includes(tree_of(trees, other))
    :closed(states) => states < trees.size and tree.includes_closed(tree_of(trees, states))
    :shared(states, wanted, once_closed) => max(states, wanted) < trees.size
      and tree.includes_shared(tree_of(trees, states), tree_of(trees, wanted), once_closed)
    :with_open(_, _) => true
  }
}

proof fn lacks_lower_slots(tree: Tree, slot: Slot, rest: State) {
  about tree.is_above(slot), tree.has(:slot(slot, rest))
  claim if tree.is_above(slot) { not tree.has(:slot(slot, rest)) }
}

proof fn is_above_lower_slots(tree: Tree, slot: Slot, lower: Slot) {
  about tree.is_above(slot), tree.is_above(lower)
  claim if tree.is_above(slot) and lower < slot { tree.is_above(lower) }
}

proof fn lower_slots_are_skipped(pool: Pool, tails: [States], slot: Slot, at: Int) {
  require pool.are_tails(tails), 0 <= at < tails.size
  require at == 0 or (pool.tree(tails[at - 1]) is :branch(lower, _, _) and lower < slot)
  decreases at
  claim every rest: State {
    if pool.tree(tails[0]).has(:slot(slot, rest)) { pool.tree(tails[at]).has(:slot(slot, rest)) }
  }

  if at > 0 { lower_slots_are_skipped(pool, tails, slot, at - 1) }
}

proof fn end_is_in_every_tail(pool: Pool, tails: [States], at: Int) {
  require pool.are_tails(tails), 0 <= at < tails.size
  decreases at
  claim pool.tree(tails[at]).has(:end) == pool.tree(tails[0]).has(:end)

  if at > 0 { end_is_in_every_tail(pool, tails, at - 1) }
}

proof fn shared_branch(
  shared: Tree,
  slot: Slot,
  inner: Tree,
  others: Tree,
  wanted: Tree,
  once_closed: Bool,
) {
  require shared.includes_shared(others, wanted, once_closed)
  require every rest: State {
    state = State.slot(slot, rest)
    if inner.has(rest) and wanted.has(if once_closed { state.closed() } else { state }) {
      shared.has(state)
    }
  }

  claim shared.includes_shared(:branch(slot, inner, others), wanted, once_closed)
}
