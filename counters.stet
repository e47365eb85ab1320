// Writes and reads the counters of lists, such as iv, AA, ††† and 2.b.iii.

pub module

must only panic explicitly

import ./budget { Budget, OutOfSteps }
import ./diagrams { Branch, Pool, Slot, State, States, Tree, no_slots, no_states }
import ./notation { Notation, Symbol, Weight }
import ./proofs/characters

part counting
part declaring
part forms
part gaps
part guessing
part laws
part layout
part matching
part outline
part padding
part passes
part presets
part proofs/nesting
part proofs/outline
part proofs/padding
part proofs/search
part reading
part recovering
part rescue
part search
part writing

// A way of numbering a list. Declare one with Style.new.
pub type Style {
  pub readonly name: Text,
  pub readonly prefix: Text,
  pub readonly suffix: Text,
  own: Tier,
  // The fallback, its fallback and so on. Whatever is left after those is written in decimal.
  fallbacks: List<Tier>,
}

// The numbers that a style applies to, including both ends.
pub data Range { from: Int = Int.min_value(), to: Int = Int.max_value() }

pub fn Range.has(self, number: Int) -> Bool {
  claim result == (number >= @from and number <= @to)

  @from <= number <= @to
}

// How one style in a chain of fallbacks writes numbers.
type Tier {
  notation: Notation,
  range: Range,
  negative: Symbol,
  max_symbols: Int,
  max_splits: Size,
  padding: Padding? = none,
} where range.from <= range.to
