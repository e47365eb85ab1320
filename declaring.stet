// Checks a user's declaration, and turns it into a Style.

part of counters

// How symbols combine into numbers.
pub type System =
  // Digits, starting with zero: 0, 1, 10, 11.
  | positional(List<Text>)
  // Letters, as in a spreadsheet's columns: a, b, aa, ab.
  | alphabetic(List<Text>)
  // Weights and their symbols, in any order. The heaviest that fits is taken first: I, II, III, IV.
  | additive(List<(Int, Text)>)
  // Symbols that repeat once more each time around: *, †, **, ††.
  | symbolic(List<Text>)

pub type StyleError =
  | too_few_symbols(Int)
  | empty_symbol
  | repeated_symbol(Text)
  | negative_weight(Int)
  | repeated_weight(Int)
  | empty_range
  | empty_negative_sign
  | no_room_for_symbols
  | no_levels

StyleError is Shown {
  fn text(self) -> Text {
    match self {
      :too_few_symbols(least) => "this system needs at least {least.with_noun("symbol")}"
      :empty_symbol => "a symbol is empty"
      :repeated_symbol(symbol) => "the symbol \"{symbol}\" is listed twice"
      :negative_weight(weight) => "the weight {weight} is negative"
      :repeated_weight(weight) => "the weight {weight} is listed twice"
      :empty_range => "the range ends before it starts"
      :empty_negative_sign => "the negative sign is empty"
      :no_room_for_symbols => "max_symbols has to be at least 1"
      :no_levels => "an outline needs at least one level"
    }
  }
}

// Declares a style.
// - Without a range, a positional style covers every number, an additive one starts at 0, and the
//   others start at 1.
// - The fallback writes what this style can't, in its own symbols and with its own sign. Without
//   one, such numbers are written in decimal.
// - A number that takes more than max_symbols symbols goes to the fallback too, since a large one
//   would otherwise fill the memory with repeats.
// - Symbols such as "a" and "aa" can split a label in exponentially many ways. Reading gives up
//   after max_splits steps more than an unambiguous label could need.
pub fn Style.new(
  name: Str,
  system: System,
  range: Range? = none,
  fallback: Style? = none,
  negative: Str = "-",
  max_symbols: Int = 1000,
  max_splits: Size = 100_000,
) -> Style fails StyleError {
  // What the new style can't express is written just as its fallback would write it.
  claim if succeeds {
    every number: Int {
      result.own.expresses(number)
        or result.label_of(number) == match fallback {
          some(next) => next.bare_label_of(number)
          none => signed_decimal(number)
        }
    }
  }

  claim if succeeds and range is some(declared) { result.own.range == declared }

  own = Tier {
    notation: system.notation(),
    range: range else system.natural_range(),
    negative: Symbol.of(negative) else fail :empty_negative_sign,
    max_symbols,
    max_splits,
  }

  if own.range.from > own.range.to { fail :empty_range }
  if max_symbols < 1 { fail :no_room_for_symbols }

  var fallbacks = List<Tier>()
  if fallback is some(next) {
    fallbacks.push(next.own)
    fallbacks.extend(next.fallbacks)
  }

  Style { name, prefix: "", suffix: "", own, fallbacks }
}

// Returns this style with other text around each label, as in "(iv)". That includes the labels that
// its fallback writes.
pub fn Style.wrapped(self, prefix: Str, suffix: Str) -> Style { Style { ..self, prefix, suffix } }

fn System.natural_range(self) -> Range {
  match self {
    :positional(_) => Range {}
    :additive(_) => Range { from: 0 }
    :alphabetic(_) | :symbolic(_) => Range { from: 1 }
  }
}

fn System.notation(self) -> Notation fails StyleError {
  match self {
    :positional(digits) => {
      symbols = checked_symbols(digits, least: 2)
      Notation { kind: :positional, zero: symbols[0], symbols, weights: [] }
    }
    :alphabetic(letters) => {
      symbols = checked_symbols(letters, least: 2)
      Notation { kind: :alphabetic, zero: none, symbols, weights: [] }
    }
    :symbolic(marks) => {
      symbols = checked_symbols(marks, least: 1)
      Notation { kind: :symbolic, zero: none, symbols, weights: [] }
    }
    :additive(terms) => weighted(terms)
  }
}

fn weighted(terms: [(Int, Text)]) -> Notation fails StyleError {
  var sorted = terms.sorted_by(term => term.0)
  sorted.reverse()
  declared = checked_symbols(sorted.map(term => term.1), least: 1)

  var symbols = List<Symbol>(), weights = List<Weight>(), zero: Symbol? = none
  for index, symbol in declared {
    weight = sorted[index].0
    if weight < 0 { fail :negative_weight(weight) }
    if index > 0 and weight == sorted[index - 1].0 { fail :repeated_weight(weight) }

    if weight == 0 {
      zero = symbol
    } else {
      symbols.push(symbol)
      weights.push(u64(weight))
    }
  }

  Notation { kind: :additive, symbols, weights, zero }
}

// A symbol that's empty or repeated would give two items of a list the same label.
fn checked_symbols(texts: [Text], least: Int) -> List<Symbol> fails StyleError {
  if texts.size < least { fail :too_few_symbols(least) }

  var symbols = List<Symbol>(), seen = Set<Text>()
  for text in texts {
    symbols.push(Symbol.of(text) else fail :empty_symbol)
    if seen.has(text) { fail :repeated_symbol(text) }
    seen.add(text)
  }

  symbols
}
