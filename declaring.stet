// Checks a user's declaration, and turns it into a Style.

part of counters

// How symbols combine into numbers.
pub type System =
  // Digits, starting with zero: 0, 1, 10, 11.
  | positional(List<Text>)
  // Letters, as in a spreadsheet's columns: a, b, aa, ab.
  | alphabetic(List<Text>)
  // Weights and their symbols, in any order. The heaviest that fits is taken first: I, II, III, IV.
  | additive(List<(Int, Text)>)
  // Symbols that repeat once more each time around: *, †, **, ††.
  | symbolic(List<Text>)

pub type StyleError =
  | too_few_symbols(Int)
  | empty_symbol
  | repeated_symbol(Text)
  | negative_weight(Int)
  | repeated_weight(Int)
  | empty_range
  | empty_negative_sign
  | no_room_for_symbols
  | no_levels
  | width_out_of_range(Int)
  | fill_not_one_character(Text)

StyleError is Shown {
  fn text(self) -> Text {
    match self {
      :too_few_symbols(least) => "this system needs at least {least.with_noun("symbol")}"
      :empty_symbol => "a symbol is empty"
      :repeated_symbol(symbol) => "the symbol \"{symbol}\" is listed twice"
      :negative_weight(weight) => "the weight {weight} is negative"
      :repeated_weight(weight) => "the weight {weight} is listed twice"
      :empty_range => "the range ends before it starts"
      :empty_negative_sign => "the negative sign is empty"
      :no_room_for_symbols => "max_symbols has to be at least 1"
      :no_levels => "an outline needs at least one level"
      :width_out_of_range(width) => "the width {width} isn't from 1 to {max_width}"
      :fill_not_one_character(fill) => "the fill \"{fill}\" isn't one character"
    }
  }
}

// Declares a style.
// - Without a range, a positional style covers every number, an additive one starts at 0, and the
//   others start at 1.
// - The fallback writes what this style can't, in its own symbols and with its own sign. Without
//   one, such numbers are written in decimal.
// - A number that takes more than max_symbols symbols goes to the fallback too, since a large one
//   would otherwise fill the memory with repeats.
// - Symbols such as "a" and "aa" can split a label in exponentially many ways. Reading gives up
//   after max_splits steps more than an unambiguous label could need.
pub fn Style.new(
  name: Str,
  system: System,
  range: Range? = none,
  fallback: Style? = none,
  negative: Str = "-",
  max_symbols: Int = 1000,
  max_splits: Size = 100_000,
) -> Style fails StyleError {
  // What the new style can't express is written just as its fallback would write it.
  claim if succeeds {
    every number: Int {
      result.own.expresses(number)
        or result.label_of(number) == match fallback {
          some(next) => next.bare_label_of(number)
          none => signed_decimal(number)
        }
    }
  }

  // A declaration is accepted exactly when it's valid, and the style is what was declared.
  claim succeeds
    == (system.is_valid()
      and negative.size > 0
      and max_symbols >= 1
      and if range is some(declared) { declared.from <= declared.to })
  claim if succeeds {
    result.name == name and result.prefix == "" and result.suffix == ""
  }

  claim if succeeds { system.is_declared_in(result.own.notation) }
  claim if succeeds and range is some(declared) { result.own.range == declared }
  claim if succeeds and range is none {
    result.own.range.to == Int.max_value()
      and result.own.range.from == match system {
        :positional(_) => Int.min_value()
        :additive(_) => 0
        :alphabetic(_) | :symbolic(_) => 1
      }
  }

  claim if succeeds {
    result.own.negative == negative
      and result.own.max_symbols == max_symbols
      and result.own.max_splits == max_splits
      and result.padding() is none
  }

  declared = system.notation()
  sign = Symbol.of(negative) else fail :empty_negative_sign
  numbers = range else system.natural_range()
  if numbers.from > numbers.to { fail :empty_range }
  if max_symbols < 1 { fail :no_room_for_symbols }

  own = Tier { notation: declared, range: numbers, negative: sign, max_symbols, max_splits }

  var fallbacks = List<Tier>()
  if fallback is some(next) {
    fallbacks.push(next.own)
    fallbacks.extend(next.fallbacks)
  }

  Style { name, prefix: "", suffix: "", own, fallbacks }
}

// Returns this style with other text around each label, as in "(iv)". That includes the labels that
// its fallback writes.
pub fn Style.wrapped(self, prefix: Str, suffix: Str) -> Style {
  claim every number: Int {
    result.label_of(number) == prefix + @bare_label_of(number) + suffix
  }

  Style { ..self, prefix, suffix }
}

fn System.natural_range(self) -> Range {
  match self {
    :positional(_) => Range {}
    :additive(_) => Range { from: 0 }
    :alphabetic(_) | :symbolic(_) => Range { from: 1 }
  }
}

fn System.notation(self) -> Notation fails StyleError {
  claim succeeds == @is_valid()
  claim if succeeds { @is_declared_in(result) }

  match self {
    :positional(digits) => {
      symbols = checked_symbols(digits, least: 2)
      Notation { kind: :positional, zero: symbols[0], symbols, weights: [] }
    }
    :alphabetic(letters) => {
      symbols = checked_symbols(letters, least: 2)
      Notation { kind: :alphabetic, zero: none, symbols, weights: [] }
    }
    :symbolic(marks) => {
      symbols = checked_symbols(marks, least: 1)
      Notation { kind: :symbolic, zero: none, symbols, weights: [] }
    }
    :additive(terms) => weighted(terms)
  }
}

fn weighted(terms: [(Int, Text)]) -> Notation fails StyleError {
  claim succeeds == are_valid_terms(terms)
  claim if succeeds { result.kind is :additive and has_terms(result, terms) }

  var sorted = terms.sorted_by(term => term.0)
  sorted.reverse()
  prove is_permutation(sorted, terms)
  prove are_valid_terms(sorted) == are_valid_terms(terms)

  declared = checked_symbols(sorted.map(term => term.1), least: 1)

  var symbols = List<Symbol>(), weights = List<Weight>(), zero: Symbol? = none
  for index, symbol in declared {
    invariant every j in 0..index {
      sorted[j].0 >= 0 and every i in 0..j { sorted[i].0 > sorted[j].0 }
    }

    invariant weights.size == symbols.size
      and symbols.size == if zero is none { index } else { index - 1 }
    invariant every i in 0..symbols.size { weights[i] == sorted[i].0 and symbols[i] == sorted[i].1 }
    invariant if zero is some(nothing) {
      index > 0 and sorted[index - 1].0 == 0 and sorted[index - 1].1 == nothing
    }

    weight = sorted[index].0
    if weight < 0 { fail :negative_weight(weight) }
    if index > 0 and weight == sorted[index - 1].0 { fail :repeated_weight(weight) }

    if weight == 0 {
      zero = symbol
    } else {
      symbols.push(symbol)
      weights.push(u64(weight))
    }
  }

  Notation { kind: :additive, symbols, weights, zero }
}

// A symbol that's empty or repeated would give two items of a list the same label.
fn checked_symbols(texts: [Text], least: Int) -> List<Symbol> fails StyleError {
  claim succeeds == are_valid_symbols(texts, least)
  claim if succeeds { are_same(result, texts) }

  if texts.size < least { fail :too_few_symbols(least) }

  var symbols = List<Symbol>(), seen = Set<Text>()
  for done, text in texts {
    invariant every each: Text { seen.has(each) == texts[..done].has(each) }

    symbols.push(Symbol.of(text) else fail :empty_symbol)
    if seen.has(text) { fail :repeated_symbol(text) }
    seen.add(text)
  }

  symbols
}

// The claims are written in terms of these definitions, which are never compiled.

pub spec fn System.is_valid(self) -> Bool {
  match self {
    :positional(symbols) | :alphabetic(symbols) => are_valid_symbols(symbols, 2)
    :symbolic(symbols) => are_valid_symbols(symbols, 1)
    :additive(terms) => are_valid_terms(terms)
  }
}

spec fn are_valid_symbols(texts: [Text], least: Int) -> Bool {
  texts.size >= least and every j, text in texts {
    text.size > 0 and every i in 0..j { texts[i] != text }
  }
}

spec fn are_valid_terms(terms: [(Int, Text)]) -> Bool {
  terms.size >= 1 and every j, term in terms {
    term.0 >= 0
      and term.1.size > 0
      and every i in 0..j { terms[i].0 != term.0 and terms[i].1 != term.1 }
  }
}

spec fn System.is_declared_in(self, notation: Notation) -> Bool {
  match self {
    :positional(digits) => notation.kind is :positional
      and are_same(notation.symbols, digits)
      and notation.zero is some(zero)
      and digits.first() is some(first)
      and zero == first
    :alphabetic(letters) =>
      notation.kind is :alphabetic and are_same(notation.symbols, letters) and notation.zero is none
    :symbolic(marks) =>
      notation.kind is :symbolic and are_same(notation.symbols, marks) and notation.zero is none
    :additive(terms) => notation.kind is :additive and has_terms(notation, terms)
  }
}

spec fn are_same(symbols: [Symbol], texts: [Text]) -> Bool {
  symbols.size == texts.size and every i, text in texts { symbols[i] == text }
}

// Whether the notation has these terms and no others, from the heaviest down.
spec fn has_terms(notation: Notation, terms: [(Int, Text)]) -> Bool {
  weights = notation.weights
  (every j, weight in weights {
    every i in 0..j { weights[i] > weight }
  })
    and (every term in terms { is_term_of(notation, term) })
    and terms.size == weights.size + if notation.zero is none { 0 } else { 1 }
}

spec fn is_term_of(notation: Notation, term: (Int, Text)) -> Bool {
  if term.0 == 0 { return notation.zero is some(zero) and zero == term.1 }
  any i, weight in notation.weights {
    weight == term.0 and notation.symbols.get(i) is some(symbol) and symbol == term.1
  }
}
