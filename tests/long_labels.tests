// A high max_symbols lets a style write very long labels. Nothing else should have to build them,
// apart from is_reversible_over.

import counters { Numbering, Range, Style, System, each_char, guess }

test "a few digits are refused at once by a tally that has no limit" {
  tally = Style("tally", :symbolic(["|"]), max_symbols: Int.max_value())
  expect tally.read("99999999999") fails :not_a_label
  expect tally.can_express(99_999_999_999)
  expect guess(["99999999999"], [tally]).is_empty()
}

type Weight = Int where 2 <= it <= 1_000_000
type Limit = Int where it >= 1

// Two marks that take turns, or else a heavy numeral and a light one.
data Repeating { heavy: Weight?, max_symbols: Limit }

fn Repeating.declare(self) -> Style {
  system: System = match @heavy {
    some(weight) => :additive([(weight, "H"), (1, "L")])
    none => :symbolic(["*", "†"])
  }

  Style("repeating", system, Range {}, max_symbols: @max_symbols)
}

fn Repeating.symbol_count(self, number: Int) -> i128 {
  size = i128(number).abs()
  match @heavy {
    some(weight) => size / weight + size % weight
    none => (size + 1) / 2
  }
}

fn check_without_long_labels(repeating: Repeating, number: Int) {
  style = repeating.declare()
  is_expressed = 1 <= repeating.symbol_count(number) <= repeating.max_symbols
  expect style.can_express(number) == is_expressed

  digits = "{number}"
  expect style.readings(digits) == if is_expressed { List<Int>() } else { [number] }
  expect guess([digits], [style]).is_empty()
  if not is_expressed { expect style.write(number) == digits }

  // Here it's a fallback, which takes over at this number.
  last = number.checked_sub(1) else return
  before = Style("before", :positional(each_char("0123456789")), Range { to: last }, style)
  for numbering in Numbering.all {
    expect guess(["{last}", digits], [before], numbering).is_empty() == is_expressed
  }
}

// These labels can run to exabytes, so the test only ends if none is built.
test "the work depends on the labels that are given and returned, and not on max_symbols" (
  repeating: Repeating,
  number: Int,
) {
  check_without_long_labels(repeating, number)

  // The limit is then set just at this number's label, and just short of it.
  for limit in [repeating.symbol_count(number) - 1, repeating.symbol_count(number)] {
    if Int.of(limit) is some(max_symbols) and max_symbols >= 1 {
      check_without_long_labels(Repeating { ..repeating, max_symbols }, number)
    }
  }
}
