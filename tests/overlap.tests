// Reads labels of a style's range, when the search for all of their readings has to give up.

import counters { Range, Style, System }
import ./plain { Kind }

type Few = Size where it <= 12

// Any label of a's and b's splits into these in many ways.
const overlapping: List<Text> = ["a", "b", "aa", "ab", "ba", "bb"]

fn system_of(kind: Kind, symbols: [Text]) -> System {
  match kind {
    :positional => :positional(symbols)
    :alphabetic => :alphabetic(symbols)
    :symbolic => :symbolic(symbols)
    :additive => :additive(List.filled_by(symbols.size, i => (2 + 3 * i, symbols[i])))
  }
}

fn hasty_fallback() -> Style { Style("hasty", :positional(overlapping), max_splits: 0) }

test "a range that spans no more than max_splits is read as trying each number would read it" (
  kind: Kind,
  start: Int,
  span: Few,
) {
  for from in [min(start, Int.max_value() - span), start % 100] {
    range = Range { from, to: from + span }
    style = Style("s", system_of(kind, overlapping), range, hasty_fallback(), max_splits: span)
    numbers = List.filled_by(span + 1, i => from + i)
    for number in numbers {
      label = style.write(number)
      match numbers.filter(other => style.write(other) == label) {
        [_] => expect style.read(label) == number
        shared => expect style.read(label) fails :ambiguous(listed) and listed == shared
      }
    }
  }
}

test "a style that writes its whole range reads it back, whatever its fallback's symbols" (
  number: Int,
) {
  fallback = Style("hasty", :alphabetic(overlapping), Range {}, max_splits: 0)
  for kind in [Kind.positional, :alphabetic, :symbolic] {
    range = if kind is :symbolic { Range { from: -2000, to: 2000 } } else { Range {} }
    style =
      Style("s", system_of(kind, ["a", "b"]), range, fallback, max_splits: 0).wrapped("(", ")")
    for n in [if range.has(number) { number } else { number % 2000 }, range.from, range.to, 0] {
      expect style.read(style.write(n)) == n
    }
  }
}

test "a high max_splits doesn't make reading try each number of a range that it could search" {
  range = Range { from: 1, to: 2.pow(50) }
  style = Style("s", :alphabetic(["a", "b"]), range, hasty_fallback(), max_splits: 2.pow(55))
  expect style.read("baba") == 25
}

// This is the exception in NOTES.md's rule on reading back.
test "an additive style with a wide range can still give up because of its fallback's symbols" {
  label = "b".repeat(20) + "a".repeat(20)
  expect numerals_up_to(100_000).read(label) == 20_020
  expect numerals_up_to(100_001).write(20_020) == label
  expect numerals_up_to(100_001).read(label) fails :too_many_splits
}

fn numerals_up_to(to: Int) -> Style {
  fallback = Style("runs", :alphabetic(overlapping))
  Style("s", :additive([(1000, "b"), (1, "a")]), Range { from: 0, to }, fallback, max_symbols: 2000)
}
