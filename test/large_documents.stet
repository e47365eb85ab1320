// Recovers documents of 100,000 labels, and fails if one is slow or wrong.

import counters {
  Layout, Level, RecoveryError, Style, common_styles, decimal, lower_alpha, recover, upper_alpha,
}
import ./support/samples { punctuation }

const size = 100_000

// Each takes under ten seconds. This leaves room for a slow or busy machine.
const time_limit = 60s

data Document {
  name: Text,
  levels: List<Level>,
  depths: List<Size>,
  is_doubtful: List<Bool>,
  styles: List<Style> = common_styles,
}

data Wrong { document: Text, problem: Text }

Wrong is Shown {
  fn text(self) -> Text { "{@document}: {@problem}" }
}

fn repeated<T: Copy + Owned>(pattern: [T]) -> List<T> {
  List.filled_by(size, i => pattern[i % pattern.size])
}

// The sections 1. to 10000., each followed by (a) to (i).
fn sections() -> Document {
  Document {
    name: "sections",
    levels: [
      Level { style: decimal.wrapped("", ".") },
      Level { style: lower_alpha.wrapped("(", ")") },
    ],
    depths: repeated([0, 1, 1, 1, 1, 1, 1, 1, 1, 1]),
    is_doubtful: List.filled_by(size, i => i % 10 == 9),
  }
}

// Twelve levels of letters each stop at an "i" that could have opened a level of numerals, which
// keeps 4,096 nestings possible. Every other form of counter is used too, and the innermost level
// has all of the remaining items.
fn multiplied_doubts() -> Document {
  var levels = List<Level>(), depths = List<Size>()
  for (style, count) in [
    (counters.lower_greek, 1),
    (counters.footnotes, 1),
    (lower_alpha, 9),
    (upper_alpha, 9),
    (decimal, 1),
  ] {
    for (before, after) in punctuation {
      depths.grow_by(count, levels.size)
      levels.push(Level { style: style.wrapped(before, after) })
    }
  }

  depths.grow_to(size, depths[depths.size - 1])

  // The first "i" comes after twelve single items and eight letters.
  Document {
    name: "multiplied doubts",
    levels,
    depths,
    is_doubtful: List.filled_by(size, i => i >= 20),
  }
}

// Each of these 59 levels of letters could be in either alphabet.
fn deep_paths() -> Document {
  Document {
    name: "deep paths",
    levels: [Level { style: decimal }, Level { style: lower_alpha, shows: :path }],
    depths: repeated(List.filled_by(60, i => Size(i))),
    is_doubtful: List.filled(size, false),
  }
}

// A thousand levels are used at the start and the end, and only the last labels settle an alphabet.
fn long_closed_levels() -> Document {
  descent = List.filled_by(1000, i => Size(i))
  ending = descent + List.filled(30, Size(999))
  Document {
    ..deep_paths(),
    name: "long closed levels",
    depths: descent + List.filled(size - descent.size - ending.size, Size(0)) + ending,
  }
}

// Sections that each have nine numbers under them, all padded to the largest width.
fn widest_padding() -> Document {
  wide = decimal.padded(1000, "0")
  Document {
    ..sections(),
    name: "widest padding",
    levels: [Level { style: wide.wrapped("", ".") }, Level { style: wide, shows: :path }],
    is_doubtful: List.filled(size, false),
    styles: common_styles + [wide],
  }
}

fn Document.require_that(self, holds: Bool, problem: Str) {
  if not holds { fail Wrong { document: @name, problem } }
}

fn Document.check_time(self, began: MonotonicTime, outcome: Str) {
  taken = Clock.monotonic() - began
  Console.print("{@name}: {outcome} in {taken}")
  @require_that(taken <= time_limit, "it took more than {time_limit}")
}

fn Document.check_recovery(self) {
  labels = Layout(@levels).label_items(@depths)
  began = Clock.monotonic()
  found = recover(labels, @styles)
  @check_time(began, "recovered")

  @require_that(found.depths() == @depths, "the depths are wrong")
  @require_that(found.items.map(item => item.is_doubtful) == @is_doubtful, "the doubts are wrong")
  @require_that(@depths.max() == found.layout.levels.size - 1, "the levels are wrong")
}

fn Document.check_refusal(self) {
  labels = Layout(@levels).label_items(@depths) + ["(k)"]
  began = Clock.monotonic()
  _ = recover(labels, @styles) catch RecoveryError.no_nesting(index) {
    @check_time(began, "refused")
    return @require_that(index == size, "it was refused at index {index}")
  }

  @require_that(false, "a wrong last label was accepted")
}

// With another style on offer there's a limit, but being long or deep doesn't count toward it.
fn Document.check_free_steps(self) {
  labels = Layout(@levels).label_items(@depths)
  began = Clock.monotonic()
  found = recover(labels, @styles + [decimal.padded(2, "0")], max_steps: 0)
  @check_time(began, "recovered with no steps to spare")
  @require_that(found.depths() == @depths, "the depths are wrong with another style on offer")
}

fn main() {
  for document in [
    sections(),
    multiplied_doubts(),
    deep_paths(),
    long_closed_levels(),
    widest_padding(),
  ] {
    document.check_recovery()
    document.check_refusal()
    document.check_free_steps()
  }
}
