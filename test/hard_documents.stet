// Recovers short documents that very many starts or nestings fit, and fails if one is wrong or
// takes more than ten seconds or 1 GB.

import counters { Recovery, RecoveryError, Style, common_styles, each_char, recover }
import tasks
import ./support/samples { alphabet, paired_doubts, punctuation, runs, up_to }

// Scripts aren't optimized, which makes them about three times as slow.
const bounds = tasks.Limits { cpu: :total(30s), memory: 1_000_000_000 }

// A document, and what the rules say of it. Other scripts draw more of them.
pub data Document {
  name: Text,
  labels: List<Text>,
  styles: List<Style>,
  depths: List<Size>,
  is_doubtful: List<Bool>,
  start: Int = 1,
  other_start_count: Size = 0,
  may_give_up: Bool = false,
}

data Wrong { document: Text, problem: Text }

Wrong is Shown {
  fn text(self) -> Text { "{@document}: {@problem}" }
}

fn flat_list(name: Str, labels: [Text], style: Style) -> Document {
  Document {
    name,
    labels,
    styles: [style],
    depths: List.filled(labels.size, Size(0)),
    is_doubtful: List.filled(labels.size, false),
  }
}

// The first label has 317,811 readings, and the second follows only one of them.
fn settled_start() -> Document {
  labels: List<Text> = ["a".repeat(27), "a".repeat(15)]
  Document { ..flat_list("settled start", labels, runs(max_splits: 1_000_000)), start: 24_574 }
}

// All 30 labels are 22 a's.
fn padded_runs() -> Document {
  style = runs().padded(22, "a")
  labels = List.filled_by(30, i => style.write(i + 1))
  Document { ..flat_list("padded runs", labels, style), other_start_count: 20_271 }
}

fn lone_label() -> Document {
  Document {
    ..flat_list("lone label", ["a".repeat(26)], runs(max_splits: 10_000_000)),
    start: 16_382,
    other_start_count: 196_417,
  }
}

pub fn paired_document(order: [Size]) -> Document {
  (labels, styles) = paired_doubts(order)
  Document {
    name: "{order.size} paired doubts",
    labels,
    styles,
    depths: List.filled_by(labels.size, i => Size(i / 2)),
    is_doubtful: List.filled_by(labels.size, i => i > 0),
    may_give_up: order.size > 8,
  }
}

// Twelve levels stop at an "i" that could have been a numeral. Twelve more have these letters, and
// then come 3,000 numbers.
fn rival_alphabets(letters: Str) -> Document {
  var labels = List<Text>(), depths = List<Size>(), depth: Size = 0
  for run in ["abcdefghi", "ABCDEFGHI", letters, letters.upper_ascii()] {
    for (before, after) in punctuation {
      for letter in each_char(run) { labels.push(before + letter + after) }
      depths.grow_to(labels.size, depth)
      depth += 1
    }
  }

  Document {
    name: "rival alphabets, at \"{letters}\"",
    labels,
    styles: common_styles + [alphabet("ki"), alphabet("KI")],
    depths,
    is_doubtful: List.filled_by(labels.size, i => i >= 8),
    may_give_up: letters == "ki",
  }.with_numbers(3000)
}

// Adds a level of numbers inside the last item. They're doubtful if it is.
pub fn Document.with_numbers(self, count: Size) -> Document {
  last = @labels.size - 1
  Document {
    ..self,
    labels: @labels + List.filled_by(count, i => "{i + 1}"),
    depths: @depths + List.filled(count, Size(@depths[last] + 1)),
    is_doubtful: @is_doubtful + List.filled(count, @is_doubtful[last]),
  }
}

fn Document.require_that(self, holds: Bool, problem: Str) {
  if not holds { fail Wrong { document: @name, problem } }
}

fn Document.recovery(self) -> Recovery {
  tasks.isolated(bounds, () => recover(@labels, @styles)) catch tasks.StopReport(report) {
    fail Wrong { document: @name, problem: "{report}" }
  }
}

pub fn Document.check(self) {
  began = Clock.monotonic()
  found = @recovery() catch RecoveryError(problem) {
    Console.print("{@name}: gave up in {Clock.monotonic() - began}")
    return @require_that(@may_give_up and problem is :too_many_steps, "{problem}")
  }

  Console.print("{@name}: recovered in {Clock.monotonic() - began}")

  @require_that(found.depths() == @depths, "the depths are wrong")
  @require_that(found.items.map(item => item.is_doubtful) == @is_doubtful, "the doubts are wrong")
  @require_that(found.layout.start == @start, "the start is wrong")
  @require_that(found.other_starts.size == @other_start_count, "the other starts are wrong")
}

fn main() {
  for document in [padded_runs(), lone_label(), settled_start()] { document.check() }
  for last in [7, 20, 39] { paired_document(up_to(last)).check() }
  for letters in ["k", "ki"] { rival_alphabets(letters).check() }
}
