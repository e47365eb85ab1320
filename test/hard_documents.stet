// Recovers short documents that very many starts or nestings fit, and fails if one is wrong or
// takes more than ten seconds or 1 GB.

import counters { Layout, Level, Recovery, Shows, Style, guess, recover }
import random { Rng }
import tasks

const bounds = tasks.Limits { cpu: :total(10s), memory: 1_000_000_000 }

// A document, and what the rules say of it.
data Document {
  name: Text,
  labels: List<Text>,
  styles: List<Style>,
  depths: List<Size>,
  is_doubtful: List<Bool>,
  start: Int = 1,
  other_start_count: Size = 0,
}

data Wrong { document: Text, problem: Text }

Wrong is Shown {
  fn text(self) -> Text { "{@document}: {@problem}" }
}

fn runs(max_splits: Size = 100_000) -> Style {
  Style("runs", :alphabetic(["a", "aa"]), max_splits: max_splits)
}

fn flat_list(name: Str, labels: [Text], style: Style) -> Document {
  Document {
    name,
    labels,
    styles: [style],
    depths: List.filled(labels.size, Size(0)),
    is_doubtful: List.filled(labels.size, false),
  }
}

// The first label has 317,811 readings, and the second follows only one of them.
fn settled_start() -> Document {
  labels: List<Text> = ["a".repeat(27), "a".repeat(15)]
  Document { ..flat_list("settled start", labels, runs(1_000_000)), start: 24_574 }
}

// All 30 labels are 22 a's.
fn padded_runs() -> Document {
  style = runs().padded(22, "a")
  labels = List.filled_by(30, i => style.write(i + 1))
  Document { ..flat_list("padded runs", labels, style), other_start_count: 20_271 }
}

fn lone_label() -> Document {
  Document {
    ..flat_list("lone label", ["a".repeat(26)], runs(10_000_000)),
    start: 16_382,
    other_start_count: 196_417,
  }
}

// Draws a style whose symbols overlap, and a number whose label has 100,000 readings or more.
fn draw_crowded_label(edit rng: Rng) -> (Style, Int) {
  symbols: List<Text> = ["a", "aa", "aaa"].first_items(rng.between(2, 3)).map(run => copy run)
  system: counters.System = if rng.chance(0.5) {
    :alphabetic(symbols)
  } else {
    :positional(symbols)
  }

  plain = Style("crowded", system, max_splits: 100_000_000)
  (is_padded, least) = (rng.chance(0.5), rng.between(100_000, 250_000))

  var width = 1
  loop {
    style = if is_padded { plain.padded(width, "a") } else { plain }
    readings = style.readings("a".repeat(width))
    if readings.size >= least { return (style, readings[rng.below(readings.size)]) }
    width += 1
  }
}

// Draws a document whose outermost level has very many starts, with or without a level inside it.
// Guessing says which starts fit.
fn draw_many_starts(seed: u64) -> Document {
  var rng = random.new(seed)
  (outer, start) = draw_crowded_label(edit rng)
  (letters, rival) = (Style("pq", :alphabetic(["p", "q"])), Style("qr", :alphabetic(["q", "r"])))
  shows = Shows.all[rng.below(2)]

  // A "q" by itself could also open a level in the rival alphabet.
  var depths = List<Size>(), is_doubtful = List<Bool>()
  for _ in 0..rng.between(1, 2) {
    for item in 0..=rng.below(3) {
      depths.push(min(item, 1))
      is_doubtful.push(item == 2 and shows is :counter)
    }
  }

  layout = Layout([Level { style: outer }, Level { style: letters, shows }], start)
  labels = layout.label_items(depths)
  guesses = guess(labels.filter(label => label.ends_with("a")), [outer])
  Document {
    name: "many starts {seed}",
    labels,
    styles: [outer, letters, rival],
    depths,
    is_doubtful,
    start: guesses[0].numbers[0],
    other_start_count: guesses.size - 1,
  }
}

fn Document.require_that(self, holds: Bool, problem: Str) {
  if not holds { fail Wrong { document: @name, problem } }
}

fn Document.recovery(self) -> Recovery {
  tasks.isolated(bounds, () => recover(@labels, @styles)) catch tasks.StopReport(report) {
    fail Wrong { document: @name, problem: "{report}" }
  }
}

fn Document.check(self) {
  began = Clock.monotonic()
  found = @recovery()
  Console.print("{@name}: recovered in {Clock.monotonic() - began}")

  @require_that(found.depths() == @depths, "the depths are wrong")
  @require_that(found.items.map(item => item.is_doubtful) == @is_doubtful, "the doubts are wrong")
  @require_that(found.layout.start == @start, "the start is wrong")
  @require_that(found.other_starts.size == @other_start_count, "the other starts are wrong")
}

fn main() {
  for seed in 0..12 { draw_many_starts(u64(seed)).check() }
  for document in [padded_runs(), lone_label(), settled_start()] { document.check() }
}
