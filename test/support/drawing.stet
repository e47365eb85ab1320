// Draws documents that are costly to recover, along with what the rules say of them.

import counters { Layout, Level, Shows, Style, guess }
import random { Rng }
import ./documents { Document }
import ./samples { alphabet, up_to }

// Draws a style whose symbols overlap, and a number whose label has 100,000 readings or more.
fn draw_crowded_label(edit rng: Rng) -> (Style, Int) {
  symbols: List<Text> = ["a", "aa", "aaa"].first_items(rng.between(2, 3)).map(run => copy run)
  system: counters.System = if rng.chance(0.5) {
    :alphabetic(symbols)
  } else {
    :positional(symbols)
  }

  plain = Style("crowded", system, max_splits: 100_000_000)
  (is_padded, least) = (rng.chance(0.5), rng.between(100_000, 250_000))

  var width = 1
  loop {
    style = if is_padded { plain.padded(width, "a") } else { plain }
    readings = style.readings("a".repeat(width))
    if readings.size >= least { return (style, readings[rng.below(readings.size)]) }
    width += 1
  }
}

// Draws a document whose outermost level has very many starts, with or without a level inside it.
// Guessing says which starts fit.
pub fn draw_many_starts(seed: u64) -> Document {
  var rng = random.new(seed)
  (outer, start) = draw_crowded_label(edit rng)
  (letters, rival) = (alphabet("pq"), alphabet("qr"))
  shows = Shows.all[rng.below(2)]

  // A "q" by itself could also open a level in the rival alphabet.
  var depths = List<Size>(), is_doubtful = List<Bool>()
  for _ in 0..rng.between(1, 2) {
    for item in 0..=rng.below(3) {
      depths.push(min(item, 1))
      is_doubtful.push(item == 2 and shows is :counter)
    }
  }

  layout = Layout([Level { style: outer }, Level { style: letters, shows }], start)
  labels = layout.label_items(depths)
  guesses = guess(labels.filter(label => label.ends_with("a")), [outer])
  Document {
    name: "many starts {seed}",
    labels,
    styles: [outer, letters, rival],
    depths,
    is_doubtful,
    start: guesses[0].numbers[0],
    other_start_count: guesses.size - 1,
  }
}

// Draws a document that either very many nestings or very many starts fit, and that then goes on
// for thousands of labels.
pub fn draw_costly(seed: u64) -> Document {
  var rng = random.new(seed)
  var order = up_to(Size(rng.between(8, 30)))
  rng.shuffle(edit order)
  opening = if seed % 3 == 0 { draw_many_starts(seed) } else { Document.of_paired_doubts(order) }
  Document {
    ..opening,
    name: "{opening.name}, and then numbers",
    styles: opening.styles + [counters.decimal],
    may_give_up: true,
  }.with_numbers(Size(rng.between(1000, 5000)))
}
