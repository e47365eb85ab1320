// A tour of the package: it writes, reads, nests and guesses some counters, and renumbers a
// contract.

import counters { Outline, Range, Style, each_char, guess, recover }

fn show_first_labels(style: Style) {
  labels = [1, 2, 3, 4, 9, 14, 28, 4000].map(number => style.write(number))
  Console.print("{style.name.pad_end(16)}{labels.join("  ")}")
}

fn show_reading(style: Style, label: Str) {
  number = style.read(label) catch problem {
    Console.print("{label} is refused: {problem}")
    return
  }

  Console.print("{label} is {number}")
}

fn show_guesses(labels: [Str]) {
  fits = guess(labels).map(found => "{found.style.name} from {found.numbers[0]}")
  Console.print("{labels.join(" ")} could be {fits.join(", or ")}")
}

// Adds a clause after the third item, and renumbers the rest.
fn show_renumbering(labels: [Str]) {
  found = recover(labels)
  var depths = found.depths()
  depths.insert(3, 1)
  Console.print("{labels.join(" ")} becomes {found.layout.label_items(depths).join(" ")}")
}

fn main() {
  // Dice faces up to six, and then Roman numerals, and then decimal.
  dice = Style(
    "dice",
    :alphabetic(each_char("⚀⚁⚂⚃⚄⚅")),
    range: Range { from: 1, to: 6 },
    fallback: counters.upper_roman,
  )

  tally = Style("tally", :additive([(5, "卌"), (1, "|")]), max_symbols: 10)
  marks = Style("marks", :symbolic(each_char("*†‡")), range: Range { from: 1, to: 15 })
  for style in [counters.lower_roman, counters.upper_alpha, dice, tally, marks] {
    show_first_labels(style)
  }

  Console.print("")
  for label in ["MCMXCIV", "IIII"] { show_reading(counters.upper_roman, label) }

  Console.print("")
  outline = Outline([counters.decimal, counters.lower_alpha, counters.lower_roman])
  Console.print(outline.label_items([0, 0, 1, 1, 2, 2, 2, 0]).join("  "))
  sections = Outline([counters.decimal, counters.decimal.padded(2, "0")])
  Console.print(sections.label_items([0, 1, 1, 0, 1]).join("  "))

  Console.print("")
  show_guesses(["i"])
  show_guesses(["i.", "ii."])
  show_guesses(["(i)", "(j)"])

  Console.print("")
  show_renumbering(["1.", "1.1", "(a)", "(b)", "(i)", "(ii)", "1.2"])
}
